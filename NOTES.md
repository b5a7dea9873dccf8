# Notes

## Open questions about the spec
- **When is a ship slow?** The spec doesn't say, and TCP's buffers would hide it. So ships
  acknowledge what they get. A ship is slow from the moment that an update has gone unacknowledged
  for two seconds, until it has caught up.
- **Can an alteration change what a feature refers to?** Here it can't. References are given when a
  feature is added, so they can't form a circle. To change them the office removes the feature and
  adds it again, which a slow ship gets as one update.
- **Is a fold that's partly sent folded again with newer corrections?** Here it's finished as it
  stands, and the newer ones go into the next fold. That can cost one more update for each feature,
  but the ship always arrives at a chart that the office really published, and it can resume from a
  short bookmark.
- **Who may do what?** Publishing takes a token. Anyone who can reach the broker may subscribe.

## Rules that must always hold
1. My chart ends up exactly as if I had applied every original correction.
2. I never get a correction before a feature that it depends on, and no feature is removed while
   another on my chart still refers to it.
3. Every correction number is accounted for to me exactly once, as delivered, folded in or canceled
   out, even if my link drops.
4. While I keep up, I get every correction, unchanged and in order.
5. When I fall behind, what I'm sent is never more updates than the corrections it stands for, and
   the chart that I need next comes first.
6. A correction that the office was told is published is never lost, changed or published twice.
7. Only the office can publish.
