# Notes

## Open questions about the spec
- **What if the broker's data goes back in time?** It may be restored from a backup, or its file cut
  short, which the store takes for a crash. If the office then gives the lost numbers to different
  corrections, a ship that had the old ones is left with a wrong chart, and nobody is told. A
  checksum of the log in each bookmark would catch that, but would change the protocol.
- **When is a ship slow?** The spec doesn't say, and TCP's buffers would hide it. So ships
  acknowledge what they get. A ship is slow from the moment that an update has gone unacknowledged
  for two seconds since it was written, until it has caught up. The broker's own delays don't count.
  So by default a ship that takes over 16 updates a second is never slow, however far behind it is.
  The length of its queue could count too.
- **Should a chart later on the route ever get a turn?** Here the route is strict, so a chart that's
  corrected as fast as the ship can take it holds up all those after it, for as long as that lasts.
- **Can an alteration change what a feature refers to?** Here it can't. References are given when a
  feature is added, so they can't form a circle. To change them the office removes the feature and
  adds it again, which a slow ship gets as one update.
- **Is a fold that's partly sent folded again with newer corrections?** Here it's finished as it
  stands, and the newer ones go into the next fold. That can cost one more update for each feature,
  but the ship always arrives at a chart that the office really published, and it can resume from a
  short bookmark.
- **Who may do what?** Publishing takes a token. Anyone who can reach the broker may subscribe. So
  strangers can take all the places for ships, or keep slow ships waiting for their folds, by about
  10 ms for each of the strangers' connections. Tokens for ships would stop both.
- **How much memory should be kept for slow ships?** Here it's enough for one fold. A broker that's
  full of corrections can't also serve as many slow ships as it lets in. That would take fewer
  connections, or far fewer corrections.

## Rules that must always hold
1. My chart ends up exactly as if I had applied every original correction.
2. I never get a correction before a feature that it depends on, and no feature is removed while
   another on my chart still refers to it.
3. Every correction number is accounted for to me exactly once, as delivered, folded in or canceled
   out, even if my link drops.
4. While I keep up, I get every correction, unchanged and in order.
5. When I fall behind, what I'm sent is never more updates than the corrections it stands for, and
   the chart that I need next comes first.
6. A correction that the office was told is published is never lost, changed or published twice.
7. Only the office can publish.
8. A bookmark that I've saved means the same after a new release of the broker.

## Other rules
- A name has 1 to 32 ASCII letters, digits, dots, dashes and underscores, and doesn't begin with a
  dash. Case matters. A removed feature's name may be used again.
- A description has no control characters. Runs of spaces in it become one, and degrees lose their
  trailing zeros.
- Latitudes run from -90 to 90, and longitudes from -180 to 180.
- A chart needn't be created. A ship may subscribe to one with no corrections yet, and is told that
  its latest number is 0.
- A ship may have 1,000 subscriptions, and as many charts on its route. Both last only as long as
  the connection.
- A ship starts each connection as a fast one, so it may get one window of corrections unfolded. One
  that resumes partway through a fold gets the rest of that fold, however fast it is.
- One fold covers at most 10,000 corrections, and a longer queue is sent as several.
- If the office removes a feature and uses its name again, a slow ship gets one change for the two.
  Partway through that fold, a feature that referred to the old one may refer to the new one.
- A correction that changes nothing, such as a move to the same position, is accepted. It may cancel
  out by itself.
- Corrections are kept forever, in memory as well as on disk. When either is full, the office gets
  `ERR down`, and ships are still served. Memory is full at 70% of its limit, less up to 40 MB that's
  kept for a fold. Slow ships share what's left, at up to 1 MB each. If they use it up, the next
  ship that needs a fold is disconnected, and has to resume when some have finished.
- The connection closes after `ERR unknown` (not a command, or not one for this caller), `ERR denied`
  (a wrong token), `ERR later` (too many wrong tokens), `ERR down` (the correction may or may not
  have been saved), `ERR full` (too many connections) and `ERR long` (a line over 1 KB, or over
  64 KB from a ship).
- Ships can't take the last four of the broker's connections, so that the office can get in.
- Wrong tokens are limited only for public addresses, so a caller on a local or private network, or
  behind a proxy, never gets `ERR later`.
- A silent office is disconnected after five minutes. A ship may be silent between lines for as long
  as it likes, even with updates unacknowledged. It's disconnected if a line of its own stalls for
  ten minutes, if a write to it is blocked for that long, or if TCP gives its link up for dead.
