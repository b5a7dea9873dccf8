# Notes

## Rules that must always hold
1. My chart ends up exactly as if I had applied every original correction.
2. I never get a correction before a feature that it depends on, and no feature is removed while
   another on my chart still refers to it.
3. Every correction number is accounted for to me exactly once, as delivered, folded in or canceled
   out, even if my link drops.
4. While I keep up and don't ask for folds, I get every correction, unchanged and in order. When I
   fall behind, what I'm sent is never more updates than the corrections it stands for.
5. The chart that I need next comes first, and never waits for my later charts to be folded. There
   are three exceptions:
   - An update that's already on its way is sent.
   - While that chart is held, the folds that I've already paid for are finished.
   - Replies keep their order, so that chart may wait for an earlier request of my own.
6. A correction that the office was told is published is never lost, changed or published twice, and
   starting the broker alters no correction or feature.
7. Only the office can publish.
8. A bookmark that I've saved, sealed or not, means the same after a new release of the broker.
9. If I resume from a sealed bookmark, and the corrections behind it aren't the ones that the broker
   now has, I'm refused and sent nothing for that chart, but for the chance that README.md states.
   If they are the same, I'm never told `ERR diverged`.
10. If I ask for folds, don't change `FOLD` or `SHORT`, and nothing is published meanwhile, a chart
    takes exactly the updates and bytes that I was quoted.
11. I'm never sent more bytes of updates than I allowed, and a fold begun under my allowance is
    never left unfinished for lack of it, unless I change that allowance.
12. From a short line and the bookmark that I have for its chart, I can work out exactly the update
    and the bookmark that the full line would have given me, provided that my bookmark has its seal.
13. If a chart of mine is held, I've had a `HELD` for it since I subscribed, since its last update,
    and since my last `ALLOW`.
14. Held ships, and charts with nothing to send, don't hold up the office or another ship.

## Other rules

### Corrections
- A name has 1 to 32 ASCII letters, digits, dots, dashes and underscores, and doesn't begin with a
  dash. Case matters.
- A description has no control characters. Runs of spaces in it become one.
- Latitudes run from -90 to 90, and longitudes from -180 to 180. They lose their trailing zeros.
- References are given when a feature is added, and `ALTER` leaves them alone. To change them the
  office removes the feature and adds it again.
- A removed feature's name may be used again, and a slow ship then gets one change for the two.
  Partway through that fold, a feature that referred to the old one may refer to the new one.
- A correction that changes nothing, such as a move to the same position, is accepted. It may cancel
  out by itself.

### Subscriptions
- Anyone who can reach the broker may subscribe, since it's for a trusted network. So strangers can
  take all the places for ships, or keep ships waiting for their folds of over 250 corrections.
- A chart needn't be created. A ship may subscribe to one with no corrections yet, and is told that
  its latest number is 0.
- A ship may have 1,000 subscriptions, and as many charts on its route. Both last only as long as
  the connection, and together take up to 0.7 MB of the broker's memory.
- The route is strict. A chart that's corrected as fast as the ship can take it holds up all those
  after it, for as long as that lasts.
- A `SUBSCRIBE` gets the first of these refusals that applies: `ERR bad`, as for a malformed seal or
  a seal on 0, `ERR subscribed`, `ERR many`, `ERR bookmark` if its last number is beyond the log,
  `ERR diverged`, and `ERR bookmark` if there's no such fold or it hasn't that many updates. A
  `QUOTE` gets the same, but never `ERR subscribed` or `ERR many`.

### Slow ships and folds
- A ship is slow from when an update has gone unacknowledged for `--slow-after` since it was
  written, until it has caught up. The length of its queue doesn't count, nor do the broker's own
  delays. It's timed while it asks for folds too, and it hasn't caught up while a chart is held.
- A ship starts each connection as a fast one, so it may get one window of corrections unfolded,
  unless it sends `FOLD` first. One that resumes partway through a fold gets the rest of that fold,
  however fast it is.
- One fold covers at most 10,000 corrections, and a longer queue is sent as several. A fold that's
  partly sent is finished as it stands, and newer corrections go into the next one.
- A ship waits its turn for a fold of over 250 corrections, or for more than that in short ones at
  once. It keeps its place while it's sent other things. An update is on its way once its turn has
  come, so one fold of a later chart may still be finished ahead of a new correction.
- A `QUOTE`, a `SUBSCRIBE` from partway through a fold, and a `SHORT` partway through a paid one
  each take a fold. While one waits, later requests wait too, apart from `ACK`, and only 128 KB of
  them are read. The ship is still sent the charts that are sooner on its route than any that those
  requests are about, or that a `ROUTE` among them would move. A `SHORT` is about every chart whose
  fold is paid for. The ship is sent nothing if there's an `ALLOW` among them, and a held chart that
  has to be folded again waits until they're answered.
- A quote is of the log as it stood when the broker began on it. Ships' quotes take turns, a fold at
  a time.

### Held charts
- A fold that's held hasn't been begun, so it takes in newer corrections, and follows a new `FOLD`.
  The size in its `HELD` line may then be out of date, and `QUOTE` or a new `ALLOW` gives another.
- A held chart is folded again only when enough corrections have come that it could fit. Those folds
  take turns, nearly fitting charts apart from the others, and pause after each that doesn't fit. So
  if 1,000 ships are within a few lines of fitting a long chart, one that does fit has to wait. That
  was measured at 42 s.
- Off the route, not even a chart that had nothing waiting when another was held may pass it.
- A `SHORT` pays again for the rest of each paid fold in the order of the route, and before any held
  chart is looked at. A fold that had to stay short goes back to full lines if a later `SHORT OFF`
  can pay for it.

### Memory
- Corrections are kept forever, in memory as well as on disk. When either is full, the office gets
  `ERR down`, and ships are still served. Memory is full at 70% of its limit, less up to 40 MB
  that's kept for one fold. Slow ships share what's left, at up to 1 MB each. If they use it up, the
  next ship that needs a fold is disconnected.
- Seals take about 160 bytes of memory for each chart of over eight corrections, as well as what
  they take for each correction. So a broker that was full before there were seals may stop at the
  start with "memory is full", until its limit is raised.

### Connections
- The connection closes after `ERR unknown` (not a command, or not one for this caller),
  `ERR denied` (a wrong token), `ERR later` (too many wrong tokens), `ERR down` (the correction may
  or may not have been saved), `ERR full` (too many connections) and `ERR long` (a line over 1 KB,
  or over 64 KB from a ship).
- Ships can't take the last four of the broker's connections, so that the office can get in.
- Wrong tokens are limited only for public addresses, so a caller on a local or private network, or
  behind a proxy, never gets `ERR later`.
- A silent office is disconnected after five minutes. A ship may be silent between lines for as long
  as it likes, even with updates unacknowledged. It's disconnected if a line of its own stalls for
  ten minutes, if a write to it is blocked for that long, or if TCP gives its link up for dead.
