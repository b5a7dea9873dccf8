# Reviews

## 2027-01-09, at 8d2cdf3
One bug was found, and it's about speed. No wrong chart, lost number, wrong quote or overrun
allowance was seen.

### Bug: publishing takes minutes instead of seconds when ships have many charts
**Input.** Start the broker with its defaults and no data. 300 ships each send `SHIP`, and then
`SUBSCRIBE c0 0` to `SUBSCRIBE c999 0`, which are the 1,000 subscriptions that NOTES.md allows. Each
acknowledges its updates at once. The office then publishes one correction to each chart:
`PUBLISH c0 1 ADD f0 51 1 - buoy` to `PUBLISH c999 1 ADD f999 51 1 - buoy`.

**The right answer.** It should take seconds. The same 1,000 corrections and 300,000 update lines
take 4 s when they're all to one chart, and a ship's other charts have nothing to send.

**What it did.** It took almost five minutes, with a core busy throughout, and the office waited as
long for its last `OK`. That was so in three runs, whether or not the office waited for each reply.

| Charts for each ship | Time |
|-|-|
| 1 | 4 s |
| 100 | 32 s |
| 1,000 | 294 s |

With 1,000 such ships, one correction that they all get took 0.8 s. One ship alone shows something
like it: fetching 1,000 charts of 200 corrections took 1 s with no route, and 20 s with all of them
on its `ROUTE`.

### For the owner to decide
These are as README.md or NOTES.md has them, but could hurt a user. `dover` is README.md's example.
1. **A chart can be held again with no `HELD`, so a ship that looks up to date misses corrections.**
   A ship sends `FOLD 10000`, `ALLOW 169` and `ROUTE dover calais`, subscribes to both from 0, and
   gets `HELD dover 217`. After `SHORT ON` it gets the whole fold, up to `6~i9t4so`. The office then
   adds a wreck to each chart, and the ship is sent nothing at all until its next `ALLOW`. Should a
   chart that has gone be named again when it's next held?
2. **Allowing what was quoted can fall short.** With a window of 1, send `SHORT ON`, `FOLD 10000`,
   `ALLOW 169` and `SUBSCRIBE dover 0`. `SHORT OFF` and `ACK 1` bring `OK` and another short line.
   `QUOTE dover 1-6/2~i9t4so` then says 68 bytes, but `ALLOW 68` and `ACK 1` bring `HELD dover 93`,
   partway through the fold. This is the first open question in NOTES.md.
3. **A bookmark with no seal can leave a wrong chart with a good seal.** Restore `dover` to
   correction 4, and publish `MOVE b1 51.12 1.3` and `REMOVE w1` as 5 and 6. `1-6/2~i9t4so` is rightly
   refused. `1-6/2` is accepted, and the ship ends at the new history's `6~7jewys` with its buoy
   still at 51.11, so no later resume will tell it.
4. **After a crash, a data file that's cut short is taken for an unfinished write.** Publish 500
   corrections, kill the broker with SIGKILL, and cut `state.1` to half of what was written, as a
   broken copy might. It starts with 245, even with `DATA_THERE=1`, and its log speaks only of 87
   bytes. After a clean stop, the same cut is refused with exit code 4.

### What was tried
All of it was on the built broker, over TCP.
- 576 random voyages of 150 steps against a separate model, at windows of 1, 2, 3 and 32. They mixed
  every ship's request with new corrections, reused names and dropped links. They checked charts,
  references, numbers, seals, short bookmarks, the route, quotes and allowances.
- Odd degrees, names and descriptions, huge numbers, CRLF, bad UTF-8, and a line cut off by a close.
- Logs of 30,000 corrections, some of the largest size, in folds of 1, 250, 251 and 10,000. Each took
  exactly its quote, short or full, in under 2 s.
- 300 ships held on one long chart, and a long fold interrupted 200 times by the route.
- A stranger's `PUBLISH`, a full broker, eight desks racing for each number, and two brokers on one
  folder.
- 15 kills while publishing, a restore, data behind a link, data replaced while in use, and each
  data file cut short, emptied, removed or changed by a bit.

The timeouts of five and ten minutes, a full disk, full memory and `ERR later` weren't tried.
