# Reviews

## 2027-01-09, at 8d2cdf3
One bug was found, and it's about speed. No wrong chart, lost number, wrong quote or overrun
allowance was seen.

### Bug: publishing takes minutes instead of seconds when ships have many charts
**Input.** Start the broker with its defaults and no data. 300 ships each send `SHIP`, and then
`SUBSCRIBE c0 0` to `SUBSCRIBE c999 0`, which are the 1,000 subscriptions that NOTES.md allows. Each
acknowledges its updates at once. The office then publishes one correction to each chart:
`PUBLISH c0 1 ADD f0 51 1 - buoy` to `PUBLISH c999 1 ADD f999 51 1 - buoy`.

**The right answer.** It should take seconds. The same 1,000 corrections and 300,000 update lines
take 4 s when they're all to one chart, and a ship's other charts have nothing to send.

**What it did.** It took almost five minutes, with a core busy throughout, and the office waited as
long for its last `OK`. That was so in three runs, whether or not the office waited for each reply.

| Charts for each ship | Time |
|-|-|
| 1 | 4 s |
| 100 | 32 s |
| 1,000 | 294 s |

With 1,000 such ships, one correction that they all get took 0.8 s. One ship alone shows something
like it: fetching 1,000 charts of 200 corrections took 1 s with no route, and 20 s with all of them
on its `ROUTE`.

### For the owner to decide
These are as README.md or NOTES.md has them, but could hurt a user. `dover` is README.md's example.
1. **A chart can be held again with no `HELD`, so a ship that looks up to date misses corrections.**
   A ship sends `FOLD 10000`, `ALLOW 169` and `ROUTE dover calais`, subscribes to both from 0, and
   gets `HELD dover 217`. After `SHORT ON` it gets the whole fold, up to `6~i9t4so`. The office then
   adds a wreck to each chart, and the ship is sent nothing at all until its next `ALLOW`. Should a
   chart that has gone be named again when it's next held?
2. **Allowing what was quoted can fall short.** With a window of 1, send `SHORT ON`, `FOLD 10000`,
   `ALLOW 169` and `SUBSCRIBE dover 0`. `SHORT OFF` and `ACK 1` bring `OK` and another short line.
   `QUOTE dover 1-6/2~i9t4so` then says 68 bytes, but `ALLOW 68` and `ACK 1` bring `HELD dover 93`,
   partway through the fold. This is the first open question in NOTES.md.
3. **A bookmark with no seal can leave a wrong chart with a good seal.** Restore `dover` to
   correction 4, and publish `MOVE b1 51.12 1.3` and `REMOVE w1` as 5 and 6. `1-6/2~i9t4so` is rightly
   refused. `1-6/2` is accepted, and the ship ends at the new history's `6~7jewys` with its buoy
   still at 51.11, so no later resume will tell it.
4. **After a crash, a data file that's cut short is taken for an unfinished write.** Publish 500
   corrections, kill the broker with SIGKILL, and cut `state.1` to half of what was written, as a
   broken copy might. It starts with 245, even with `DATA_THERE=1`, and its log speaks only of 87
   bytes. After a clean stop, the same cut is refused with exit code 4.

### What was tried
All of it was on the built broker, over TCP.
- 576 random voyages of 150 steps against a separate model, at windows of 1, 2, 3 and 32. They mixed
  every ship's request with new corrections, reused names and dropped links. They checked charts,
  references, numbers, seals, short bookmarks, the route, quotes and allowances.
- Odd degrees, names and descriptions, huge numbers, CRLF, bad UTF-8, and a line cut off by a close.
- Logs of 30,000 corrections, some of the largest size, in folds of 1, 250, 251 and 10,000. Each took
  exactly its quote, short or full, in under 2 s.
- 300 ships held on one long chart, and a long fold interrupted 200 times by the route.
- A stranger's `PUBLISH`, a full broker, eight desks racing for each number, and two brokers on one
  folder.
- 15 kills while publishing, a restore, data behind a link, data replaced while in use, and each
  data file cut short, emptied, removed or changed by a bit.

The timeouts of five and ten minutes, a full disk, full memory and `ERR later` weren't tried.

## 2027-01-09, second review, at dc4b0c8
This looked where the review above didn't, and found two bugs. Both need a large fleet and long
logs. No lost correction or wrong chart was seen. The bug above wasn't tried again.

### Bug 1: ships that are held, and are sent nothing, make the others wait minutes for their folds
**Input.** Start the broker with its defaults and no data. Publish `ADD f0 51 1 - buoy`,
`ADD f1 51 1 - buoy` and so on, 9,000 to `dover` and 10,000 to `calais`. 1,000 ships each send `SHIP`,
`FOLD 10000`, `ALLOW 50000` and `SUBSCRIBE dover 0`, get their `HELD`, and stay silent. The office
adds one more buoy to `dover` each second. Another ship sends `FOLD 10000` and `SUBSCRIBE calais 0`,
and acknowledges at once.

**The right answer.** It should have `calais` in a second or so. The held ships ask for nothing and
are sent nothing, and README.md says that a fold doesn't hold up other callers.

**What it did.** It took over a minute, with a core busy throughout. The office, and a prompt ship
that took no folds, weren't held up.

| The other ships | `dover` is corrected | Time for `calais` |
|-|-|-|
| 1,000 held | never | 0.1 s |
| 1,000 with no cap, which get each new correction | each second | 0.1 s |
| 1,000 held | every 10 s | 3 s |
| 300 held | every 0.3 s | 21 s |
| 1,000 held | each second | 65 s and 68 s |
| 300 held, and both logs are of the largest corrections | each second | 82 s |
| 1,000 held, and both logs are of the largest corrections | every 5 s | 296 s |

With the input above, a ship that fetched 40 charts of 300 corrections, each folding to one line,
took 104 s and 115 s. With the office idle it took under 0.1 s.

### Bug 2: the chart that's needed next waits for the folds of later charts, and can come after them
**Input.** Start afresh with the defaults. Give each of `c0` to `c39` 10,000 corrections:
`ADD b 51 1 - buoy`, and then `MOVE b 51.0 1` to `MOVE b 51.9998 1`. 1,000 ships connect together, as
after an outage. Each sends `SHIP`, `FOLD 10000` and `ROUTE next c0 … c39`, subscribes to those from 0
in that order, and acknowledges at once. Three seconds later, before any ship has had an update, the
office sends `PUBLISH next 1 ADD w 51 1 - wreck` and gets its `OK`.

**The right answer.** The wreck should be each ship's first update, by rule 5 in NOTES.md, and should
come at once. A ship that subscribed only to `next` did get it at once.

**What it did.** No ship of the 1,000 got any update until over 20 s after that `OK`. The first and
the last to get the wreck both had 32 updates for later charts before it, and got it about 30 s and
35 s after the `OK`. That was so in two runs. With 300 ships, the order was the same, and the wreck
was 8 or 9 s late.

If the wreck is published before the ships connect, it does come first, but only after 23 to 31 s,
where the ship with only `next` has it in 0.1 s. Behind bug 1's held ships, it took 80 s and 88 s.

### For the owner to decide
1. **On a full broker, silent ships can keep the others from their folds for as long as they stay.**
   With `STET_MEMORY=96M`, publish the largest corrections until `ERR down`. 26 ships send
   `FOLD 10000`, subscribe from 0 and acknowledge nothing. A further ship that does the same, or
   resumes partway through that fold, has its connection reset with no `ERR`. That was still so 80 s
   later, and ended when the 26 left. NOTES.md says to resume "when some have finished", but silent
   ships are never dropped. `FOLD 250` did get through, and nothing tells a ship to try that.
2. **Without `FOLD`, allowing what was quoted gets only part of the chart.** With README.md's `dover`,
   `QUOTE dover 0` says 217 bytes. `ALLOW 217` and `SUBSCRIBE dover 0` then bring three of the six
   corrections and `HELD dover 51`. Rule 11 allows that, but README.md says "To get all of it, allow
   what was quoted."
3. **Degrees may have an exponent.** `ADD b1 51.1 1E2 - buoy`, a possible slip for 1°2′ east, is
   accepted and puts the buoy at longitude 100. Should it get `ERR bad`?

### What was tried
All of it was on the built broker, over TCP. Apart from the above, it did as NOTES.md says.
- The timeouts, in real time: a silent office, no greeting, half a line, a blocked write, and ships
  that were silent, held, or trickling in either direction for eleven minutes.
- A disk that refuses writes, by a limit on file size: publishing, a repeat, serving ships, a start,
  and recovery once the limit was lifted.
- Memory filled with seven shapes of data, up to 1.2 million corrections or 640,000 charts, and three
  restarts on each. A full broker with every place taken by a stalled ship, at windows of 32 and 1,000.
- The office calling a full broker while up to 100 refused ships kept trying again.
- SIGTERM with 600 ships waiting for folds or quotes, and kills during a start and during a rewrite
  of the data file.
- Unicode's control, format and space characters in a description, and a reference given twice.

`ERR later` still wasn't tried, since it needs a public address.
