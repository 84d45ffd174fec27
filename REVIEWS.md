# Reviews

## 2027-01-07, after `GRACE` was added (5cdda61)
One bug, in how slow a watcher may be. No wrong total, changed final window or panic was found.

### Bug: a watcher that reads steadily at 200 KB a second is cut off as too slow
- **Input.** On Linux, over loopback, F sends `FEED s a FIXED 10 0`. W asks for a 4 MB receive buffer (`SO_RCVBUF`) before it connects, and sends `WATCH s`. F sends `EVENT key 1 1` for 200,000 keys of 200 digits, and `END`. W reads 4,000 bytes every 20 ms.
- **Right answer.** W gets all 400,001 lines. README.md cuts off a watcher that stops for four seconds or reads under 100 KB a second, and says that one that's fast enough gets every line. W reads at twice that rate, and never pauses.
- **What happened.** The connection was reset after 4.5 seconds, and W got 37,600 lines. The stream had ended, so W couldn't watch again for the other final totals. It's the same at 150 KB a second. With the system's default buffer, a watcher at 110 KB a second got every line.

### For the owner to decide
The documents name or allow each of these. All were seen on the built server.
1. **After a longer grace, one key's final window makes another key's straggler late.** `FIXED 10 5`, `EVENT a 1 1`, `MARK 15`, `GRACE 100`, `EVENT b 2 1` gets `LATE`, though `b` has no final window and is within the new grace. Without the event for `a`, it's accepted. So on a busy stream, a longer grace recovers almost nothing that was already late. This is the open question in NOTES.md.
2. **A feeder that drops may never learn that an event wasn't counted in the totals.** After `MARK 50` on `FIXED 10 0`, it sends `EVENT k 1 1`, and drops before it reads the `LATE`. It reconnects to `OK 1`, skips that event, and has its next `MARK` answered as if all were well.
3. **A last feeder that drops before it reads the reply to `END` reconnects to `OK 0`,** on a new stream. If it resumes as told, it sends everything again, and that stream's watchers get the same windows without the other feeders' events.
4. **Anyone who knows a stream's name can keep it nearly stopped.** The four seconds are for each watcher. With 400,000 finished windows, and a new watcher that never reads every two seconds, a feeder's `MARK`s waited for about 24 of 30 seconds.
5. **Other callers can keep a dropped feeder out.** With 256 quiet streams on a 32 MB server, its `FEED` got `BYE busy`. After ten minutes of that, a lone feeder's windows are discarded, despite rule 7.

### What was tried, and held
- 3,000 random unnamed streams and 600 named ones, compared line by line with a model written for this review. They had all three kinds of window, changes of grace, the extreme times and values, odd keys, and feeders that dropped, rejoined and were replaced.
- Four feeders at once that kept reconnecting and changing the grace, while seven watchers arrived. Every final total was exact.
- A million windows with short keys and with the longest, in 2 GB, with `GRACE 0` sent during a greeting. Filling a 128 MB server and emptying it by `GRACE 0`, four times.
- 15,000 events of 10,000 windows each in one write. No other caller waited more than 20 ms.
- The ten minutes on a real clock, half a line followed by ten minutes of silence, the longest line, malformed numbers and stray control characters.

## 2027-01-07, a second look at the same code (dae9ccf)
Two more bugs, and in each a watcher that's fast enough loses a stream's final totals. The bug above is still there. No wrong total or panic was found. All runs were on Linux, over loopback, with four cores and the system's default buffers.

### Bug 1: a watcher that reads as fast as lines come is cut off when other callers keep the server busy
- **Input.** With `STET_MEMORY=4G`, F sends `FEED s a FIXED 10 0`, and eight watchers send `WATCH s` and do nothing but read. F sends `EVENT sensor-000000 1 1` for 100,000 such keys, and `MARK 0`. Meanwhile 500 other callers have each sent `SLIDING 3600 60 0`, and they now send `EVENT k 1 1` as fast as the server takes it. A second later, F sends `END`.
- **Right answer.** Each watcher gets all 200,002 lines, however long that takes. README.md says that a watcher's allowance only runs down while the network's buffers for it are full, and that one that's fast enough gets every line.
- **What happened.** In each of four runs, one to four watchers were reset after about 15 seconds, with about 7,200 lines. The others got everything. The stream had ended, so those that were reset couldn't watch again.
- **Other loads.** With 2,000 callers on `FIXED 60 0`, 10 of 24 watchers were reset. With 200 on `SLIDING 10000 1 0`, a lone watcher was reset in three runs of five. In those three, its send and receive queues were empty in every sample, taken about 50 ms apart. On one core, 30 such callers were enough. No watcher was lost with 200 callers on `SLIDING 3600 60 0`, or 1,000 on `FIXED 60 0`.

### Bug 2: a watcher that sends a line soon after its stream ends loses the last notices
- **Input.** On an idle server, F sends `FEED s a FIXED 10 0`, and W sends `WATCH s` and reads `OK`. F sends `EVENT sensor-000000 1 1` for 5,000 such keys, and `END`. W reads steadily at 110 KB a second, and sends `PING` every 2.5 seconds, as a client with a heartbeat would.
- **Right answer.** W gets all 10,001 lines, the last of them `END`. README.md says that whatever a watcher sends is ignored, and W never stops or reads under 100 KB a second.
- **What happened.** W got 9,224 lines and a reset, so it missed the last windows and `END`, and couldn't watch again.
- **With a pause.** If W instead waits 2.8 seconds after F's `END`, sends one `PING`, and reads at full speed from 3 seconds, it gets 3,495 lines and a reset, in four runs of four. It gets them all if it sends no `PING`, or if it pauses for only 1.5 seconds.

### For the owner to decide
The documents or the ticket allow each of these. All were seen on the built server.
1. **One feeder that drops can cost another all of its totals.** On `FIXED 10 0`, A sends events at 1 and 21, `MARK 30` and `END`. B sends an event at 2 and `MARK 5`, and drops. Ten minutes later, watchers get `BYE abandoned`, and no result at all. If both drop, a tenth of a second decides it: with B first, both windows get their `FINAL`, and with A first, neither does.
2. **A feeder that hangs without disconnecting stops its stream's time for 70 minutes,** which is its hour of silence and then its ten minutes. Nobody is told which feeder it is.
3. **A feeder can be locked out by two changes of grace.** A stream starts with 5, A sets 30, and B joins with 30. A sets 60, and B drops. B's same `FEED` now gets `ERR other_windows`, and nothing tells it a grace that would work.
4. **A caller needs no open connection to keep the server full.** One connection at a time started 155 named streams of up to 200 windows on a 32 MB server, and dropped each. A newcomer's first event then got `ERR full`, and such streams are kept for ten minutes.
5. **An unnamed stream's caller that reads slowly is treated as one that has stopped.** With 3 MB of notices to take after `END`, one that read steadily at 1 KB a second was reset, and lost its other windows. At 3.5 KB a second it was kept.

### What was tried, and held
- The hour of silence on a real clock, for an unnamed stream and for a feeder on a busy one. Silent and half-closed watchers were kept for all 71 minutes.
- 1,000 feeders with 1,000 watchers, and one feeder with 5,000 watchers. All the watchers of a stream got the same bytes. With 5,000 watchers and 20,000 notices each, watchers were reset, but the one process that read for them all may have been too slow, so that isn't counted.
- A feeder beside one that floods the stream with corrections, on one core and on four. It never waited a second.
- Filling a 256 MB server, and then finishing every window with six feeders and six watchers sharing the work. 32,000 short-lived named streams, and three million events through one stream, on a 32 MB server whose memory stayed flat.
- Half a million gap-separated windows of one key, joined into one by stragglers in rising, falling and random order, in under seven seconds.
- Names that look like HTTP requests, replies that are owed when half a line, an overlong line or an unknown command follows, and a second server on the same port.
