# Reviews

## 2027-01-07, after `GRACE` was added (5cdda61)
One bug, in how slow a watcher may be. No wrong total, changed final window or panic was found.

### Bug: a watcher that reads steadily at 200 KB a second is cut off as too slow
- **Input.** On Linux, over loopback, F sends `FEED s a FIXED 10 0`. W asks for a 4 MB receive buffer (`SO_RCVBUF`) before it connects, and sends `WATCH s`. F sends `EVENT key 1 1` for 200,000 keys of 200 digits, and `END`. W reads 4,000 bytes every 20 ms.
- **Right answer.** W gets all 400,001 lines. README.md cuts off a watcher that stops for four seconds or reads under 100 KB a second, and says that one that's fast enough gets every line. W reads at twice that rate, and never pauses.
- **What happened.** The connection was reset after 4.5 seconds, and W got 37,600 lines. The stream had ended, so W couldn't watch again for the other final totals. It's the same at 150 KB a second. With the system's default buffer, a watcher at 110 KB a second got every line.

### For the owner to decide
The documents name or allow each of these. All were seen on the built server.
1. **After a longer grace, one key's final window makes another key's straggler late.** `FIXED 10 5`, `EVENT a 1 1`, `MARK 15`, `GRACE 100`, `EVENT b 2 1` gets `LATE`, though `b` has no final window and is within the new grace. Without the event for `a`, it's accepted. So on a busy stream, a longer grace recovers almost nothing that was already late. This is the open question in NOTES.md.
2. **A feeder that drops may never learn that an event wasn't counted in the totals.** After `MARK 50` on `FIXED 10 0`, it sends `EVENT k 1 1`, and drops before it reads the `LATE`. It reconnects to `OK 1`, skips that event, and has its next `MARK` answered as if all were well.
3. **A last feeder that drops before it reads the reply to `END` reconnects to `OK 0`,** on a new stream. If it resumes as told, it sends everything again, and that stream's watchers get the same windows without the other feeders' events.
4. **Anyone who knows a stream's name can keep it nearly stopped.** The four seconds are for each watcher. With 400,000 finished windows, and a new watcher that never reads every two seconds, a feeder's `MARK`s waited for about 24 of 30 seconds.
5. **Other callers can keep a dropped feeder out.** With 256 quiet streams on a 32 MB server, its `FEED` got `BYE busy`. After ten minutes of that, a lone feeder's windows are discarded, despite rule 7.

### What was tried, and held
- 3,000 random unnamed streams and 600 named ones, compared line by line with a model written for this review. They had all three kinds of window, changes of grace, the extreme times and values, odd keys, and feeders that dropped, rejoined and were replaced.
- Four feeders at once that kept reconnecting and changing the grace, while seven watchers arrived. Every final total was exact.
- A million windows with short keys and with the longest, in 2 GB, with `GRACE 0` sent during a greeting. Filling a 128 MB server and emptying it by `GRACE 0`, four times.
- 15,000 events of 10,000 windows each in one write. No other caller waited more than 20 ms.
- The ten minutes on a real clock, half a line followed by ten minutes of silence, the longest line, malformed numbers and stray control characters.
