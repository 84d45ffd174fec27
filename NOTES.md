# Notes

## Open questions about the spec
None.

## Rules that must always hold
For a named stream, "my totals" are those of all its feeders, "my marker" is its time, and the notices go to its watchers.

1. If I apply my notices in order, I have exactly the totals of my accepted events, for every window that has finished. No notice is skipped or repeated, and nothing but an accepted event changes a total. If I start watching later, this holds for every window that wasn't final when I arrived.
2. Once I'm told that a window is final, it never changes, and I never hear of it again.
3. When a straggler joins two windows that I've been sent, both are withdrawn before their replacement arrives, so I never count an event twice.
4. A straggler within the grace period is counted, unless a longer grace would take it back among final windows, as README.md describes. A line that's late or refused comes back exactly as I sent it, and changes no window, marker or grace.
5. I get a window's result as soon as my marker reaches its end, and it's final as soon as my marker reaches its end plus the grace that's then in force. Neither comes sooner, unless I end the stream.
6. What callers send to other streams never shows up in my totals. They may leave no room for my new windows, but they never cost me the ones that I have.
7. While my stream lasts, the `FEED` line that last let me in is never refused for its windows. If I reconnect with it and resume after my first n events, none is missed or counted twice.
8. Time never advances past an active feeder's marker. Whichever feeder drops first, an abandoned stream's watchers get every result that its highest marker makes due, and nothing is called final early.
9. If I read as fast as README.md asks, I get every line up to the last, whatever I send and however busy the server is.

## Other rules
Windows and notices:
- A window with no events is never reported. If its first event is a straggler, it gets a `RESULT` at once.
- With no grace, a window still gets a `RESULT` and then a `FINAL`.
- An event's results come after its corrections and withdrawals.
- A marker that goes back changes nothing.

Lines and connections:
- Commands are in capitals. Lines may end in LF or CR LF, blank ones are skipped, and a last line with no ending is ignored.
- A connection is closed after a minute of silence before it has chosen its windows, and after an hour once it has, or is a feeder. Repeating a marker keeps it open.
- A line's own fault is reported ahead of its being out of turn.
- What a caller sends after its stream has ended is ignored. After `END`, or a `BYE` that its own line or a replacement caused, the server closes its sending side and keeps reading. A caller that has been sent over 1 KB keeps its place until its system has taken every line, or has taken nothing for a minute. The server then reads on until the caller closes, has been silent for a minute or has had four minutes, or until a newcomer needs its place.

Feeders:
- `FIXED 10 5` and `SLIDING 10 10 5` are the same windows.
- A `FEED` that's refused replaces nobody, and doesn't change the grace that its name may rejoin with.
- A feeder's name keeps its count, its highest marker and the grace that it last joined with for as long as the stream lasts, even after its `END` or its ten minutes. It still counts toward the 1,000, and toward the highest marker if the stream is abandoned.
- A feeder's ten minutes start however its connection ends, unless that's by `END` or `BYE replaced`. They keep running while it gets `BYE busy`. Once it has a place again, its `FEED` is never refused for lack of memory.
- An `EVENT` line that's too long isn't counted in `OK n`. It ends the connection unread, so the feeder has to shorten or skip it when it resumes.

Watchers:
- When the last feeder ends, watchers get no `MARK` before `END`.
- A watcher is always greeted with the time and the grace that the stream had when it arrived, so it gets the `FINAL` of each window that a later `GRACE` closes.
- Feeders wait while a greeting is prepared. They then have the stream to themselves for as long as it took, up to a second, so the next watcher may wait that long.
- A stream that has stopped for a watcher keeps a feeder waiting if that sends an event, a marker or a change of grace. It keeps another watcher waiting if that needs a greeting, or has run out of lines while more are due. One that closes its connection while it's waiting still counts, since it may have closed just its sending side.
- A watcher with no allowance left is cut off as soon as it's one of those that are being waited for. Time that the server spends on other callers doesn't count against it: if there's room when the server next looks, that wait costs a tenth of a second at most.
- A watcher that closes its sending side is kept while callers have at most a quarter of the server's places. Otherwise it gets `BYE busy` when it has no lines waiting.

Memory:
- Memory goes to whoever asks first. One caller with several connections can take it all, and the others then get `ERR full` or `BYE busy`.
- Memory counts as committed if it's in use, plus a tenth of that for corrections, plus 28 KB for each caller's unread replies. Each new window is reckoned at 1 KB.
- A stream can only grow past 1,000 open windows while that commits no more than 55% of the memory limit. No stream can grow, and no `FEED` can add a stream or a feeder's name, past 65%. Events that need no more windows are still accepted. A new caller that would commit more than 68% gets `BYE busy`.
- A watcher may fall behind by a 32nd of the memory that's left below 55%, and at least 3.5 KB, before its stream waits for it.
