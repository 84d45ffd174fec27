# Notes

## Open questions about the spec
None.

## Rules that must always hold
For a named stream, "my totals" are my stream's, "my marker" is its time, and the notices go to its watchers.

1. If I apply every result, correction and withdrawal in order, I have exactly the totals of my accepted events, for every window that has finished.
2. Once I'm told that a window is final, it never changes, and I never hear of it again.
3. When a straggler joins two windows that I've been sent, both are withdrawn before their replacement arrives, so I never count an event twice.
4. A straggler within the grace period is counted, unless a longer grace would take it back among final windows, as README.md describes. Anything else comes back exactly as I sent it, and changes nothing.
5. I get a window's result as soon as my marker reaches its end, and it's final as soon as my marker reaches the end of its grace period, never sooner.
6. What callers send to other streams never shows up in my totals.
7. Other callers may leave no room for my new windows, but they never cost me the ones that I have.
8. Whenever I start watching, applying my lines in order gives exactly the totals of all feeders' accepted events, for every finished window that wasn't final when I arrived. No notice is skipped or repeated.
9. If I reconnect to my stream and resume after my first n events, none is missed or counted twice.
10. Time never advances past an active feeder's marker.
11. After `GRACE n`, a window that's still open becomes final as soon as time reaches its end plus n, and not before, unless I change the grace again or end the stream.
12. `GRACE` itself changes no totals, and a refused one changes nothing.
13. If I read as fast as README.md asks, I get every line up to the last, whatever I send and however busy the server is.
14. Whichever feeder drops first, an abandoned stream's watchers get every result that its highest marker makes due, and nothing is called final early.
15. While my stream lasts, the `FEED` line that last let me in is never refused for its windows.

## Other rules
- A grace period runs from a window's end, for as long as the stream's present grace. An event is handed back if any of its fixed or sliding windows is past that, or ends no later than a window of any key that has had its `FINAL`. With a gap, it's handed back if it's outside every open window, and is either more than the grace behind the marker or before the end of a window of any key that has had its `FINAL`.
- An unnamed stream is seen only by its own connection, and ends with it. Anyone who knows a stream's name may feed or watch it.
- Memory goes to whoever asks first. One caller with several connections can take it all, and the others then get `ERR full` or `BYE busy`.
- A window with no events is never reported. If its first event is a straggler, it gets a `RESULT` at once.
- Notices that a marker causes come in the order that they fell due, and then by key and end.
- An event causes one correction or withdrawal for each reported window that it changes, earliest first, and then any results. A window is only withdrawn if its edges moved.
- With no grace, a window still gets a `RESULT` and then a `FINAL`.
- A marker that goes back changes nothing. An event far in the future doesn't move time.
- Commands are in capitals. Lines may end in LF or CR LF, blank ones are skipped, and a last line with no ending is ignored.
- A connection is closed after a minute of silence before it has chosen its windows, and after an hour once it has, or is a feeder. Repeating a marker keeps it open.
- A caller that has been sent over 1 KB keeps its place after its stream ends, until its system has taken every line or has taken nothing for a minute.
- Memory counts as committed if it's in use, plus a tenth of that for corrections, plus 28 KB for each caller's unread replies.
- A stream can only grow past 1,000 open windows while that commits no more than 55% of the memory limit, and no stream can grow past 65%. Each new window is reckoned at 1 KB. Events that need no more windows are still accepted. A new caller that would commit more than 68% gets `BYE busy`.
- A `FEED` that adds a stream or a feeder's name is refused if that would commit more than 65%. A `FEED` that's refused replaces nobody, and doesn't change the grace that its name may rejoin with.
- `FIXED 10 5` and `SLIDING 10 10 5` are the same windows.
- A feeder's name keeps its count, its highest marker and the grace that it last joined with for as long as the stream lasts, even after its `END` or its ten minutes, and still counts toward the 1,000.
- A feeder's `GRACE` waits for a watcher that's far behind, and for a greeting, as its `MARK` does.
- A feeder's ten minutes start however its connection ends, unless that's by `END` or `BYE replaced`.
- When the last feeder ends, watchers get no `MARK` before `END`. When a stream is abandoned, the markers of names that have ended or been given up on count toward the highest too.
- A watcher may fall behind by a 32nd of the memory that's left below 55%, and at least 3.5 KB, before its stream waits for it.
- A feeder that's connected and quiet isn't waiting for a watcher, and nor is a watcher with nothing due. A watcher that closes its connection while it's waiting still counts as waiting, since it may have closed just its sending side.
- Feeders have the stream to themselves after a greeting for as long as it took, up to a second, so the next watcher may wait that long. It's always greeted with the time and the grace that the stream had when it arrived, so it gets the `FINAL` of each window that a later `GRACE` closes.
