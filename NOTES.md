# Notes

## Open questions about the spec
- **When does the grace period start?** We run it from a window's end, so a window is final once the marker reaches its end plus the grace.
- **What if only some of an event's sliding windows are final?** We hand the event back. Counting it in the rest would leave it neither accepted nor untouched.
- **What if a straggler falls outside every open gap-separated window?** It's accepted if it's no more than the grace behind the marker. An older one might belong to a window that's already final, so it's handed back.
- **What is a value?** A whole number, so that sums are exact in any order. Callers scale fractions themselves.
- **Who sees a stream?** Only the connection that feeds it. Nothing is saved, and a stream ends with its connection.
- **How many callers should fit?** We admit one for each 128 KB of the memory limit, and fewer when streams have taken the memory. We'd rather turn a newcomer away than have a stream lose its windows.
- **Should each caller have a share of the memory?** There's no sign-in, so it goes to whoever asks first. One caller with several connections can take it all, and the others then get `ERR full` or `BYE busy`.

## Rules that must always hold
1. If I apply every result, correction and withdrawal in order, I have exactly the totals of my accepted events, for every window that has finished.
2. Once I'm told that a window is final, it never changes, and I never hear of it again.
3. When a straggler joins two windows that I've been sent, both are withdrawn before their replacement arrives, so I never count an event twice.
4. A straggler within the grace period is counted. Anything later comes back exactly as I sent it, and changes nothing.
5. I get a window's result as soon as my marker reaches its end, and it's final as soon as my marker reaches the end of its grace period, never sooner.
6. What other callers send never shows up in my totals.
7. Other callers may leave no room for my new windows, but they never cost me the ones that I have.

## Other rules
- A window with no events is never reported. If its first event is a straggler, it gets a `RESULT` at once.
- Notices that a marker causes come in the order that they fell due, and then by key and end.
- An event causes one correction or withdrawal for each reported window that it changes, earliest first, and then any results. A window is only withdrawn if its edges moved.
- With no grace, a window still gets a `RESULT` and then a `FINAL`.
- A marker that goes back changes nothing. An event far in the future doesn't move time.
- Commands are in capitals. Lines may end in LF or CR LF, blank ones are skipped, and a last line with no ending is ignored.
- A connection is closed after a minute of silence before it has chosen its windows, and after an hour once it has. Repeating a marker keeps it open.
- Memory counts as committed if it's in use, plus a tenth of that for corrections, plus 28 KB for each caller's unread replies.
- A stream can only grow past 1,000 open windows while that commits no more than 55% of the memory limit, and no stream can grow past 65%. Each new window is reckoned at 1 KB. Events that need no more windows are still accepted. A new caller that would commit more than 68% gets `BYE busy`.
