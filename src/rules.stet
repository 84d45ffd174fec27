// The terms in which a stream's claims are written, and a claim about two calls. None of this runs.
part of stream

// What the caller should be showing for the key's window that ends at `end`.
spec fn shown(windows: OpenWindows, key: Text, end: Int) -> Window? {
  if windows.get(key, end) is some(open) and not open.is_reported { return none }
  windows.ledger.get((key, end))
}

// What a caller that was showing `before` for that window shows after it applies `notices`.
spec fn applied(notices: [Notice], key: Text, end: Int, before: Window?) -> Window? {
  last = notices.last() else return before
  if last.key != key or last.window.end != end {
    return applied(notices[..notices.size - 1], key, end, before)
  }

  if last.kind is :withdrawal { none } else { last.window }
}

// The notice that a change stands for. For a correction of a window that isn't open, it's one that
// no event may cause.
spec fn notice_for(change: Change, key: Text, now: OpenWindows) -> Notice {
  match change {
    :corrected(end) => match now.get(key, end) {
      some(open) => Notice { kind: :correction, key, window: open.window }
      none => Notice { kind: :final, key, window: Window { start: end, end, totals: Totals.of(0) } }
    }
    :withdrawn(window) => Notice { kind: :withdrawal, key, window }
  }
}

spec fn notices_for(changes: [Change], key: Text, now: OpenWindows) -> [Notice] {
  changes.map(change => notice_for(change, key, now))
}

// Whether applying `notices` in order brings a caller up to date.
spec fn tells_change(notices: [Notice], was: OpenWindows, now: OpenWindows) -> Bool {
  every key: Text, end: Int {
    applied(notices, key, end, shown(was, key, end)) == shown(now, key, end)
  }
}

// Whether a window has become final if, and only if, `notice` says so.
spec fn tells_finals(notice: Notice, was: OpenWindows, now: OpenWindows) -> Bool {
  every key: Text, end: Int {
    is_final(now, key, end) == (is_final(was, key, end) or closes(notice, key, end))
  }
}

spec fn closes(notice: Notice, key: Text, end: Int) -> Bool {
  notice.kind is :final and notice.key == key and notice.window.end == end
}

// Whether a notice makes sense to a caller that's up to date with `was`, and leaves its final
// windows alone.
spec fn follows(notice: Notice, was: OpenWindows) -> Bool {
  before = shown(was, notice.key, notice.window.end)
  not is_final(was, notice.key, notice.window.end) and match notice.kind {
    :result => before is none
    :correction => before is some(window) and window.start == notice.window.start
    :withdrawal | :final => before == notice.window
  }
}

// Whether an event's notice is called for. A window that kept its edges is corrected, and only if
// it holds the event. One is withdrawn only if no window has those edges any more.
spec fn is_called_for(notice: Notice, event: Event, now: OpenWindows) -> Bool {
  Window { start, end, .. } = notice.window
  notice.key == event.key and match notice.kind {
    :correction => start <= event.time < end and shown(now, notice.key, end) == notice.window
    :withdrawal => not (now.ledger.get((notice.key, end)) is some(window) and window.start == start)
    :result | :final => false
  }
}

// Whether each notice is about a later window than those before it, so that none is repeated.
spec fn is_earliest_first(notices: [Notice]) -> Bool {
  every i in 0..notices.size {
    every j in 0..i { notices[j].window.end < notices[i].window.end }
  }
}

// On a grid, all of an event's windows have to be within their grace periods. With a gap, either
// the event itself has to be, or else an open window that holds it. No grace reaches back past the
// latest final window.
spec fn is_in_time(stream: Stream, event: Event) -> Bool {
  horizon = max(stream.marker - stream.windows.grace, stream.windows.closed_until)
  match stream.shape {
    :grid(grid) => every start: Int {
      if grid.is_start_for(start, event.time) { start + grid.size > horizon }
    }
    :gap(_) => event.time >= horizon or any end: Int {
      stream.windows.get(event.key, end) is some(open)
        and open.window.start <= event.time < end
        and end + stream.windows.grace > stream.marker
    }
  }
}

// Whether there's room for all the windows that one event can be in.
spec fn is_enough(room: Int, shape: Shape) -> Bool {
  match shape {
    :grid(grid) => room * grid.step >= grid.size
    :gap(_) => room >= 1
  }
}

// Whether an event needs more windows than `room`. On a grid it needs those of its windows that
// aren't open yet. With a gap it needs one, unless it overlaps an open window.
spec fn needs_more(room: Int, stream: Stream, event: Event) -> Bool {
  match stream.shape {
    :grid(grid) => grid.starts_holding(event.time)
        .count(start => stream.windows.get(event.key, start + grid.size) is none)
      > room
    :gap(gap) => room == 0 and not overlaps_any(stream.windows, event, gap)
  }
}

// Whether an event, with the gap after it, overlaps one of its key's open windows.
spec fn overlaps_any(windows: OpenWindows, event: Event, gap: Int) -> Bool {
  any end: Int {
    windows.get(event.key, end) is some(open)
      and event.time < end
      and open.window.start < event.time + gap
  }
}

// An event is accepted if it's in time and there's room. It's then recorded, the stream grows by no
// more than `room`, and its notices tell the caller all that changed, once, and nothing else. Any
// other event leaves the stream as it was.
spec fn is_outcome(outcome: Outcome, was: Stream, now: Stream, event: Event, room: Int) -> Bool {
  if (outcome is :late) == is_in_time(was, event) { return false }
  if outcome is :full and is_enough(room, was.shape) { return false }
  if outcome is not :late and (outcome is :full) != needs_more(room, was, event) { return false }
  :accepted(changes) = outcome else return identical(now, was)
  notices = notices_for(changes, event.key, now.windows)
  now.accepted == was.accepted + [event]
    and now.marker == was.marker
    and now.windows.grace == was.windows.grace
    and now.windows.size() <= was.windows.size() + room
    and has_same_finals(was.windows, now.windows)
    and tells_change(notices, was.windows, now.windows)
    and is_earliest_first(notices)
    and every notice in notices {
      follows(notice, was.windows) and is_called_for(notice, event, now.windows)
    }
}

spec fn is_final(windows: OpenWindows, key: Text, end: Int) -> Bool {
  windows.ledger.get((key, end)) is not none and windows.get(key, end) is none
}

// Whether the same windows are final, with the same edges and totals.
spec fn has_same_finals(was: OpenWindows, now: OpenWindows) -> Bool {
  every key: Text, end: Int {
    is_final(now, key, end) == is_final(was, key, end)
      and if is_final(was, key, end) { now.ledger.get((key, end)) == was.ledger.get((key, end)) }
  }
}

// Whether no window has been reported before its time, and none that's final ends after
// `closed_until`.
spec fn is_never_early(windows: OpenWindows, marker: Int) -> Bool {
  every key: Text, end: Int {
    (if shown(windows, key, end) is not none { end <= marker })
      and (if is_final(windows, key, end) { end <= windows.closed_until })
  }
}

// Whether `closed_until` is the end of a window that really is final, and cuts short the grace
// period of none that's open.
spec fn holds_back_no_more(windows: OpenWindows, marker: Int) -> Bool {
  (windows.closed_until == no_time
      or any key: Text { is_final(windows, key, windows.closed_until) })
    and every key: Text, end: Int {
      if windows.get(key, end) is not none and end <= windows.closed_until {
        end + windows.grace <= marker
      }
    }
}

// Whether each window is one of the grid's, or else is at least a gap long and overlaps no other
// window of its key.
spec fn is_laid_out(ledger: Ledger, shape: Shape) -> Bool {
  every key: Text, end: Int {
    if ledger.get((key, end)) is some(window) {
      window.end == end and match shape {
        :grid(grid) => window.start % grid.step == 0 and window.start + grid.size == end
        :gap(gap) => window.start + gap <= end and every earlier: Int {
          if earlier < end and ledger.get((key, earlier)) is not none { earlier <= window.start }
        }
      }
    }
  }
}

// ## All that a caller has been told

// Whether a caller that has applied `told` from the start shows the windows that the stream has
// reported, and has had a final notice for just those that it has closed.
pub spec fn Stream.agrees_with(self, told: [Notice]) -> Bool {
  every key: Text, end: Int {
    applied(told, key, end, none) == shown(@windows, key, end)
      and told.any(notice => closes(notice, key, end)) == is_final(@windows, key, end)
  }
}

// Whether every window that's due has been reported or closed.
pub spec fn Stream.is_caught_up(self) -> Bool {
  every key: Text, end: Int {
    if @windows.ledger.get((key, end)) is some(window) {
      (if end <= @marker { shown(@windows, key, end) == window })
        and (if end + @windows.grace <= @marker { is_final(@windows, key, end) })
    }
  }
}

pub spec fn Stream.grace(self) -> Int { @windows.grace }

pub spec fn Stream.events(self) -> [Event] { @accepted }

pub spec fn Stream.notices_of(self, key: Text, changes: [Change]) -> [Notice] {
  notices_for(changes, key, @windows)
}

// A caller that agreed with the stream before an event does so again after that event's notices.
pub proof fn Stream.agrees_after(
  self,
  was: Stream,
  event: Event,
  room: Int,
  changes: List<Change>,
  told: [Notice],
) {
  require was.agrees_with(told), is_outcome(:accepted(changes), was, self, event, room)
  claim @agrees_with(told + @notices_of(event.key, changes))

  applied_in_turn(told, @notices_of(event.key, changes))
}

// ## Order

// When a result or a final notice falls due, and then what breaks a tie.
spec fn due_order(notice: Notice, grace: Int) -> (Int, Text, Int, Bool) {
  is_last = notice.kind is :final
  end = notice.window.end
  (if is_last { end + grace } else { end }, notice.key, end, is_last)
}

// **Order.** Of two notices in a row, the second fell due later, or else has a later key or end, or
// else is the final notice of the window that the first reported.
pub fn takes_notices_in_order(take stream: Stream) -> ProofOnly<Bool> {
  claim result

  first = stream.next_notice() else return proof_only(true)
  second = stream.next_notice() else return proof_only(true)
  proof_only(due_order(first, stream.windows.grace) < due_order(second, stream.windows.grace))
}

// ## Totals

// Totals whose arithmetic is exact. No events have none.
spec data Tally { count: Int, sum: Int, min: Int, max: Int }

spec fn tally_of(window: Window?) -> Tally? {
  totals = (try window).totals
  Tally { count: totals.count, sum: totals.sum, min: totals.min, max: totals.max }
}

spec fn single(event: Event) -> Tally? {
  Tally { count: 1, sum: event.value, min: event.value, max: event.value }
}

spec fn combined(left: Tally?, right: Tally?) -> Tally? {
  a = left else return right
  b = right else return left
  Tally {
    count: a.count + b.count,
    sum: a.sum + b.sum,
    min: min(a.min, b.min),
    max: max(a.max, b.max),
  }
}

spec fn is_within(event: Event, key: Text, start: Int, end: Int) -> Bool {
  event.key == key and start <= event.time < end
}

// The totals of a key's events from `start` up to `end`.
spec fn tally(events: [Event], key: Text, start: Int, end: Int) -> Tally? {
  last = events.last() else return none
  before = tally(events[..events.size - 1], key, start, end)
  if is_within(last, key, start, end) { combined(before, single(last)) } else { before }
}

spec fn is_right(ledger: Ledger, shape: Shape, events: [Event]) -> Bool {
  is_exact(ledger, events)
    and is_complete(ledger, shape, events)
    and is_laid_out(ledger, shape)
    and is_tight(ledger, shape, events)
}

// Whether each window has exactly the totals of the events between its edges.
spec fn is_exact(ledger: Ledger, events: [Event]) -> Bool {
  every key: Text, end: Int {
    if ledger.get((key, end)) is some(window) {
      tally_of(window) == tally(events, key, window.start, end)
    }
  }
}

// Whether every window that an event belongs in exists. With a gap, that window also covers the gap
// after the event, so that events which are closer than that share it.
spec fn is_complete(ledger: Ledger, shape: Shape, events: [Event]) -> Bool {
  every event in events {
    match shape {
      :grid(grid) => every end: Int {
        if grid.is_start_for(end - grid.size, event.time) {
          ledger.get((event.key, end)) is not none
        }
      }
      :gap(gap) => any end: Int { covers(ledger.get((event.key, end)), event, gap) }
    }
  }
}

spec fn covers(window: Window?, event: Event, gap: Int) -> Bool {
  window is some(found) and found.start <= event.time and event.time + gap <= found.end
}

// Whether gap-separated windows reach no further than their events do, so that two are only joined
// when an event bridges them.
spec fn is_tight(ledger: Ledger, shape: Shape, events: [Event]) -> Bool {
  :gap(gap) = shape else return true
  every key: Text, end: Int {
    if ledger.get((key, end)) is some(window) { is_unbroken(events, key, window.start, end, gap) }
  }
}

// Whether each time between `start` and `end` is less than a gap after one of the events there.
spec fn is_unbroken(events: [Event], key: Text, start: Int, end: Int, gap: Int) -> Bool {
  every time in start + 1..end {
    any event in events {
      is_within(event, key, start, time) and time < event.time + gap
    }
  }
}
