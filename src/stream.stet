// The windows of one stream, named or not, and the rules for changing them. Nothing here waits or
// uses a port.
//
// After each `add`, call `notice_of` for each of its changes. Then, and after each `advance`,
// `set_grace` or `end`, call `next_notice` until it returns none.
part rules, proofs/stream

import ./events { Edge, Event, Grace, Length, end_of_time, no_time }
import ./grid { Grid }
import ./open_windows { Ledger, OpenWindow, OpenWindows, Position, Window }
import ./totals { Totals }

// With a gap, a window runs from its first event until a gap after its last, and a key's events
// share a window if they're less than a gap apart.
pub type Shape = grid(Grid) | gap(Length)

pub type NoticeKind = result | correction | withdrawal | final

// What the caller is told about one window.
pub data Notice { kind: NoticeKind, key: Text, window: Window }

// What an event did to a window that the caller has. One event can correct thousands of windows,
// and their notices would take nearly as much memory as they do while a slow caller read them. So a
// change is kept small, and `notice_of` makes its notice when that's about to be sent.
pub type Change = corrected(end: Edge) | withdrawn(Frozen<Window>)

pub type Outcome = accepted(List<Change>) | late | full

pub type Stream {
  shape: Shape,
  pub readonly marker: Int = no_time,  // how far time has advanced
  windows: OpenWindows,
  accepted: ProofOnly<List<Event>> = proof_only([]),
}
  // **Exact totals.** The windows, open and final, hold the accepted events and nothing else.
  claim is_right(@windows.ledger, @shape, @accepted)
  claim is_never_early(@windows, @marker)
  claim holds_back_no_more(@windows, @marker)

  claim every method { @shape == old @shape }

  // **Finality.** Nothing changes a final window, and time never goes back.
  claim every method {
    @marker >= old @marker and every key: Text, end: Int {
      if is_final(old @windows, key, end) {
        is_final(@windows, key, end) and shown(@windows, key, end) == shown(old @windows, key, end)
      }
    }
  }

  // A window only becomes final once the grace that's in force then is over.
  claim every method {
    every key: Text, end: Int {
      if is_final(@windows, key, end) and not is_final(old @windows, key, end) {
        end + @windows.grace <= @marker
      }
    }
  }

pub fn Stream.new(shape: Shape, grace: Grace) -> Stream {
  claim result.shape == shape and result.windows.grace == grace and result.accepted.is_empty()
  claim result.agrees_with([]) and result.is_caught_up()

  Stream { shape, windows: OpenWindows.new(grace) }
}

pub fn Stream.open_count(self) -> Size { @windows.size() }

pub fn Stream.has_shape(self, shape: Shape) -> Bool { @shape == shape }

// Counts an event, and returns the changes to what the caller has already been told. A window that
// replaces others is new, so it's left to `next_notice`, and comes after their withdrawals.
//
// `room` is how many windows this event may add to the stream.
pub fn Stream.add(edit self, event: Event, room: Size) -> Outcome {
  claim is_outcome(result, old self, self, event, room)

  match @shape {
    :grid(grid) => @add_to_grid(grid, event, room)
    :gap(gap) => @add_with_gap(gap, event, room)
  }
}

fn Stream.add_to_grid(edit self, grid: Grid, event: Event, room: Size) -> Outcome {
  proved require @shape == :grid(grid)
  claim is_outcome(result, old self, self, event, room)

  starts = grid.starts_holding(event.time)
  if starts.any(start => @is_past_grace(start + grid.size)) { return :late }
  if starts.size > room
      and starts.count(start => @windows.get(event.key, start + grid.size) is none) > room {
    return :full
  }

  var changes = List<Change>()
  spec var notices = List<Notice>()
  for at, start in starts {
    invariant identical(self, Stream { ..old self, windows: @windows })
    invariant is_laid_out(@windows.ledger, @shape) and is_never_early(@windows, @marker)
    invariant has_counted((old @windows).ledger, @windows.ledger, event, starts[..at], grid.size)
    invariant are_notices_for(notices, changes, event.key, @windows)
    invariant has_corrected(notices, old @windows, @windows)
    invariant is_about(notices, starts[..at], grid.size, event, @windows)
    invariant @windows.size()
      == (old @windows).size()
        + starts[..at].count(done => (old @windows).get(event.key, done + grid.size) is none)

    if count_in(edit @windows, event, start, start + grid.size) is some(change) {
      spec notices = notices + [notice_for(change, event.key, @windows)]
      if changes.is_empty() { changes.reserve(starts.size - at) }
      changes.push(change)
    }
  }

  prove every end: Int {
    starts.any(start => start + grid.size == end) == grid.is_start_for(end - grid.size, event.time)
  }

  proof grid_stays_exact((old @windows).ledger, @windows.ledger, grid, @accepted, event)
  @accepted = proof_only(@accepted + [event])
  :accepted(changes)
}

fn Stream.add_with_gap(edit self, gap: Length, event: Event, room: Size) -> Outcome {
  proved require @shape == :gap(gap)
  claim is_outcome(result, old self, self, event, room)

  // An event inside an open window is in time for as long as that window is.
  nearest = @windows.first_ending_after(event.key, event.time)?.window
  if nearest is some(around) and around.start <= event.time and not @is_past_grace(around.end) {
    if event.time + gap <= around.end {
      correction = count_in(edit @windows, event, around.start, around.end)
      proof gap_stays_exact(
        (old @windows).ledger,
        @windows.ledger,
        gap,
        @accepted,
        event,
        around.end,
      )
      @accepted = proof_only(@accepted + [event])
      return :accepted(if correction is some(change) { [change] } else { [] })
    }
  } else if @is_past_grace(event.time + 1) {
    // Final windows are forgotten, and one of them may have held this time.
    return :late
  }

  has_neighbor = nearest is some(window) and window.start < event.time + gap
  if room == 0 and not has_neighbor { return :full }
  withdrawals = join_neighbors(edit @windows, event, gap, @accepted)
  @accepted = proof_only(@accepted + [event])
  :accepted(withdrawals)
}

// Counts an event in the window with these edges, which is opened if it's new. Returns a correction
// if that window has been reported.
fn count_in(edit windows: OpenWindows, event: Event, start: Edge, end: Edge) -> Change? {
  fresh = Window { start, end, totals: Totals.of(event.value) }
  if windows.add_to(event.key, fresh) { Change.corrected(end) } else { none }
}

// Opens a window that covers an event, the gap after it and the windows that those overlap, which
// it replaces. Returns a withdrawal for each of them that had been reported.
fn join_neighbors(
  edit windows: OpenWindows,
  event: Event,
  gap: Length,
  accepted: ProofOnly<List<Event>>,
) -> List<Change> {
  proved require is_right(windows.ledger, :gap(gap), accepted)
  proved require every end: Int {
    if end > event.time { not is_final(windows, event.key, end) }
  }

  // No window covers the event already, so each one that's replaced has its edges moved.
  proved require every end: Int { not covers(windows.ledger.get((event.key, end)), event, gap) }

  claim is_right(windows.ledger, :gap(gap), accepted + [event])
  claim has_withdrawn(notices_for(result, event.key, windows), old windows, windows)
  claim is_earliest_first(notices_for(result, event.key, windows))
  claim every notice in notices_for(result, event.key, windows) {
    is_called_for(notice, event, windows)
  }

  claim windows.size()
    <= (old windows).size() + if overlaps_any(old windows, event, gap) { 0 } else { 1 }

  claim every key: Text, end: Int {
    if end < event.time + gap and windows.get(key, end) is not none {
      (old windows).get(key, end) is not none
    }
  }

  spec was = windows.ledger

  // The windows that end after the event, and by this time, are joined.
  spec var reached: Int = event.time
  var joined = Window { start: event.time, end: event.time + gap, totals: Totals.of(event.value) }
  var withdrawals = List<Change>()
  spec var notices = List<Notice>()
  proof stays_unbroken(accepted, event, gap)
  proof tally_of_nothing(accepted, event.key, event.time, event.time)
  while windows.first_ending_after(event.key, event.time) is some(neighbor)
      and neighbor.window.start < event.time + gap {
    invariant has_removed(old windows, windows, event.key, event.time, reached)
    invariant is_joined_until(joined, reached, was, gap, accepted, event)
    invariant are_notices_for(notices, withdrawals, event.key, windows)
    invariant has_withdrawn(notices, old windows, windows)
    invariant is_about_neighbors(notices, event, reached)
    invariant windows.size() <= (old windows).size() - if reached == event.time { 0 } else { 1 }

    proof join_reaches(joined, reached, neighbor.window, was, gap, accepted, event)
    spec reached = neighbor.window.end
    windows.remove(event.key, neighbor.window.end)
    joined = joined.join(neighbor.window)
    if neighbor.is_reported {
      withdrawals.push(:withdrawn(Frozen.of(neighbor.window)))
      spec notices =
        notices + [Notice { kind: :withdrawal, key: event.key, window: neighbor.window }]
    }
  }

  windows.put(event.key, OpenWindow { window: joined, is_reported: false })
  proof nothing_between(was, gap, accepted, event.key, reached, joined.end)
  proof tally_splits(accepted, event.key, joined.start, reached, joined.end)
  proof join_stays_exact(was, windows.ledger, gap, accepted, event, joined)
  withdrawals
}

// Returns the notice for a change that `add` has just returned, given the event's key.
pub fn Stream.notice_of(self, key: Text, change: Change) -> Notice {
  claim result == notice_for(change, key, @windows)

  match change {
    :corrected(end) => {
      open = @windows.get(key, end) else panic("a window that was just corrected is open")
      Notice { kind: :correction, key, window: open.window }
    }
    :withdrawn(window) => Notice { kind: :withdrawal, key, window }
  }
}

// A longer grace mustn't reopen a final window. Those are forgotten, so it stops at the latest one.
fn Stream.is_past_grace(self, end: Edge) -> Bool {
  end + @windows.grace <= @marker or end <= @windows.closed_until
}

// The windows that a shorter grace closes are left to `next_notice`.
pub fn Stream.set_grace(edit self, grace: Grace) {
  proved require @is_caught_up()
  claim @windows.grace == grace and @marker == old @marker and @accepted == old @accepted
  claim identical(@windows.ledger, (old @windows).ledger)  // No totals change.
  claim every told: [Notice] {
    if (old self).agrees_with(told) { @agrees_with(told) }
  }

  @windows.set_grace(grace)
}

// Time never goes back, so an earlier marker changes nothing.
pub fn Stream.advance(edit self, marker: Int) {
  claim identical(self, Stream { ..old self, marker: max(old @marker, marker) })

  @marker = max(@marker, marker)
}

// No more events will come, so every window is due to be reported and closed.
pub fn Stream.end(edit self) {
  claim identical(self, Stream { ..old self, marker: end_of_time })

  @advance(end_of_time)
}

// Reports a window that has finished, or closes one whose grace period is over.
pub fn Stream.next_notice(edit self) -> Notice? {
  claim @marker == old @marker and @accepted == old @accepted
  claim @windows.grace == old @windows.grace
  claim match result {
    some(notice) => notice.kind is :result | :final
      and follows(notice, old @windows)
      and tells_change([notice], old @windows, @windows)
      and tells_finals(notice, old @windows, @windows)
    none => identical(self, old self)
  }

  // **Promptness.** When this returns none, every window that's due has been reported or closed.
  claim if result is none { @is_caught_up() }

  claim every told: [Notice] {
    if result is some(notice) and (old self).agrees_with(told) { @agrees_with(told + [notice]) }
  }

  (key, open) = try @windows.first_due(@marker)
  if open.is_reported {
    @windows.close(key, open.window.end)
    Notice { kind: :final, key, window: open.window }
  } else {
    @windows.put(key, OpenWindow { ..open, is_reported: true })
    Notice { kind: :result, key, window: open.window }
  }
}

// Returns the present result of the first window after `position` that's finished and not final.
pub fn Stream.result_after(self, position: Position) -> Notice? {
  proved require @is_caught_up()

  // **Greetings.** The result is a window as it's shown now, and no other comes between them.
  claim if result is some(notice) {
    notice.kind is :result
      and position.is_before(notice.key, notice.window.end)
      and shown(@windows, notice.key, notice.window.end) == notice.window
      and not is_final(@windows, notice.key, notice.window.end)
  }

  claim every key: Text, end: Int {
    if @windows.get(key, end) is not none and end <= @marker and position.is_before(key, end) {
      result is some(notice) and (notice.window.end, notice.key) <= (end, key)
    }
  }

  (key, window) = try @windows.first_reported_after(position)
  Notice { kind: :result, key, window }
}
