// The windows that aren't final yet, found by key or by when the marker next has to act on them.
import sorted { SortedMap }
import ./events { Edge, Grace, Time, no_time }
import ./totals { Totals }

// A window holds a key's events from `start` up to, but not including, `end`.
pub data Window { start: Edge, end: Edge, totals: Totals }

pub fn Window.join(self, other: Window) -> Window {
  Window {
    start: min(@start, other.start),
    end: max(@end, other.end),
    totals: @totals.plus(other.totals),
  }
}

pub data OpenWindow { window: Window, is_reported: Bool }

// Every window, whether it's open or closed, by key and end. Only proofs keep one.
pub type Ledger = SpecMap<(Text, Int), Window>

// A position in the order of windows by end and then key.
pub data Position { end: Int, key: Text }

pub spec fn Position.is_before(self, key: Text, end: Int) -> Bool { (@end, @key) < (end, key) }

pub const first_position = Position { end: no_time, key: "" }

// Windows by end and then key. All of a stream's windows have the same grace, so this is the order
// in which they're reported, and the order in which they're closed, whatever that grace is.
type Queue = SortedMap<(Int, Text), ()>

pub type OpenWindows {
  pub readonly grace: Grace,
  by_key: SortedMap<(Text, Int), OpenWindow>,  // by key and end
  to_report: Queue = SortedMap.new(),
  to_close: Queue = SortedMap.new(),
  pub readonly closed_until: Int = no_time,  // the latest end of any final window
  pub readonly ledger: ProofOnly<Ledger> = proof_only(SpecMap<(Text, Int), Window>()),
}
  claim every key: Text, end: Int {
    if @by_key.get((key, end)) is some(open) { @ledger.get((key, end)) == open.window }
  }
  claim @by_key.is_valid() and @to_report.is_valid() and @to_close.is_valid()
  claim every key: Text, end: Int {
    if @by_key.get((key, end)) is some(open) { open.window.end == end }
  }
  claim every key: Text, end: Int {
    @to_report.has((end, key)) == (@by_key.get((key, end)) is some(open) and not open.is_reported)
  }
  claim every key: Text, end: Int {
    @to_close.has((end, key)) == (@by_key.get((key, end)) is some(open) and open.is_reported)
  }

pub fn OpenWindows.new(grace: Grace) -> OpenWindows {
  claim result.grace == grace and result.closed_until == no_time
  claim every key: Text, end: Int {
    result.get(key, end) is none and result.ledger.get((key, end)) is none
  }

  OpenWindows { grace, by_key: SortedMap.new() }
}

// A window is due to be reported at its end, and then to be closed when its grace period is over.
fn due_time(open: OpenWindow, grace: Grace) -> Int {
  if open.is_reported { open.window.end + grace } else { open.window.end }
}

pub fn OpenWindows.set_grace(edit self, grace: Grace) { @grace = grace }

pub fn OpenWindows.size(self) -> Size { @by_key.size }

pub fn OpenWindows.get(self, key: Text, end: Int) -> OpenWindow? { @by_key.get((key, end)) }

// Returns the key's window with the earliest end that's after `time`.
pub fn OpenWindows.first_ending_after(self, key: Text, time: Time) -> OpenWindow? {
  claim if result is some(open) {
    open.window.end > time and @get(key, open.window.end) == open
  }

  claim every end: Int {
    if end > time and @get(key, end) is not none { result is some(open) and open.window.end <= end }
  }

  var later = @by_key.iter().at_least((key, time + 1))
  spec ahead = later.entries()
  prove every item in ahead {
    @by_key.get(item.key) == item.value and item.key >= (key, time + 1)
  }

  prove every end: Int {
    if end > time and @get(key, end) is not none {
      any item in ahead { item.key == (key, end) }
    }
  }

  entry = try later.next()
  prove ahead.size > 0 and entry == ahead[0]
  prove @by_key.get(entry.key) == entry.value
  prove @by_key.get((entry.key.0, entry.key.1)) == entry.value
  prove entry.value.window.end == entry.key.1
  prove every item in ahead { entry.key <= item.key }
  if entry.key.0 == key { entry.value } else { none }
}

// Adds a window, or replaces the key's window that has the same end.
pub fn OpenWindows.put(edit self, key: Text, open: OpenWindow) {
  claim @grace == old @grace and @closed_until == old @closed_until
  claim @size()
    == (old self).size() + if (old self).get(key, open.window.end) is none { 1 } else { 0 }
  claim identical(@ledger, (old @ledger).with_entry((key, open.window.end), open.window))
  claim every other: Text, other_end: Int {
    @get(other, other_end)
      == if other == key and other_end == open.window.end {
        some(open)
      } else {
        (old self).get(other, other_end)
      }
  }

  end = open.window.end
  @ledger = proof_only(@ledger.with_entry((key, end), open.window))
  if @by_key.put((key, end), open) is some(replaced) {
    if replaced.is_reported == open.is_reported { return }
    edit left = if replaced.is_reported { @to_close } else { @to_report }
    _ = left.remove((end, key))
  }

  edit queue = if open.is_reported { @to_close } else { @to_report }
  _ = queue.put((end, key), ())
}

// Adds `fresh`'s totals to the key's window that has the same end, or else opens it. Returns
// whether that window has been reported. Most events find their window, and then this is a single
// search.
pub fn OpenWindows.add_to(edit self, key: Text, fresh: Window) -> Bool {
  claim @grace == old @grace and @closed_until == old @closed_until
  claim @size() == (old self).size() + if (old self).get(key, fresh.end) is none { 1 } else { 0 }
  claim @get(key, fresh.end) is some(now)
    and has_added((old self).get(key, fresh.end), fresh, now)
    and result == now.is_reported
    and identical(@ledger, (old @ledger).with_entry((key, fresh.end), now.window))
  claim every other: Text, end: Int {
    if other != key or end != fresh.end { @get(other, end) == (old self).get(other, end) }
  }

  if edit @by_key.get((key, fresh.end)) is some(open) {
    open.window.totals = open.window.totals.plus(fresh.totals)
    @ledger = proof_only(@ledger.with_entry((key, fresh.end), open.window))
    return open.is_reported
  }

  @put(key, OpenWindow { window: fresh, is_reported: false })
  false
}

pub spec fn has_added(was: OpenWindow?, fresh: Window, now: OpenWindow) -> Bool {
  open = was else return now.window == fresh and not now.is_reported
  a = open.window.totals
  b = fresh.totals
  totals = now.window.totals
  now.is_reported == open.is_reported
    and now.window.start == open.window.start
    and totals.count == a.count + b.count
    and totals.sum == a.sum + b.sum
    and totals.min == min(a.min, b.min)
    and totals.max == max(a.max, b.max)
}

// Takes out a window that's being replaced, as if it had never been opened.
pub fn OpenWindows.remove(edit self, key: Text, end: Int) {
  claim identical(@ledger, (old @ledger).without((key, end)))

  @forget(key, end)
  @ledger = proof_only(@ledger.without((key, end)))
}

// Forgets a window that's final. It stays in the ledger.
pub fn OpenWindows.close(edit self, key: Text, end: Int) {
  @forget(key, end)
  @closed_until = max(@closed_until, end)
}

fn OpenWindows.forget(edit self, key: Text, end: Int) {
  claim @grace == old @grace and @closed_until == old @closed_until
  claim identical(@ledger, old @ledger)
  claim @size() == (old self).size() - if (old self).get(key, end) is none { 0 } else { 1 }
  claim every other: Text, other_end: Int {
    @get(other, other_end)
      == if other == key and other_end == end { none } else { (old self).get(other, other_end) }
  }

  if @by_key.remove((key, end)) is some(removed) {
    edit queue = if removed.is_reported { @to_close } else { @to_report }
    _ = queue.remove((end, key))
  }
}

// Returns the window that's due first, with its key, if it's due by `marker`. Ties go by key, and
// then by end.
pub fn OpenWindows.first_due(self, marker: Int) -> (Text, OpenWindow)? {
  claim never panics
  claim if result is some((key, open)) {
    @get(key, open.window.end) == open and due_time(open, @grace) <= marker
  }

  claim if result is some((first_key, first)) {
    every key: Text, end: Int {
      if @get(key, end) is some(open) {
        (due_time(first, @grace), first_key, first.window.end) <= (due_time(open, @grace), key, end)
      }
    }
  }

  claim if result is none {
    every key: Text, end: Int {
      if @get(key, end) is some(open) { due_time(open, @grace) > marker }
    }
  }

  finished = first_in(@to_report, 0, marker)
  expired = first_in(@to_close, @grace, marker)
  (_, key, end) = if finished is some(a) and expired is some(b) {
    if a < b { a } else { b }
  } else {
    try (finished else expired)
  }

  (key, @get(key, end) else panic("a window that's in a queue is open"))
}

// Returns the due time, key and end of a queue's first window, if it's due by `marker`. Each is due
// `delay` after its end.
fn first_in(queue: Queue, delay: Grace, marker: Int) -> (Int, Str, Int)? {
  proved require queue.is_valid()
  claim if result is some((due, key, end)) {
    queue.has((end, key)) and due == end + delay and due <= marker
  }

  claim every key: Text, end: Int {
    if queue.has((end, key)) and end + delay <= marker {
      result is some(first) and first <= (end + delay, key, end)
    }
  }

  (end, key) = (try queue.first()).key
  prove queue.has((end, key))
  if end + delay <= marker { (end + delay, key, end) } else { none }
}

// Returns the first window after `position` that has been reported, by end and then key.
pub fn OpenWindows.first_reported_after(self, position: Position) -> (Text, Window)? {
  claim if result is some((key, window)) {
    @get(key, window.end) == OpenWindow { window, is_reported: true }
      and position.is_before(key, window.end)
  }

  claim every key: Text, end: Int {
    if @get(key, end) is some(open) and open.is_reported and position.is_before(key, end) {
      result is some((first_key, first)) and (first.end, first_key) <= (end, key)
    }
  }

  var later = @to_close.iter().greater_than((position.end, position.key))
  (end, key) = (try later.next()).key
  (key, @get(key, end)?.window else panic("a window that's in a queue is open"))
}
