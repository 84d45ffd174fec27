// The loop invariants and lemmas behind a stream's claims.
part of stream

proof fn tally_of_nothing(events: [Event], key: Text, start: Int, end: Int) {
  require every event in events { not is_within(event, key, start, end) }
  claim tally(events, key, start, end) is none
}

proof fn tally_splits(events: [Event], key: Text, start: Int, middle: Int, end: Int) {
  require start <= middle <= end
  claim tally(events, key, start, end)
    == combined(tally(events, key, start, middle), tally(events, key, middle, end))

  if events.size > 0 {
    tally_splits(events[..events.size - 1], key, start, middle, end)
  }
}

// Whether `now` is `was` with `event` counted in each window that holds it, and no edge moved.
spec fn has_gained(was: Ledger, now: Ledger, event: Event) -> Bool {
  every key: Text, end: Int {
    if now.get((key, end)) is some(window) and is_within(event, key, window.start, end) {
      tally_of(window) == combined(tally_of(was.get((key, end))), single(event))
        and if was.get((key, end)) is some(earlier) { earlier.start == window.start }
    } else {
      now.get((key, end)) == was.get((key, end))
    }
  }
}

proof fn grid_stays_exact(was: Ledger, now: Ledger, grid: Grid, events: [Event], event: Event) {
  require is_exact(was, events), is_complete(was, :grid(grid), events)
  require is_laid_out(now, :grid(grid)), has_gained(was, now, event)
  require is_complete(now, :grid(grid), [event])
  claim is_exact(now, events + [event])
  claim is_complete(now, :grid(grid), events + [event])

  prove every key: Text, end: Int {
    if now.get((key, end)) is some(window) and was.get((key, end)) is none {
      tally(events, key, window.start, end) is none
    }
  } by {
    tally_of_nothing(events, key, end - grid.size, end)
  }
}

proof fn gap_stays_exact(
  was: Ledger,
  now: Ledger,
  gap: Length,
  events: [Event],
  event: Event,
  end: Int,
) {
  require is_exact(was, events), is_complete(was, :gap(gap), events)
  require has_gained(was, now, event), is_laid_out(was, :gap(gap)), is_laid_out(now, :gap(gap))
  require covers(was.get((event.key, end)), event, gap)
  require every key: Text, other: Int {
    (now.get((key, other)) is none) == (was.get((key, other)) is none)
  }

  claim is_exact(now, events + [event])
  claim is_complete(now, :gap(gap), events + [event])
}

// A stretch of time that no window overlaps has no events.
proof fn nothing_between(
  ledger: Ledger,
  gap: Length,
  events: [Event],
  key: Text,
  start: Int,
  end: Int,
) {
  require is_complete(ledger, :gap(gap), events), is_laid_out(ledger, :gap(gap))
  require start >= end or every later: Int {
    if later > start and ledger.get((key, later)) is some(window) { end <= window.start }
  }

  claim tally(events, key, start, end) is none
}

// Whether `now` is `was` with `joined` in place of the key's windows that lie inside it.
spec fn has_joined(was: Ledger, now: Ledger, key: Text, joined: Window) -> Bool {
  now.get((key, joined.end)) == joined and every other: Text, end: Int {
    if other == key and joined.start < end <= joined.end {
      (end == joined.end or now.get((other, end)) is none)
        and if was.get((other, end)) is some(window) { joined.start <= window.start }
    } else {
      now.get((other, end)) == was.get((other, end))
    }
  }
}

proof fn join_stays_exact(
  was: Ledger,
  now: Ledger,
  gap: Length,
  events: [Event],
  event: Event,
  joined: Window,
) {
  require is_exact(was, events), is_complete(was, :gap(gap), events)
  require is_laid_out(was, :gap(gap)), is_laid_out(now, :gap(gap))
  require has_joined(was, now, event.key, joined), covers(joined, event, gap)
  require tally_of(joined)
    == combined(tally(events, event.key, joined.start, joined.end), single(event))
  claim is_exact(now, events + [event])
  claim is_complete(now, :gap(gap), events + [event])
}

proof fn stays_unbroken(events: [Event], event: Event, gap: Length) {
  claim is_unbroken(events + [event], event.key, event.time, event.time + gap, gap)
  claim every key: Text, start: Int, end: Int {
    if is_unbroken(events, key, start, end, gap) {
      is_unbroken(events + [event], key, start, end, gap)
    }
  }
}

proof fn applied_in_turn(first: [Notice], then: [Notice]) {
  claim every key: Text, end: Int {
    applied(first + then, key, end, none) == applied(then, key, end, applied(first, key, end, none))
  }

  if then.size > 0 { applied_in_turn(first, then[..then.size - 1]) }
}

// The loops keep `notices` beside `changes`, since a correction's notice depends on the windows.
spec fn are_notices_for(notices: [Notice], changes: [Change], key: Text, now: OpenWindows) -> Bool {
  notices.size == changes.size
    and every i in 0..changes.size { notices[i] == notice_for(changes[i], key, now) }
}

// ## The loop in `add_to_grid`

// Whether `now` is `was` with `event` counted in the windows that start at `starts`.
spec fn has_counted(was: Ledger, now: Ledger, event: Event, starts: [Edge], size: Int) -> Bool {
  every key: Text, end: Int {
    if key == event.key and starts.any(start => start + size == end) {
      tally_of(now.get((key, end))) == combined(tally_of(was.get((key, end))), single(event))
    } else {
      now.get((key, end)) == was.get((key, end))
    }
  }
}

// Whether all that has changed for the caller is the corrections in `notices`.
spec fn has_corrected(notices: [Notice], was: OpenWindows, now: OpenWindows) -> Bool {
  now.grace == was.grace
    and now.closed_until == was.closed_until
    and has_same_finals(was, now)
    and tells_change(notices, was, now)
    and (every notice in notices { notice.kind is :correction and follows(notice, was) })
    and every key: Text, end: Int {
      (shown(now, key, end) is none) == (shown(was, key, end) is none)
    }
}

// Whether `notices` are earliest first and called for, and about windows that start at `starts`.
spec fn is_about(
  notices: [Notice],
  starts: [Edge],
  size: Int,
  event: Event,
  now: OpenWindows,
) -> Bool {
  is_earliest_first(notices) and every notice in notices {
    is_called_for(notice, event, now)
      and starts.size > 0
      and notice.window.end <= starts[starts.size - 1] + size
  }
}

// ## The loop in `join_neighbors`

// Whether `notices` are earliest first, and about windows that the event's gap overlaps, which end
// by `reached`.
spec fn is_about_neighbors(notices: [Notice], event: Event, reached: Int) -> Bool {
  is_earliest_first(notices) and every notice in notices {
    notice.key == event.key and event.time < notice.window.end <= reached
  }
}

// Whether all that has changed for the caller is the withdrawals in `notices`.
spec fn has_withdrawn(notices: [Notice], was: OpenWindows, now: OpenWindows) -> Bool {
  now.grace == was.grace
    and now.closed_until == was.closed_until
    and has_same_finals(was, now)
    and tells_change(notices, was, now)
    and (every notice in notices { notice.kind is :withdrawal and follows(notice, was) })
    and every key: Text, end: Int {
      if shown(was, key, end) is none { shown(now, key, end) is none }
    }
}

// Whether `now` is `was` without the key's windows that end after `time` and by `reached`.
spec fn has_removed(
  was: OpenWindows,
  now: OpenWindows,
  key: Text,
  time: Int,
  reached: Int,
) -> Bool {
  every other: Text, end: Int {
    if other == key and time < end <= reached {
      now.get(other, end) is none and now.ledger.get((other, end)) is none
    } else {
      now.get(other, end) == was.get(other, end)
        and now.ledger.get((other, end)) == was.ledger.get((other, end))
    }
  }
}

// Whether `joined` is made of `event` and its key's windows that end after it and by `reached`.
spec fn is_joined_until(
  joined: Window,
  reached: Int,
  was: Ledger,
  gap: Int,
  events: [Event],
  event: Event,
) -> Bool {
  joined.start <= event.time <= reached
    and joined.end == max(event.time + gap, reached)
    and (if reached == event.time {
      joined.start == event.time
    } else {
      was.get((event.key, reached)) is not none
    })
    and tally_of(joined) == combined(tally(events, event.key, joined.start, reached), single(event))
    and is_unbroken(events + [event], event.key, joined.start, joined.end, gap)
    and every end: Int {
      if end <= reached and was.get((event.key, end)) is some(window) {
        if end <= event.time { end <= joined.start } else { joined.start <= window.start }
      }
    }
}

// There are no events between `reached` and the next window, so joining that one misses none.
proof fn join_reaches(
  joined: Window,
  reached: Int,
  next: Window,
  was: Ledger,
  gap: Length,
  events: [Event],
  event: Event,
) {
  require is_right(was, :gap(gap), events),
    is_joined_until(joined, reached, was, gap, events, event)
  require was.get((event.key, next.end)) == next, reached < next.end, next.start < event.time + gap
  require every end: Int {
    if reached < end < next.end { was.get((event.key, end)) is none }
  }

  claim tally(events, event.key, min(joined.start, next.start), next.end)
    == combined(tally(events, event.key, joined.start, reached), tally_of(next))
  claim is_unbroken(
    events + [event],
    event.key,
    min(joined.start, next.start),
    max(joined.end, next.end),
    gap,
  )

  nothing_between(was, gap, events, event.key, reached, next.start)
  if reached <= next.start {
    tally_splits(events, event.key, joined.start, reached, next.start)
    tally_splits(events, event.key, joined.start, next.start, next.end)
  } else {
    tally_of_nothing(events, event.key, joined.start, reached)
  }
}
