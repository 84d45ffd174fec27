// The terms in which a stream's claims are written. None of this runs.
part of stream

// What the caller should be showing for the key's window that ends at `end`.
spec fn shown(windows: OpenWindows, key: Text, end: Int) -> Window? {
  if windows.get(key, end) is some(open) and not open.is_reported { return none }
  windows.ledger.get((key, end))
}

// What a caller that was showing `before` for that window shows after it applies `notices`.
spec fn applied(notices: [Notice], key: Text, end: Int, before: Window?) -> Window? {
  last = notices.last() else return before
  if last.key != key or last.window.end != end {
    return applied(notices[..notices.size - 1], key, end, before)
  }

  if last.kind is :withdrawal { none } else { last.window }
}

// Whether applying `notices` in order brings a caller up to date.
spec fn tells_change(notices: [Notice], was: OpenWindows, now: OpenWindows) -> Bool {
  every key: Text, end: Int {
    applied(notices, key, end, shown(was, key, end)) == shown(now, key, end)
  }
}

// Whether a notice makes sense to a caller that's up to date with `was`, and leaves its final
// windows alone.
spec fn follows(notice: Notice, was: OpenWindows) -> Bool {
  before = shown(was, notice.key, notice.window.end)
  not is_final(was, notice.key, notice.window.end) and match notice.kind {
    :result => before is none
    :correction => before is some(window) and window.start == notice.window.start
    :withdrawal | :final => before == notice.window
  }
}

spec fn is_final(windows: OpenWindows, key: Text, end: Int) -> Bool {
  windows.ledger.get((key, end)) is not none and windows.get(key, end) is none
}

// Whether the same windows are final, with the same edges and totals.
spec fn has_same_finals(was: OpenWindows, now: OpenWindows) -> Bool {
  every key: Text, end: Int {
    is_final(now, key, end) == is_final(was, key, end)
      and if is_final(was, key, end) { now.ledger.get((key, end)) == was.ledger.get((key, end)) }
  }
}

// Whether no window has been reported or closed before its time.
spec fn is_never_early(windows: OpenWindows, marker: Int) -> Bool {
  every key: Text, end: Int {
    (if shown(windows, key, end) is not none { end <= marker })
      and (if is_final(windows, key, end) { end + windows.grace <= marker })
  }
}

// Whether each window is one of the grid's, or else is at least a gap long and overlaps no other
// window of its key.
spec fn is_laid_out(ledger: Ledger, shape: Shape) -> Bool {
  every key: Text, end: Int {
    if ledger.get((key, end)) is some(window) {
      window.end == end and match shape {
        :grid(grid) => window.start % grid.step == 0 and window.start + grid.size == end
        :gap(gap) => window.start + gap <= end and every earlier: Int {
          if earlier < end and ledger.get((key, earlier)) is not none { earlier <= window.start }
        }
      }
    }
  }
}
