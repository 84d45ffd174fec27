// One caller's windows, and the rules for changing them. Nothing here waits or uses a port.
//
// After each `add` or `advance`, call `next_notice` until it returns none.
import ./events { Edge, Event, Grace }
import ./grid { Grid }
import ./open_windows { OpenWindow, OpenWindows, Window }
import ./totals { Totals }

pub type NoticeKind = result | correction | final

// What the caller is told about one window.
pub data Notice { kind: NoticeKind, key: Text, window: Window }

pub type Outcome = accepted(List<Notice>) | late

pub type Stream {
  grid: Grid,
  pub readonly marker: Int = Int.min_value(),  // how far time has advanced
  windows: OpenWindows,
}

pub fn Stream.new(grid: Grid, grace: Grace) -> Stream {
  Stream { grid, windows: OpenWindows.new(grace) }
}

// Counts an event, and returns the corrections to what the caller has already been told.
pub fn Stream.add(edit self, event: Event) -> Outcome {
  starts = @grid.starts_holding(event.time)
  if starts.any(start => @is_past_grace(start + @grid.size)) { return :late }

  var notices = List<Notice>()
  for start in starts {
    end = start + @grid.size
    fresh = Window { start, end, totals: Totals.of(event.value) }
    var open = OpenWindow { window: fresh, is_reported: false }
    if @windows.get(event.key, end) is some(existing) {
      open.window.totals = existing.window.totals.plus(fresh.totals)
      open.is_reported = existing.is_reported
    }

    @windows.put(event.key, open)
    if open.is_reported {
      notices.push(Notice { kind: :correction, key: event.key, window: open.window })
    }
  }

  :accepted(notices)
}

fn Stream.is_past_grace(self, end: Edge) -> Bool { end + @windows.grace <= @marker }

// Time never goes back, so an earlier marker changes nothing.
pub fn Stream.advance(edit self, marker: Int) { @marker = max(@marker, marker) }

// Reports a window that has finished, or closes one whose grace period is over.
pub fn Stream.next_notice(edit self) -> Notice? {
  (key, open) = try @windows.first_due(@marker)
  if open.is_reported {
    @windows.remove(key, open.window.end)
    Notice { kind: :final, key, window: open.window }
  } else {
    @windows.put(key, OpenWindow { ..open, is_reported: true })
    Notice { kind: :result, key, window: open.window }
  }
}
