// One caller's windows, and the rules for changing them. Nothing here waits or uses a port.
import sorted
import ./events { Event, Length }
import ./totals { Totals }

// A window holds a key's events from `start` up to, but not including, `end`.
pub data Window { key: Text, start: Int, end: Int, totals: Totals }

pub type Stream { size: Length, windows: sorted.SortedMap<(Int, Text), Window> }

pub fn Stream.new(size: Length) -> Stream { Stream { size, windows: sorted.SortedMap.new() } }

pub fn Stream.add(edit self, event: Event) {
  start = event.time - event.time.floor_mod(@size)
  end = start + @size
  totals = Totals.of(event.value)
  if edit @windows.get((end, event.key)) is some(window) {
    window.totals = window.totals.plus(totals)
  } else {
    _ = @windows.put((end, event.key), Window { key: event.key, start, end, totals })
  }
}

// Removes the window that ends first.
pub fn Stream.close_next(edit self) -> Window? { @windows.pop_first()?.value }
