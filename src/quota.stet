// How many windows a stream may open. Refusing an event is better than running out of memory, which
// would end the connection and lose all of its windows.
import runtime

const max_open_windows = 1_000_000  // for each stream
const max_small_stream = 1000       // in open windows
const max_window_size = 1024        // in bytes. With the longest key, a window takes about 750.

// The runtime starts to stop connections at 75% of its limit. Large streams are refused first, so
// that one of them can't take the room that the small ones need. One event can open megabytes of
// windows, so what counts is the memory that would be in use after it.
fn room_at(open_count: Size, used: Size, limit: Size) -> Size {
  claim every count: Int {
    total = open_count + count
    percent = if total <= 1000 { 65 } else { 55 }
    if count >= 1 {
      (count <= result) == (total <= 1_000_000 and (used + count * 1024) * 100 <= limit * percent)
    }
  }

  as_large = min(max_open_windows - open_count, windows_within(55, used, limit))
  as_small = min(max_small_stream - open_count, windows_within(65, used, limit))
  max(max(as_large, as_small), 0)
}

// How many more windows fit in this share of the limit.
fn windows_within(percent: u8, used: Size, limit: Size) -> Int {
  (limit * percent / 100 - used) / max_window_size
}

test room_at {
  999_999, 540_000_000, 1_000_000_000 => 1
  999_999, 550_000_000, 1_000_000_000 => 0
  400, 640_000_000, 1_000_000_000     => 600
  0, 650_000_000, 1_000_000_000       => 0
  30_000, 549_000_000, 1_000_000_000  => 976
  0, 649_990_000, 1_000_000_000       => 9
  0, 2_000_000_000, 1_000_000_000     => 0
}

// `config.has_memory_for_growth` won't do here, since it leaves out what connections own.
pub fn room_for_windows(open_count: Size) -> Size {
  claim result == 0 or open_count + result <= 1_000_000

  if runtime.read(:memory) is some(used) and runtime.read(:memory_limit) is some(limit) {
    room_at(open_count, used, limit)
  } else {
    max(max_open_windows - open_count, 0)  // The process has no limit.
  }
}
