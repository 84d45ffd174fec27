// How many windows a stream may open. Refusing an event is better than running out of memory, which
// would end the connection and lose all of its windows.
import runtime

const max_open_windows = 1_000_000  // for each stream
const max_small_stream = 1000       // in open windows

// The runtime starts to stop connections at 75% of its limit. Large streams are refused first, so
// that one of them can't take the room that the small ones need.
fn room_at(open_count: Size, memory_percent: Int) -> Size {
  ceiling = match memory_percent {
    0..=54 => max_open_windows
    55..=64 => max_small_stream
    else => 0
  }

  max(ceiling - open_count, 0)
}

expect room_at(999_999, 54) == 1
expect room_at(999_999, 55) == 0
expect room_at(400, 64) == 600
expect room_at(0, 65) == 0

// `config.has_memory_for_growth` won't do here, since it leaves out what connections own.
pub fn room_for_windows(open_count: Size) -> Size {
  if runtime.read(:memory) is some(used) and runtime.read(:memory_limit) is some(limit) {
    room_at(open_count, used * 100 / limit)
  } else {
    room_at(open_count, 0)  // The process has no limit.
  }
}
