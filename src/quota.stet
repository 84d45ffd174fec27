// How many windows a stream may open, and whether there's a place for another caller. A refusal is
// better than running out of memory, which would end some stream and lose all of its windows.
//
// The runtime starts to stop connections at 75% of its limit. Large streams are refused first, at
// 55%, so that one of them can't take the room that the small ones need. Those are refused at 65%,
// and new callers at 68%. The rest is for callers that are being turned away.
import runtime

const max_open_windows = 1_000_000  // for each stream
const max_small_stream = 1000       // in open windows
const max_window_size = 1024        // in bytes. With the longest key, a window takes about 750.

// In bytes, for a feeder's name and a stream that it starts.
const max_feeder_size = 4 << 10

// In bytes. A caller that's behind with its reading takes up to about 24 KB more than an idle one.
const max_backlog_size = 28 << 10

// In bytes, for a caller that's behind, and its first few windows. The listener divides half of the
// memory limit by this, and takes no more callers than that.
pub const memory_per_caller = 64 << 10

// All cores share this count.
pub locked port Callers = Headcount { join, leave, count }

pub data Headcount { present: Set<Int> = Set(), last_id: Int = 0 }

pub fn Headcount.join(edit self) -> Place {
  @last_id += 1
  @present.add(@last_id)
  Place { id: @last_id }
}

// This goes by id, since a cleanup that's interrupted runs again.
pub fn Headcount.leave(edit self, id: Int) { @present.swap_remove(id) }

pub fn Headcount.count(self) -> Size { @present.size }

// A caller's place on the server. It's counted for as long as its connection holds one of these,
// however that ends.
pub unique type Place { id: Int } cleanup Callers.leave(id)

// The process's memory, in bytes, and how many callers it has.
pub data Load { used: Size, limit: Size, callers: Size }

// Returns none if the process has no limit. `config.has_memory_for_growth` won't do here, since it
// leaves out what connections own.
fn current_load() -> Load? {
  Load {
    used: try runtime.read(:memory),
    limit: try runtime.read(:memory_limit),
    callers: Callers.count(),
  }
}

// The memory that's in use, and what callers could add to it with nothing that can be refused. Each
// may fall behind with its reading. Each may also be waiting to read a correction of all its
// windows, which takes under a tenth of the memory that those do.
fn Load.committed(self) -> Int { @used + @used / 10 + @callers * max_backlog_size }

// How many bytes can still be committed within this share of the limit.
fn Load.left_within(self, percent: u8) -> Int { @limit * percent / 100 - @committed() }

// One event can open megabytes of windows, so what counts is the memory that would be committed
// after it.
fn room_at(open_count: Size, load: Load) -> Size {
  claim every count: Int {
    total = open_count + count
    percent = if total <= 1000 { 65 } else { 55 }
    needed = load.used + load.used / 10 + load.callers * 28 * 1024 + count * 1024
    if count >= 1 {
      (count <= result) == (total <= 1_000_000 and needed * 100 <= load.limit * percent)
    }
  }

  as_large = min(max_open_windows - open_count, load.left_within(55) / max_window_size)
  as_small = min(max_small_stream - open_count, load.left_within(65) / max_window_size)
  max(max(as_large, as_small), 0)
}

fn load_of(used: Size, callers: Size) -> Load { Load { used, limit: 1_100_000_000, callers } }

test room_at {
  999_999, load_of(540_000_000, 0) => 1
  999_999, load_of(550_000_000, 0) => 0
  400, load_of(640_000_000, 0)     => 600
  0, load_of(650_000_000, 0)       => 0
  30_000, load_of(549_000_000, 0)  => 1074
  30_000, load_of(549_000_000, 10) => 794
  0, load_of(649_990_000, 0)       => 10
  0, load_of(649_990_000, 1)       => 0
  0, load_of(2_000_000_000, 0)     => 0
}

// A reading of the load, for code that holds a lock and can't take one itself.
pub data Budget { load: Load? }

pub fn current_budget() -> Budget { Budget { load: current_load() } }

pub fn Budget.room_for_windows(self, open_count: Size) -> Size {
  claim result == 0 or open_count + result <= 1_000_000

  load = @load else return max(max_open_windows - open_count, 0)
  room_at(open_count, load)
}

pub fn Budget.has_room_for_feeder(self) -> Bool {
  load = @load else return true
  load.left_within(65) >= max_feeder_size
}

expect Budget { load: load_of(649_990_000, 0) }.has_room_for_feeder()
expect not Budget { load: load_of(649_999_000, 0) }.has_room_for_feeder()

// How many bytes a watcher may fall behind before its stream waits for it. This shrinks as memory
// fills, so that watchers never take all the room that's left for windows.
pub fn Budget.max_watcher_lag(self) -> Int {
  load = @load else return 32 << 20
  max(load.left_within(55), 0) / 32
}

expect Budget { load: load_of(230_000_000, 0) }.max_watcher_lag() == 11_000_000
expect Budget { load: load_of(600_000_000, 0) }.max_watcher_lag() == 0

// Whether callers have at most a quarter of the listener's places.
pub fn Budget.has_spare_places(self) -> Bool {
  load = @load else return true
  places = load.limit / 2 / memory_per_caller
  load.callers <= places / 4
}

expect Budget { load: load_of(0, 2098) }.has_spare_places()
expect not Budget { load: load_of(0, 2099) }.has_spare_places()

// Whether the last caller to join may stay.
fn has_place_at(load: Load) -> Bool {
  claim result == ((load.used + load.used / 10 + load.callers * 28 * 1024) * 100 <= load.limit * 68)

  load.left_within(68) >= 0
}

test has_place_at {
  load_of(679_000_000, 38) => true
  load_of(679_000_000, 39) => false
}

// Returns none if there's too little memory for another caller.
pub fn take_place() -> Place? {
  place = Callers.join()  // This comes first, so that callers who arrive together count each other.
  if current_load() is some(load) and not has_place_at(load) { return none }
  place
}
