// How long we wait for a watcher to take its lines. Nothing here waits or uses a port.
import ./pacing { max_stall }

// A watcher that's behind can hold up its stream, so it only has this long while anyone is waiting.
// Time that it has used is given back as it reads, so a trickle isn't enough to stay.
const max_allowance = 4s
const allowance_per_byte = 10us

// How often to look for room while the network's buffers for a watcher are full.
pub const room_poll = 100ms

// Whether any of a stream's feeders or watchers is being kept waiting, and by which watchers.
pub type Holdup = nobody_waits | by_others | by_this_watcher

pub type Patience {
  allowance: Duration = max_allowance,
  stalled: Duration = 0s,  // since the watcher last took anything
}

pub fn Patience.new() -> Patience { Patience {} }

pub fn Patience.has_run_out(self, holdup: Holdup) -> Bool {
  // A watcher that keeps nobody waiting has its minute.
  claim if result and holdup is not :by_this_watcher { @stalled >= 60s }

  @stalled >= max_stall or (@allowance <= 0s and holdup is :by_this_watcher)
}

pub fn Patience.note_taken(edit self, size: Size) {
  @allowance = min(@allowance + allowance_per_byte * size, max_allowance)
  if size > 0 { @stalled = 0s }
}

// The buffers were full, and we looked again after `waited`. If there was room by then, any time
// beyond one poll may have been the server's own, since it would have seen the room had it looked.
pub fn Patience.note_wait(edit self, waited: Duration, found_room: Bool, holdup: Holdup) {
  // However late the server looks, a watcher that has made room loses a tenth of a second at most.
  claim if found_room {
    @allowance >= old @allowance - 100ms and @stalled == old @stalled
  }

  claim if holdup is :nobody_waits { @allowance == old @allowance }

  if not found_room { @stalled += waited }

  // A holdup by others counts too, or watchers that stopped together would each take a turn.
  if holdup is not :nobody_waits and @allowance > 0s {
    @allowance -= if found_room { min(waited, room_poll) } else { waited }
  }
}
