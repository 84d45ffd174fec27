// How long we wait for a watcher to take its lines. Nothing here waits or uses a port.

// A watcher that's behind can hold up its stream, so it only has this long. Time that it has used
// is given back as it reads, so a trickle isn't enough to stay.
const max_allowance = 4s
const allowance_per_byte = 10us

// How often to look for room while the network's buffers for a watcher are full.
pub const room_poll = 100ms

pub type Patience { allowance: Duration = max_allowance }

pub fn Patience.new() -> Patience { Patience {} }

pub fn Patience.has_run_out(self) -> Bool { @allowance <= 0s }

pub fn Patience.note_taken(edit self, size: Size) {
  @allowance = min(@allowance + allowance_per_byte * size, max_allowance)
}

// The buffers were full, and we looked again after `waited`. If there was room by then, any time
// beyond one poll may have been the server's own, since it would have seen the room had it looked.
pub fn Patience.note_wait(edit self, waited: Duration, found_room: Bool) {
  // However late the server looks, a watcher that has made room loses a tenth of a second at most.
  claim if found_room { @allowance >= old @allowance - 100ms }

  @allowance -= if found_room { min(waited, room_poll) } else { waited }
}
