// Who feeds a named stream, how far each of them has got, and the time that follows from that.
// Nothing here waits or uses a port.
import ./events { Time }

const max_feeders = 1000
pub const max_absence = 10m

// The marker of a feeder that has sent none, and the time of a stream that has none yet.
pub const no_time = Int.min_value()

// A feeder that has been disconnected stays active for a while, so that it can come back.
pub type Presence = connected | away(until: MonotonicTime) | gone

// All that a stream keeps under one feeder's name.
pub data Feeder {
  name: Text,
  marker: Int = no_time,  // the highest so far
  event_count: Int = 0,   // of EVENT lines, accepted or not
  join_count: Int = 0,
  presence: Presence = :gone,
}

fn Feeder.is_active(self) -> Bool { @presence is not :gone }

// One connection's right to act as the feeder at position `at`, until that name joins again.
pub data Seat { at: Size, join_count: Int }

pub type Roster { pub readonly feeders: List<Feeder> = [], pub readonly time: Int = no_time }

pub fn Roster.new() -> Roster { Roster {} }

pub fn Roster.find(self, name: Str) -> Size? { @feeders.find_where(feeder => feeder.name == name) }

pub fn Roster.has_active_feeder(self) -> Bool { @feeders.any(feeder => feeder.is_active()) }

// Whether what's sent from this seat still counts.
pub fn Roster.is_current(self, seat: Seat) -> Bool {
  @feeders.get(seat.at) is some(feeder)
    and feeder.join_count == seat.join_count
    and feeder.presence is :connected
}

// Takes the name's seat from whoever had it. Returns none if the name is new, and there's no room.
pub fn Roster.join(edit self, name: Str, has_room: Bool) -> Seat? {
  at = @find(name) else @feeders.size
  if at == @feeders.size {
    if not has_room or at >= max_feeders { return none }
    @feeders.push(Feeder { name })
  }

  edit feeder = @feeders[at]
  feeder.join_count += 1
  feeder.presence = :connected
  Seat { at, join_count: feeder.join_count }
}

pub fn Roster.count_event(edit self, seat: Seat) {
  require @is_current(seat)

  @feeders[seat.at].event_count += 1
}

pub fn Roster.mark(edit self, seat: Seat, marker: Time) {
  require @is_current(seat)

  edit feeder = @feeders[seat.at]
  feeder.marker = max(feeder.marker, marker)
  @time = time_after(@time, @feeders)
}

// Returns when the feeder is to be retired, or none if the seat no longer counts anyway.
pub fn Roster.disconnect(edit self, seat: Seat, now: MonotonicTime) -> MonotonicTime? {
  if not @is_current(seat) { return none }
  until = now + max_absence
  @feeders[seat.at].presence = :away(until)
  until
}

// The feeder no longer holds time back.
pub fn Roster.retire(edit self, at: Size) {
  require at < @feeders.size

  @feeders[at].presence = :gone
  @time = time_after(@time, @feeders)
}

fn time_after(time: Int, feeders: [Feeder]) -> Int {
  var lowest: Int? = none
  for feeder in feeders {
    if feeder.is_active() { lowest = min(feeder.marker, lowest else feeder.marker) }
  }

  max(time, lowest else time)
}
