// Who feeds a named stream, how far each of them has got, and the time that follows from that.
// Nothing here waits or uses a port.
import ./events { Grace, Time, no_time }

const max_feeders = 1000
pub const max_absence = 10m

// A feeder that has been disconnected stays active for a while, so that it can come back.
pub type Presence = connected | away(until: MonotonicTime) | gone

// All that a stream keeps under one feeder's name.
pub data Feeder {
  name: Text,
  grace: Grace,           // that it last joined with
  marker: Int = no_time,  // the highest so far
  event_count: Int = 0,   // of EVENT lines, accepted or not
  join_count: Int = 0,
  presence: Presence = :gone,
}

fn Feeder.is_active(self) -> Bool { @presence is not :gone }

// One connection's right to act as the feeder at position `at`, until that name joins again.
pub data Seat { at: Size, join_count: Int }

// A new seat, with how many events its name has sent, and that name's presence until now.
pub data Joining { seat: Seat, event_count: Int, was: Presence }

pub type Roster { pub readonly feeders: List<Feeder> = [], pub readonly time: Int = no_time }
  // **Time never advances past an active feeder's marker,** and never goes back.
  claim every method {
    @time >= old @time and every feeder in @feeders {
      if @time > old @time and feeder.is_active() { @time <= feeder.marker }
    }
  }

  // Nor does it pass the highest marker, even once no feeder is active.
  claim @time == no_time or @feeders.any(feeder => @time <= feeder.marker)

  // A name has one count and one marker, which it never loses.
  claim every i in 0..@feeders.size {
    every j in 0..i { @feeders[j].name != @feeders[i].name }
  }
  claim every method {
    @feeders.size >= old @feeders.size and every at, was in old @feeders {
      @feeders[at].name == was.name
        and @feeders[at].marker >= was.marker
        and @feeders[at].event_count >= was.event_count
    }
  }

  // A name keeps its grace until it joins again.
  claim every method {
    every at, was in old @feeders {
      @feeders[at].grace == was.grace or @feeders[at].join_count > was.join_count
    }
  }

  // A seat that has been lost never counts again.
  claim every method {
    every seat: Seat {
      if (old self).has_lost(seat) { @has_lost(seat) }
    }
  }

pub spec fn Roster.has_lost(self, seat: Seat) -> Bool {
  @feeders.get(seat.at) is some(feeder)
    and seat.join_count <= feeder.join_count
    and not @is_current(seat)
}

// Whether the feeder at `at` is now `feeder`, and the others are as they were.
spec fn Roster.has_changed_one(self, was: Roster, at: Int, feeder: Feeder) -> Bool {
  @feeders.size == was.feeders.size and every i in 0..@feeders.size {
    @feeders[i] == if i == at { feeder } else { was.feeders[i] }
  }
}

// Whether time has gone as far as the active feeders let it.
spec fn is_held_by_a_feeder(time: Int, feeders: [Feeder]) -> Bool {
  if feeders.any(feeder => feeder.is_active()) {
    feeders.any(feeder => feeder.is_active() and feeder.marker <= time)
  }
}

pub fn Roster.new() -> Roster { Roster {} }

fn Roster.find(self, name: Str) -> Size? { @feeders.find_where(feeder => feeder.name == name) }

pub fn Roster.last_joined_with(self, name: Str, grace: Grace) -> Bool {
  @feeders.any(feeder => feeder.name == name and feeder.grace == grace)
}

pub fn Roster.has_active_feeder(self) -> Bool { @feeders.any(feeder => feeder.is_active()) }

// Whether what's sent from this seat still counts.
pub fn Roster.is_current(self, seat: Seat) -> Bool {
  @feeders.get(seat.at) is some(feeder)
    and feeder.join_count == seat.join_count
    and feeder.presence is :connected
}

// Takes the name's seat from whoever had it. Returns none if the name is new, and there's no room.
pub fn Roster.join(edit self, name: Str, grace: Grace, has_room: Bool) -> Joining? {
  claim (result is none)
    == (not (old @feeders).any(feeder => feeder.name == name)
      and (not has_room or old @feeders.size >= 1000))
  claim if result is some(Joining { seat, event_count, .. }) {
    @is_current(seat)
      and @feeders[seat.at].name == name
      and @feeders[seat.at].grace == grace
      and @feeders[seat.at].event_count == event_count
  } else {
    identical(self, old self)
  }

  claim every at, was in old @feeders {
    if was.name != name { @feeders[at] == was }
  }

  claim every earlier: Seat {
    if result is some(joining)
        and earlier.at == joining.seat.at
        and (old self).is_current(earlier) {
      @has_lost(earlier)
    }
  }

  claim @time == old @time and every at, feeder in @feeders {
    feeder.event_count == if at < old @feeders.size { (old @feeders)[at].event_count } else { 0 }
  }

  at = @find(name) else @feeders.size
  if at == @feeders.size {
    if not has_room or at >= max_feeders { return none }
    @feeders.push(Feeder { name, grace })
  }

  edit feeder = @feeders[at]
  feeder.grace = grace
  feeder.join_count += 1
  was = replace(edit feeder.presence, :connected)
  Joining { seat: Seat { at, join_count: feeder.join_count }, event_count: feeder.event_count, was }
}

pub spec fn Roster.has_counted(self, was: Roster, at: Int) -> Bool {
  @feeders.size == was.feeders.size and every i in 0..@feeders.size {
    @feeders[i].event_count == was.feeders[i].event_count + if i == at { 1 } else { 0 }
  }
}

pub fn Roster.count_event(edit self, seat: Seat) {
  require @is_current(seat)
  claim @time == old @time and @has_counted(old self, seat.at)

  @feeders[seat.at].event_count += 1
}

pub fn Roster.mark(edit self, seat: Seat, marker: Time) {
  require @is_current(seat)
  spec was = (old @feeders)[seat.at]
  claim @has_changed_one(old self, seat.at, Feeder { ..was, marker: max(was.marker, marker) })
  claim is_held_by_a_feeder(@time, @feeders)

  edit feeder = @feeders[seat.at]
  feeder.marker = max(feeder.marker, marker)
  @time = time_after(@time, @feeders)
}

// Returns when the feeder is to be retired, or none if the seat no longer counts anyway.
pub fn Roster.disconnect(edit self, seat: Seat, now: MonotonicTime) -> MonotonicTime? {
  if not @is_current(seat) { return none }
  until = now + max_absence
  @feeders[seat.at].presence = :away(until)
  until
}

// The feeder no longer holds time back.
pub fn Roster.retire(edit self, at: Size) {
  require at < @feeders.size
  claim @has_changed_one(old self, at, Feeder { ..(old @feeders)[at], presence: :gone })
  claim is_held_by_a_feeder(@time, @feeders)
  claim if not @has_active_feeder() { @time == old @time }

  @feeders[at].presence = :gone
  @time = time_after(@time, @feeders)
}

// With no feeder left to wait for, time goes as far as any of them said that it had.
pub fn Roster.advance_to_highest_marker(edit self) {
  require not @has_active_feeder()
  claim @feeders == old @feeders and @feeders.all(feeder => feeder.marker <= @time)

  @time = @feeders.map(feeder => feeder.marker).max() else no_time
}

fn time_after(time: Int, feeders: [Feeder]) -> Int {
  var lowest: Int? = none
  for at, feeder in feeders {
    invariant match lowest {
      some(marker) => feeders[..at].any(done => done.is_active() and done.marker == marker)
        and feeders[..at].all(done => not done.is_active() or marker <= done.marker)
      none => not feeders[..at].any(done => done.is_active())
    }

    if feeder.is_active() { lowest = min(feeder.marker, lowest else feeder.marker) }
  }

  max(time, lowest else time)
}
