// A stream that several callers feed. Nothing here waits or uses a port.
//
// One marker can close a million windows, so that's done in short steps. Whoever is connected calls
// `work` for as long as `has_work`, and events and markers wait until it's done.
import ./events { Event, Grace, Time }
import ./narrator { Milestone, Narrator }
import ./protocol { Refusal }
import ./quota { Budget }
import ./roster { Roster, Seat }
import ./stream { Shape, Stream }

const max_lines_in_step = 200

// A feeder's line. A bad event is one that was refused as it was read, which still has to be
// counted.
pub type Request = event(Event) | bad_event | mark(Time) | end

// After `not_yet` or `replaced`, the request has had no effect.
pub type Answer = done | late | full | marked(Int) | not_yet | replaced

pub type NamedStream { pub readonly name: Text, pub readonly roster: Roster, narrator: Narrator }

pub fn NamedStream.new(name: Str, shape: Shape, grace: Grace) -> NamedStream {
  NamedStream { name, roster: Roster.new(), narrator: Narrator.new(Stream.new(shape, grace)) }
}

pub fn NamedStream.join(edit self, feeder: Str, shape: Shape, grace: Grace, budget: Budget) -> Seat
    fails Refusal {
  if not @narrator.stream.has_windows(shape, grace) { fail Refusal.other_windows }
  @roster.join(feeder, budget.has_room_for_feeder()) else fail Refusal.full
}

// An event is counted in the same call that adds it, so that a feeder can resume from the count.
pub fn NamedStream.handle(edit self, seat: Seat, request: Request, budget: Budget) -> Answer {
  if not @roster.is_current(seat) { return :replaced }
  if request is :event(_) | :mark(_) and @has_work() { return :not_yet }

  match request {
    :event(event) => {
      @roster.count_event(seat)
      match @narrator.add(event, budget.room_for_windows(@narrator.stream.open_count())) {
        :accepted => :done
        :late => :late
        :full => :full
      }
    }
    :bad_event => {
      @roster.count_event(seat)
      :done
    }
    :mark(marker) => {
      time = @roster.time
      @roster.mark(seat, marker)
      if @roster.time > time { @narrator.announce(:time(@roster.time)) }
      :marked(@roster.feeders[seat.at].marker)
    }
    :end => {
      @retire(seat.at, if_last: :end)
      :done
    }
  }
}

pub fn NamedStream.disconnect(edit self, seat: Seat, now: MonotonicTime) -> MonotonicTime? {
  @roster.disconnect(seat, now)
}

// The feeder has been away for too long.
pub fn NamedStream.give_up_on(edit self, at: Size) { @retire(at, if_last: :abandoned) }

fn NamedStream.retire(edit self, at: Size, if_last: Milestone) {
  time = @roster.time
  @roster.retire(at)
  if @roster.time > time { @narrator.announce(:time(@roster.time)) }
  if @has_ended() { @narrator.announce(if_last) }
}

pub fn NamedStream.has_ended(self) -> Bool { not @roster.has_active_feeder() }

pub fn NamedStream.has_work(self) -> Bool { @narrator.has_more_to_tell() }

pub fn NamedStream.work(edit self) {
  @narrator.begin_story()
  for _ in 0..max_lines_in_step {
    if @narrator.next_line() is none { return }
  }
}
