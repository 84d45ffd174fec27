// A stream that several callers feed and watch. What its feeders do goes to the roster and the
// narrator, and the narrator and the greeter take turns to give the audience its lines. Nothing
// here waits or uses a port.
//
// One marker can close a million windows, so that's done in short steps. Whoever is connected calls
// `work` for as long as `can_work`, and events, markers and changes of grace wait until it's done.
// The work stops while a watcher is too far behind.
import ./audience { Audience }
import ./events { Event, Grace, Time }
import ./greeter { Greeter }
import ./narrator { Milestone, Narrator }
import ./protocol { Refusal }
import ./quota { Budget }
import ./roster { Joining, Roster, Seat }
import ./stream { Shape, Stream }

// A feeder's line. A bad event is one that was refused as it was read, which still has to be
// counted.
pub type Request = event(Event) | bad_event | mark(Time) | grace(Grace) | end

// What the stream did with a request. A bad event is just `counted`, and `marked` has the highest
// marker under the feeder's name.
pub type Answer = accepted | late | full | counted | marked(Int) | grace_set(Grace) | ended

// After `not_yet` or `replaced`, the request has had no effect.
pub type Attempt = handled(Answer) | not_yet | replaced

pub type NamedStream {
  pub readonly name: Text,
  pub readonly roster: Roster = Roster.new(),
  pub readonly audience: Audience = Audience.new(),
  narrator: Narrator,
  greeter: Greeter = Greeter.new(),
  first_grace: Grace,
  grace: Grace,  // the latest, which the narrator may have yet to reach
}
  claim if @greeter.is_greeting() { not @narrator.is_in_story() }

  // Until the stream ends, its windows follow the roster's time, and never run ahead of it.
  claim @has_ended() or @narrator.is_bound_for(@roster.time)
  claim @narrator.is_bound_for_grace(@grace)
  claim every method { @first_grace == old @first_grace }

pub fn NamedStream.new(name: Str, shape: Shape, grace: Grace) -> NamedStream {
  claim result.first_grace == grace and result.grace == grace

  NamedStream { name, narrator: Narrator.new(Stream.new(shape, grace)), first_grace: grace, grace }
}

// ## Feeders

pub fn NamedStream.join(
  edit self,
  feeder: Str,
  shape: Shape,
  grace: Grace,
  budget: Budget,
) -> Joining fails Refusal {
  require not @has_ended()
  claim (fails Refusal.other_windows)
    == not (@narrator.stream.has_shape(shape)
      and (grace == @grace
        or grace == @first_grace
        or (old @roster).feeders.any(was => was.name == feeder and was.grace == grace)))
  claim if succeeds { @roster.last_joined_with(feeder, grace) } else { identical(self, old self) }
  claim @grace == old @grace and identical(@narrator, old @narrator)

  if not @narrator.stream.has_shape(shape) { fail Refusal.other_windows }
  if grace != @grace and grace != @first_grace and not @roster.last_joined_with(feeder, grace) {
    fail Refusal.other_windows
  }

  @roster.join(feeder, grace, budget.has_room_for_feeder()) else fail Refusal.full
}

// An event is counted in the same call that adds it, so that a feeder can resume from the count.
pub fn NamedStream.handle(edit self, seat: Seat, request: Request, budget: Budget) -> Attempt {
  claim (result is :replaced) == not (old @roster).is_current(seat)
  claim if result is :replaced | :not_yet { identical(self, old self) }
  claim if result is :handled(_) {
    @roster.has_counted(old @roster, if request is :event(_) | :bad_event { seat.at } else { -1 })
  }

  claim @narrator.stream.events()
    == (old @narrator).stream.events()
      + if request is :event(event) and result is :handled(:accepted) { [event] } else { [] }

  claim @grace
    == if request is :grace(grace) and result is :handled(_) { grace } else { old @grace }
  claim if request is :grace(grace) and result is :handled(answer) { answer == :grace_set(grace) }
  claim if request is :grace(_) { identical(@roster, old @roster) }

  // An event is judged by the stream's latest time and grace.
  claim if request is :event(_) and result is :handled(_) {
    @narrator.stream.marker == @roster.time and @narrator.stream.grace() == @grace
  }

  if not @roster.is_current(seat) { return :replaced }
  if request is :event(_) | :mark(_) | :grace(_) and (@has_work() or @audience.is_behind()) {
    return :not_yet
  }

  answer: Answer = match request {
    :event(event) => {
      @roster.count_event(seat)
      match @narrator.add(event, budget.room_for_windows(@narrator.stream.open_count())) {
        :accepted => :accepted
        :late => :late
        :full => :full
      }
    }
    :bad_event => {
      @roster.count_event(seat)
      :counted
    }
    :mark(marker) => {
      time = @roster.time
      @roster.mark(seat, marker)
      if @roster.time > time { @narrator.announce(:time(@roster.time)) }
      :marked(@roster.feeders[seat.at].marker)
    }
    :grace(grace) => {
      // As a milestone, it comes after the greetings of the watchers who have already arrived.
      @narrator.announce(:grace(grace))
      @grace = grace
      :grace_set(grace)
    }
    :end => {
      @retire(seat.at, if_last: :end)
      :ended
    }
  }

  :handled(answer)
}

pub fn NamedStream.disconnect(edit self, seat: Seat, now: MonotonicTime) -> MonotonicTime? {
  @roster.disconnect(seat, now)
}

// The feeder has been away for too long.
pub fn NamedStream.give_up_on(edit self, at: Size) {
  // A stream is abandoned at exactly its highest marker, whichever feeder was the last to leave.
  claim if @has_ended() and not (old self).has_ended() {
    @narrator.will_abandon_at(@roster.time)
      and (old @roster).feeders.all(feeder => feeder.marker <= @roster.time)
      and (old @roster).feeders.any(feeder => feeder.marker == @roster.time)
  }

  @retire(at, if_last: :abandoned)
}

fn NamedStream.retire(edit self, at: Size, if_last: Milestone) {
  proved require if_last is :end | :abandoned

  time = @roster.time
  @roster.retire(at)
  if if_last is :abandoned and not @roster.has_active_feeder() {
    @roster.advance_to_highest_marker()
  }

  if @roster.time > time { @narrator.announce(:time(@roster.time)) }
  if @has_ended() { @narrator.announce(if_last) }
}

pub fn NamedStream.has_ended(self) -> Bool {
  not @roster.feeders.is_empty() and not @roster.has_active_feeder()
}

// ## Watchers

pub fn NamedStream.watch(edit self) -> Int { @audience.join(@narrator.announced_count()) }

pub fn NamedStream.unwatch(edit self, watcher: Int) { @audience.leave(watcher) }

// Returns none once the watcher has had the stream's last line.
pub fn NamedStream.take_lines(edit self, watcher: Int) -> Text? {
  if @is_over() and not @audience.has_lines_for(watcher) { return none }
  @audience.take_lines(watcher)
}

// ## Work

// Whether its followers are due more lines.
pub fn NamedStream.has_more_to_tell(self) -> Bool { @narrator.has_more_to_tell() }

// Whether the last line has been handed to the watchers.
pub fn NamedStream.is_over(self) -> Bool { @has_ended() and not @has_work() }

pub fn NamedStream.can_work(self) -> Bool { @has_work() and not @audience.is_behind() }

fn NamedStream.has_work(self) -> Bool {
  @greeter.has_work(@audience) or @narrator.has_more_to_tell()
}

// Returns whether any watcher may have new lines.
//
// A greeting comes between two stories, so its results are those of all the stories before it. It
// has the time and grace that the stream had when its watchers arrived, so they miss no window that
// was open.
pub fn NamedStream.work(edit self, budget: Budget, now: MonotonicTime) -> Bool {
  claim identical(@roster, old @roster)
    and @narrator.stream.events() == (old @narrator).stream.events()

  // A greeting is of one moment, since nothing changes the windows until it's over.
  claim if (old @greeter).is_greeting() { identical(@narrator, old @narrator) }

  @greeter.end_rest_if_over(now)
  if not @can_work() { return false }
  is_newcomers_turn = @audience.next_turn == @narrator.begun_count and not @narrator.is_in_story()
  if is_newcomers_turn and not @greeter.is_greeting() { @greeter.begin(edit @audience, now) }

  max_backlog = budget.max_watcher_lag()
  if not @greeter.is_greeting() { return @narrate(max_backlog) }
  @greeter.greet(edit @audience, @narrator.stream, max_backlog, now)
}

fn NamedStream.narrate(edit self, max_backlog: Int) -> Bool {
  proved require not @greeter.is_greeting()

  lines = @narrator.next_batch(is_heard: not @audience.is_empty())
  @audience.send(:following, lines, max_backlog)
  not lines.is_empty()
}
