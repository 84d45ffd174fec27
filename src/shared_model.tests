// A model of one named stream, around the model of its windows. It follows the rules in README.md,
// and calls none of the server's code.
import random
import ./events { Event }
import ./model { Choice, Lag, Leap, Model, Name, Slack }

pub type Who = p | q | r

// Times are relative to the feeder's own marker. A feeder that isn't connected connects first.
pub type Act =
  | feed(Who)
  | event(who: Who, name: Name, lag: Lag, value: Int)
  | bad_event(Who)
  | mark(who: Who, leap: Leap)
  | grace(who: Who, grace: Slack)
  | end(Who)
  | drop(Who)
  | wait_six_minutes
  | watch

pub data Member { marker: Int? = none, count: Int = 0, is_active: Bool = true }

pub data SharedModel {
  windows: Model,
  time: Int? = none,
  members: Map<Text, Member> = Map(),
  absences: List<(Text, Int)> = [],  // each name, and for how many minutes it has been away
  told: List<Text> = [],             // all that a watcher gets if it's there from the start
  is_over: Bool = false,
}

pub fn SharedModel.new(choice: Choice, grace: Int) -> SharedModel {
  SharedModel { windows: Model { choice, grace, marker: -1_000_000 } }
}

pub fn SharedModel.is_connected(self, who: Str) -> Bool {
  @members.get(who) is some(member)
    and member.is_active
    and not @absences.any(away => away.0 == who)
}

// What an act's times are relative to.
pub fn SharedModel.base(self, who: Str) -> Int { @members.get(who)?.marker else @time else 0 }

pub fn SharedModel.greeting(self) -> List<Text> {
  var lines = @windows.present_results()
  if @time is some(time) { lines.push("MARK {time}") }
  lines + ["OK"]
}

// Returns how many events the name has sent.
pub fn SharedModel.feed(edit self, who: Str) -> Int {
  @absences.retain(away => away.0 != who)
  edit member = @members.get_or_insert(who, Member {})
  member.is_active = true
  member.count
}

// Returns whether the event is accepted. A line that's refused has no event.
pub fn SharedModel.event(edit self, who: Str, event: Event?) -> Bool {
  @members.get_or_insert(who, Member {}).count += 1
  sent = event else return false
  if not @windows.is_in_time(sent) { return false }
  @told += @windows.accept(sent)
  true
}

// Returns the name's highest marker.
pub fn SharedModel.mark(edit self, who: Str, marker: Int) -> Int {
  edit member = @members.get_or_insert(who, Member {})
  highest = max(marker, member.marker else marker)
  member.marker = highest
  @move_time()
  highest
}

pub fn SharedModel.set_grace(edit self, grace: Int) { @told += @windows.set_grace(grace) }

fn SharedModel.move_time(edit self) {
  active = @members.values().filter(member => member.is_active)
  if active.any(member => member.marker is none) { return }
  @advance_to(active.filter_map(member => member.marker).min() else return)
}

fn SharedModel.advance_to(edit self, next: Int) {
  if @time is some(time) and next <= time { return }
  @time = next
  @told += @windows.advance(next) + ["MARK {next}"]
}

fn SharedModel.deactivate(edit self, who: Str) {
  @members.get_or_insert(who, Member {}).is_active = false
  @is_over = @members.values().all(member => not member.is_active)
  @move_time()
}

pub fn SharedModel.end(edit self, who: Str) {
  @deactivate(who)
  if @is_over { @told += @windows.advance(Int.max_value()) + ["END"] }
}

pub fn SharedModel.drop(edit self, who: Str) { @absences.push((who, 0)) }

pub fn SharedModel.wait(edit self, minutes: Int) {
  for edit away in @absences { away.1 += minutes }
  expired = @absences.filter(away => away.1 >= 10).map(away => away.0)
  @absences.retain(away => away.1 < 10)
  for who in expired { @deactivate(who) }
  if not @is_over { return }
  if @members.filter_map((_, member) => member.marker).max() is some(highest) {
    @advance_to(highest)
  }

  @told.push("BYE abandoned")
}

// Generated lists are short, and their streams seldom get a time. Changes of grace come on top of
// the `count` acts.
pub fn long_run(seed: Int, count: Size, changes_grace: Bool) -> List<Act> {
  var rng = random.new(seed), grace_rng = random.new(~seed), acts = List<Act>()
  for _ in 0..count {
    who = Who.all[rng.below(3)]
    acts.push(match rng.below(40) {
      0 => Act.feed(who)
      1 => Act.bad_event(who)
      2 => Act.end(who)
      3 | 4 => Act.drop(who)
      5 | 6 => Act.wait_six_minutes
      7..=9 => Act.watch
      10..=24 => Act.mark(who, rng.below(9) - 2)
      else => Act.event(who, Name.all[rng.below(2)], rng.below(29) - 8, rng.below(200) - 100)
    })

    if changes_grace and grace_rng.below(6) == 0 {
      acts.push(:grace(Who.all[grace_rng.below(3)], grace_rng.below(13)))
    }
  }

  acts
}
