fn Roster.seat(edit self, name: Str) -> Seat {
  @join(name, grace: 0, has_room: true)?.seat else panic("there's room")
}

test "time is the lowest marker of the active feeders, once each of them has one" {
  var roster = Roster.new()
  a = roster.seat("a")
  b = roster.seat("b")
  roster.mark(a, 20)
  expect roster.time == no_time
  roster.mark(b, -12)
  expect roster.time == -12
  roster.retire(b.at)
  expect roster.time == 20
  roster.retire(a.at)
  expect roster.time == 20 and not roster.has_active_feeder()
}

test "a feeder that joins behind the stream holds time where it is" {
  var roster = Roster.new()
  a = roster.seat("a")
  roster.mark(a, 20)
  b = roster.seat("b")
  roster.mark(a, 40)
  roster.mark(b, 5)
  expect roster.time == 20
  roster.mark(b, 50)
  expect roster.time == 40
}

test "joining again takes the seat, and keeps the name's count and marker" {
  var roster = Roster.new()
  first = roster.seat("a")
  roster.count_event(first)
  roster.mark(first, 12)
  if each(false, true) { roster.retire(first.at) }

  second = roster.seat("a")
  roster.mark(second, 7)
  expect roster.is_current(second) and not roster.is_current(first)
  expect roster.feeders[second.at] is Feeder { event_count: 1, marker: 12, .. }
}

test "joining tells what it replaced" {
  var roster = Roster.new()
  expect roster.join("a", grace: 0, has_room: true)?.was == :gone
  expect roster.join("a", grace: 0, has_room: true)?.was == :connected
  until = roster.disconnect(roster.seat("a"), Clock.monotonic()) else panic("it was connected")
  expect roster.join("a", grace: 0, has_room: true)?.was == :away(until)
}

test "only a new name needs room, and there's none for the 1,001st" {
  var roster = Roster.new()
  expect roster.join("0", grace: 0, has_room: false) is none
  for i in 0..1000 { roster.retire(roster.seat("{i}").at) }
  expect roster.join("1000", grace: 0, has_room: true) is none
  expect roster.join("999", grace: 0, has_room: false) is not none
}

test "a feeder that's disconnected still holds time, and an old seat disconnects nobody" {
  var roster = Roster.new()
  now = Clock.monotonic()
  replaced = roster.seat("a")
  a = roster.seat("a")
  expect roster.disconnect(replaced, now) is none and roster.is_current(a)
  expect roster.disconnect(a, now) == now + 10m and not roster.is_current(a)
  roster.mark(roster.seat("b"), 20)
  expect roster.time == no_time
}
