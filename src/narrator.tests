fn Narrator.next_story(edit self) -> List<Text> {
  var lines = List<Text>()
  @begin_story()
  while @next_line() is some(line) { lines.push(line.text().trim_end()) }
  lines
}

fn Narrator.accept(edit self, time: Int, value: Int) -> List<Text> {
  expect @add(Event { key: "k", time, value }, room: 1) == :accepted
  @next_story()
}

test "milestones are told in turn, each after its own notices" {
  var narrator = Narrator.new(Stream.new(:gap(10), 5))
  expect narrator.accept(0, 1) == []
  expect narrator.accept(20, 2) == []
  narrator.announce(:time(12))
  narrator.announce(:time(30))
  narrator.announce(:end)
  expect narrator.next_story() == ["RESULT k 0 10 1 1 1 1", "MARK 12"]
  expect narrator.next_story() == ["FINAL k 0 10 1 1 1 1", "RESULT k 20 30 1 2 2 2", "MARK 30"]
  expect narrator.next_story() == ["FINAL k 20 30 1 2 2 2", "END"]
  expect not narrator.has_more_to_tell()
}

test "an event's withdrawals come before their replacement, and abandoning closes nothing" {
  var narrator = Narrator.new(Stream.new(:gap(10), 30))
  _ = narrator.accept(0, 1) + narrator.accept(15, 2)
  narrator.announce(:time(25))
  _ = narrator.next_story()
  expect narrator.accept(8, 4)
    == ["WITHDRAWAL k 0 10 1 1 1 1", "WITHDRAWAL k 15 25 1 2 2 2", "RESULT k 0 25 3 7 1 4"]
  narrator.announce(:abandoned)
  expect narrator.next_story() == ["BYE abandoned"]
}
