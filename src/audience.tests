fn following(count: Int) -> Audience {
  var audience = Audience.new()
  for _ in 0..count { _ = audience.join(turn: 0) }
  audience.begin_greeting()
  audience.end_greeting()
  audience
}

test "the audience is behind until every watcher that's too far back has caught up or left" {
  var audience = following(3)
  lines = "k".repeat(3000)
  audience.send(:following, lines, max_backlog: 5000)
  expect not audience.is_behind()
  audience.send(:following, lines, max_backlog: 5000)

  [first, second, third] = each([1, 2, 3], [3, 2, 1], [2, 3, 1])
  expect audience.take_lines(first) == lines and audience.is_behind()
  audience.leave(second)
  expect audience.is_behind()
  if each(false, true) { audience.leave(third) } else { _ = audience.take_lines(third) }
  expect not audience.is_behind()
}

test "with no memory to spare, a watcher may still be a few short lines behind" {
  var audience = following(1)
  for _ in 0..10 { audience.send(:following, "MARK 1\n", max_backlog: 0) }
  expect not audience.is_behind()
  for _ in 0..40 { audience.send(:following, "MARK 1\n", max_backlog: 0) }
  expect audience.is_behind()
  expect audience.take_lines(1) == "MARK 1\n".repeat(50) and not audience.is_behind()
}

type Id = Int where 1 <= it <= 3
type Move = join | leave(Id) | begin_greeting | end_greeting | greet | tell | take_lines(Id)

test "the idle counts are of the watchers with no lines to be sent" (moves: List<Move>) {
  var audience = following(1)
  for move in moves {
    match move {
      :join => _ = audience.join(turn: 0)
      :leave(id) => audience.leave(id)
      :begin_greeting => audience.begin_greeting()
      :end_greeting => audience.end_greeting()
      :greet => audience.send(:being_greeted, "OK\n", max_backlog: 0)
      :tell => audience.send(:following, "k".repeat(2000), max_backlog: 0)
      :take_lines(id) => if audience.watchers.has(id) { _ = audience.take_lines(id) }
    }

    idle = audience.watchers.values().filter(watcher => watcher.backlog.is_empty())
    followers = idle.count(watcher => watcher.stage is :following)
    expect audience.idle == IdleCounts { followers, newcomers: idle.size - followers }
  }
}
