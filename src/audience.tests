fn following(count: Int) -> Audience {
  var audience = Audience.new()
  for _ in 0..count { _ = audience.join(turn: 0) }
  audience.begin_greeting()
  audience.end_greeting()
  audience
}

test "the audience is behind until every watcher that's too far back has caught up or left" {
  var audience = following(3)
  lines = "k".repeat(3000)
  audience.send(:following, lines, max_backlog: 5000)
  expect not audience.is_behind()
  audience.send(:following, lines, max_backlog: 5000)

  [first, second, third] = each([1, 2, 3], [3, 2, 1], [2, 3, 1])
  expect audience.take_lines(first) == lines and audience.is_behind()
  audience.leave(second)
  expect audience.is_behind()
  if each(false, true) { audience.leave(third) } else { _ = audience.take_lines(third) }
  expect not audience.is_behind()
}

test "with no memory to spare, a watcher may still be a few short lines behind" {
  var audience = following(1)
  for _ in 0..10 { audience.send(:following, "MARK 1\n", max_backlog: 0) }
  expect not audience.is_behind()
  for _ in 0..40 { audience.send(:following, "MARK 1\n", max_backlog: 0) }
  expect audience.is_behind()
  expect audience.take_lines(1) == "MARK 1\n".repeat(50) and not audience.is_behind()
}
