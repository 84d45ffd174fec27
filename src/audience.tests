fn following(count: Int) -> Audience {
  var audience = Audience.new()
  for _ in 0..count { _ = audience.join(turn: 0) }
  audience.begin_greeting()
  audience.end_greeting()
  audience
}

test "the audience is behind until every watcher that's too far back has caught up or left" {
  var audience = following(3)
  lines = "k".repeat(3000)
  audience.send(:following, lines, max_backlog: 5000)
  expect not audience.is_behind()
  audience.send(:following, lines, max_backlog: 5000)

  [first, second, third] = each([1, 2, 3], [3, 2, 1], [2, 3, 1])
  expect audience.take_lines(first) == lines and audience.is_behind()
  audience.leave(second)
  expect audience.is_behind()
  if each(false, true) { audience.leave(third) } else { _ = audience.take_lines(third) }
  expect not audience.is_behind()
}

test "with no memory to spare, a watcher may still be a few short lines behind" {
  var audience = following(1)
  for _ in 0..10 { audience.send(:following, "MARK 1\n", max_backlog: 0) }
  expect not audience.is_behind()
  for _ in 0..40 { audience.send(:following, "MARK 1\n", max_backlog: 0) }
  expect audience.is_behind()
  expect audience.take_lines(1) == "MARK 1\n".repeat(50) and not audience.is_behind()
}

type Id = Int where 1 <= it <= 3
type Move = join | leave(Id) | begin_greeting | end_greeting | send(Stage) | take_lines(Id)

// A plain model of one watcher. It has no stage until its greeting begins.
data Watcher { stage: Stage? = none, unread: Text = "" }

fn promote(edit watchers: Map<Int, Watcher>, from: Stage?, to: Stage) {
  for _, edit watcher in watchers {
    if watcher.stage == from { watcher.stage = to }
  }
}

test "each watcher has its stage's lines, and is idle once it has taken them" (moves: List<Move>) {
  var audience = following(1), watchers = Map.of_pairs([(1, Watcher { stage: :following })])
  for move in moves {
    match move {
      :join => watchers[audience.join(turn: 0)] = Watcher {}
      :leave(id) => {
        audience.leave(id)
        watchers.swap_remove(id)
      }
      :begin_greeting => {
        audience.begin_greeting()
        promote(edit watchers, from: none, to: :being_greeted)
      }
      :end_greeting => {
        audience.end_greeting()
        promote(edit watchers, from: :being_greeted, to: :following)
      }
      :send(stage) => {
        lines: Text = if stage is :following { "k".repeat(2000) } else { "OK\n" }
        audience.send(stage, lines, max_backlog: 0)
        for _, edit watcher in watchers {
          if watcher.stage == stage { watcher.unread.add(lines) }
        }
      }
      :take_lines(id) => if edit watchers.get(id) is some(watcher) {
        lines = audience.take_lines(id)
        expect watcher.unread.starts_with(lines) and lines.is_empty() == watcher.unread.is_empty()
        watcher.unread = watcher.unread[lines.size..]
      }
    }

    idle = watchers.values().filter(watcher => watcher.unread.is_empty())
    followers = idle.count(watcher => watcher.stage == :following)
    expect audience.idle_followers() == followers
    expect audience.idle_newcomers() == idle.size - followers
    expect watchers.all((id, watcher) => audience.has_lines_for(id) != watcher.unread.is_empty())
  }
}
