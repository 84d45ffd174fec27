import ./grid { Grid }
import ./quota { unlimited }

// ## Greetings

// Its greeting takes several steps.
fn stream_with_results(now: MonotonicTime) -> (NamedStream, Seat) {
  shape = Shape.grid(Grid.sliding(500, 1) else panic("it's a small grid"))
  var stream = NamedStream.new("shop", shape, 1000)
  seat = stream.join("a", shape, 1000, unlimited)
  for request in [an_event(), Request.mark(500)] {
    _ = stream.handle(seat, request, unlimited)
    stream.catch_up(now)
  }

  (stream, seat)
}

fn an_event() -> Request { :event(Event { key: "k", time: 0, value: 1 }) }

fn NamedStream.catch_up(edit self, now: MonotonicTime) {
  _ = @work(unlimited, now)
  while @can_work() { _ = @work(unlimited, now) }
}

fn NamedStream.all_lines(edit self, watcher: Int) -> List<Text> {
  var text = ""
  while @take_lines(watcher) is some(lines) and not lines.is_empty() { text.add(lines) }
  text.lines().map(line => "{line}")
}

test "feeders get as long as a greeting took before the next, unless they move time" {
  start = Clock.monotonic()
  var (stream, seat) = stream_with_results(start)
  first = stream.watch()
  _ = stream.work(unlimited, start)
  second = stream.watch()
  expect stream.handle(seat, an_event(), unlimited) == :not_yet

  (took, rest) = each((300ms, 300ms), (4s, 1s))
  stream.catch_up(start + took)
  expect stream.all_lines(first).size == 502
  expect stream.handle(seat, an_event(), unlimited) == :done
  stream.catch_up(start + took + rest - 1ms)
  expect stream.all_lines(second) == []

  moves_time = each(false, true)
  if moves_time { _ = stream.handle(seat, :mark(2000), unlimited) }
  stream.catch_up(start + took + if moves_time { rest - 1ms } else { rest })
  lines = stream.all_lines(second)
  expect lines[0] == "RESULT k -499 1 2 2 1 1" and lines[500..502] == ["MARK 500", "OK"]
  expect lines.size == if moves_time { 1003 } else { 502 }
}
