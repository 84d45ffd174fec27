import random
import ./grid { Grid }
import ./model { Choice }
import ./quota { Load }
import ./shared_model { Act, SharedModel, long_run }

const unlimited = Budget { load: none }

// This leaves room for a small stream, and none for a watcher to fall behind.
const tight = Budget { load: Load { used: 540_000_000, limit: 1_000_000_000, callers: 0 } }

// ## Greetings

// Its greeting takes several steps.
fn stream_with_results(now: MonotonicTime) -> (NamedStream, Seat) {
  shape = Shape.grid(Grid.sliding(500, 1) else panic("it's a small grid"))
  var stream = NamedStream.new("shop", shape, 1000)
  seat = stream.join("a", shape, 1000, unlimited).seat
  for request in [an_event(), Request.mark(500)] {
    _ = stream.handle(seat, request, unlimited)
    stream.catch_up(now)
  }

  (stream, seat)
}

fn an_event() -> Request { :event(Event { key: "k", time: 0, value: 1 }) }

fn NamedStream.catch_up(edit self, now: MonotonicTime) {
  _ = @work(unlimited, now)
  while @can_work() { _ = @work(unlimited, now) }
}

fn NamedStream.all_lines(edit self, watcher: Int) -> List<Text> {
  var text = ""
  while @take_lines(watcher) is some(lines) and not lines.is_empty() { text.add(lines) }
  text.lines().map(line => "{line}")
}

test "feeders get as long as a greeting took before the next, unless they move time" {
  start = Clock.monotonic()
  var (stream, seat) = stream_with_results(start)
  first = stream.watch()
  _ = stream.work(unlimited, start)
  second = stream.watch()
  expect stream.handle(seat, an_event(), unlimited) == :not_yet

  (took, rest) = each((300ms, 300ms), (4s, 1s))
  stream.catch_up(start + took)
  expect stream.all_lines(first).size == 502
  expect stream.handle(seat, an_event(), unlimited) == :handled(:accepted)
  stream.catch_up(start + took + rest - 1ms)
  expect stream.all_lines(second) == []

  moves_time = each(false, true)
  if moves_time { _ = stream.handle(seat, :mark(2000), unlimited) }
  stream.catch_up(start + took + if moves_time { rest - 1ms } else { rest })
  lines = stream.all_lines(second)
  expect lines[0] == "RESULT k -499 1 2 2 1 1" and lines[500..502] == ["MARK 500", "OK"]
  expect lines.size == if moves_time { 1003 } else { 502 }
}

test "a watcher that's waiting for its greeting misses no window that a shorter grace closes" {
  start = Clock.monotonic()
  var (stream, seat) = stream_with_results(start)
  first = stream.watch()
  _ = stream.work(unlimited, start)
  second = stream.watch()
  expect stream.handle(seat, :grace(0), unlimited) == :not_yet

  stream.catch_up(start + 1s)
  expect stream.all_lines(second) == []
  expect stream.handle(seat, :grace(0), unlimited) == :handled(:grace_set(0))

  // Newcomers go by the new grace, though its notices have yet to be told.
  third = stream.watch()
  _ = stream.join("b", :grid(Grid.sliding(500, 1) else panic("it's a small grid")), 0, unlimited)
  expect stream.handle(seat, an_event(), unlimited) == :not_yet

  stream.catch_up(start + 1s)
  stream.catch_up(start + 2s)
  lines = stream.all_lines(second)
  expect lines.size == 1002 and lines[500..503] == ["MARK 500", "OK", "FINAL k -499 1 1 1 1 1"]
  expect stream.all_lines(first) == lines
  expect stream.all_lines(third) == ["MARK 500", "OK"]
}

// ## Work that's interrupted, and watchers that lag

// Each of `starts` is a greeting that the watcher could rightly get, and where the lines after it
// begin.
data Onlooker {
  id: Int,
  heard: Text = "",
  time: Int?,
  grace_count: Int,
  starts: List<(List<Text>, Size)> = [],
}

// The stream is only given as many steps and reads as it needs to go on, and those are drawn.
type Trial {
  stream: NamedStream,
  shape: Shape,
  model: SharedModel,
  seats: Map<Text, Seat> = Map(),
  onlookers: List<Onlooker> = [],
  rng: random.Rng,
  hold_count: Int = 0,
  grace_count: Int = 0,
}

fn Trial.nudge(edit self) {
  if @stream.audience.is_behind() { @hold_count += 1 }
  at = @rng.below(@onlookers.size + 1)
  if edit @onlookers.get(at) is some(onlooker) {
    onlooker.heard.add(@stream.take_lines(onlooker.id) else "")
  } else {
    _ = @stream.work(tight, Clock.monotonic())
  }
}

fn Trial.seat_of(edit self, who: Str) -> Seat {
  if not @model.is_connected(who) {
    joining = @stream.join(who, @shape, Grace(@model.windows.grace), tight)
    expect joining.event_count == @model.feed(who)
    @seats[who] = joining.seat
  }

  @seats.get(who) else panic("it has joined")
}

fn Trial.submit(edit self, who: Str, request: Request) -> Answer {
  seat = @seat_of(who)
  loop {
    attempt = @stream.handle(seat, request, tight)
    if attempt is :handled(answer) { return answer }
    expect attempt is :not_yet
    @nudge()
  }
}

fn Trial.act(edit self, act: Act) {
  match act {
    :event(who, name, lag, value) => {
      event = Event { key: name.name.repeat(256), time: @model.base(who.name) - lag, value }
      answer = @submit(who.name, :event(event))
      expect answer == if @model.event(who.name, event) { :accepted } else { :late }
    }
    :mark(who, leap) => {
      marker = @model.base(who.name) + 2 * leap
      answer = @submit(who.name, :mark(marker))
      expect answer == :marked(@model.mark(who.name, marker))
    }
    :grace(who, grace) => {
      expect @submit(who.name, :grace(grace)) == :grace_set(grace)
      @model.set_grace(grace)
      @grace_count += 1
    }
    :end(who) => {
      expect @submit(who.name, :end) == :ended
      @model.end(who.name)
    }
    :watch => @onlookers.push(Onlooker {
      id: @stream.watch(),
      time: @model.time,
      grace_count: @grace_count,
    })
    :feed(_) | :bad_event(_) | :drop(_) | :wait_six_minutes => @nudge()
  }

  start = (@model.greeting(), @model.told.size)
  for edit onlooker in @onlookers {
    is_as_it_arrived = onlooker.time == @model.time and onlooker.grace_count == @grace_count
    if is_as_it_arrived and not @model.is_over { onlooker.starts.push(start) }
  }
}

test "each watcher gets a greeting with the time of its arrival, and every line after that" {
  seed = each(0..12)
  sliding = Grid.sliding(13, 1) else panic("it's a small grid")
  (choice, shape) =
    each((Choice.sliding(1, 12), Shape.grid(sliding)), (Choice.gap(3), Shape.gap(3)))
  var trial = Trial {
    stream: NamedStream.new("shop", shape, 12),
    shape,
    model: SharedModel.new(choice, 12),
    rng: random.new(seed),
  }

  acts = long_run(seed, 70, changes_grace: each(false, true))
  _ = trial.seat_of("p")
  for act in [Act.watch] + acts + [Act.end(:p), Act.end(:q), Act.end(:r)] {
    if not trial.model.is_over { trial.act(act) }
  }

  while not trial.stream.is_over() { trial.nudge() }
  expect trial.hold_count > 0 or choice is :gap(_)
  for onlooker in trial.onlookers {
    lines = onlooker.heard.lines().map(line => "{line}") + trial.stream.all_lines(onlooker.id)
    expect onlooker.starts.any(((greeting, at)) => lines == greeting + trial.model.told[at..])
    expect trial.stream.take_lines(onlooker.id) is none
  }
}
