// Compares a stream with a model that keeps every accepted event, and works out all the windows
// again after each step. The model is written from the spec, and calls none of the stream's code.
import random

type Small = Int where 1 <= it <= 6
type Slack = Int where 0 <= it <= 12

// A sliding window's size is its step plus `extra`.
type Choice = fixed(size: Small) | sliding(step: Small, extra: Slack) | gap(Small)

type Name = a | b
type Lag = Int where -8 <= it <= 20
type Leap = Int where -2 <= it <= 6

type Room = scarce(Small) | exhausted | plenty

// Times are relative to the marker, so that stragglers are common.
type Step = event(name: Name, lag: Lag, value: Int, room: Room) | mark(Leap)

// ## The model

data Row { key: Text, start: Int, end: Int, count: Int, sum: i128, min: Int, max: Int }

type Model { choice: Choice, grace: Int, marker: Int, accepted: List<Event> = [] }

// Returns the start and end of each window that holds an event, given its key's other events.
fn Model.spans_of(self, event: Event) -> List<(Int, Int)> {
  (size, step) = match @choice {
    :fixed(size) => (Int(size), Int(size))
    :sliding(step, extra) => (step + extra, Int(step))
    :gap(gap) => {
      times = @accepted.filter(other => other.key == event.key).map(other => other.time).sorted()
      var first: Int = event.time, last: Int = event.time
      for _, time in reverse times {
        if time < first and first - time < gap { first = time }
      }

      for time in times {
        if time > last and time - last < gap { last = time }
      }

      return [(first, last + gap)]
    }
  }

  starts = List.filled_by(size, back => event.time - back).filter(start => start % step == 0)
  starts.map(start => (start, start + size))
}

fn Model.rows(self) -> Set<Row> {
  var rows = Set<Row>()
  for event in @accepted {
    for (start, end) in @spans_of(event) {
      held = @accepted.filter(other => other.key == event.key and start <= other.time < end)
      values = held.map(other => other.value).sorted()
      sum = values.sum(value => i128(value))
      count = values.size
      rows.add(Row {
        key: event.key,
        start,
        end,
        count,
        sum,
        min: values[0],
        max: values[count - 1],
      })
    }
  }

  rows
}

fn Model.is_in_time(self, event: Event) -> Bool {
  if @choice is not :gap(_) {
    return @spans_of(event).all(((_, end)) => @marker < end + @grace)
  }

  event.time >= @marker - @grace
    or @rows().any(
      row => row.key == event.key
        and row.start <= event.time < row.end
        and @marker < row.end + @grace
    )
}

fn Model.growth(self, event: Event) -> Int {
  Model { ..self, accepted: @accepted + [event] }.rows().size - @rows().size
}

// ## A caller, which applies each notice and checks that it makes sense

type Caller { shown: Set<Row> = Set(), final: Set<Row> = Set(), may_overlap: Bool }

fn Caller.apply(edit self, notice: Notice) {
  Window { start, end, totals } = notice.window
  row = Row {
    key: notice.key,
    start,
    end,
    count: totals.count,
    sum: totals.sum,
    min: totals.min,
    max: totals.max,
  }

  clashes = @shown.keys().filter(
    other => other.key == row.key
      and if @may_overlap { other.start == start } else { other.start < end and start < other.end }
  )
  expect not clashes.any(other => @final.has(other))

  match notice.kind {
    :result => {
      expect clashes.is_empty()
      @shown.add(row)
    }
    :correction => {
      expect clashes.map(other => (other.start, other.end)) == [(start, end)]
      @shown.swap_remove(clashes[0])
      @shown.add(row)
    }
    :withdrawal => {
      expect clashes == [row]
      @shown.swap_remove(row)
    }
    :final => {
      expect clashes == [row]
      @final.add(row)
    }
  }
}

// ## The comparison

fn shape_of(choice: Choice) -> Shape {
  match choice {
    :fixed(size) => :grid(Grid.fixed(size))
    :sliding(step, extra) => :grid(Grid.sliding(step + extra, step) else panic("it's a small grid"))
    :gap(gap) => :gap(gap)
  }
}

fn catch_up(edit stream: Stream, edit caller: Caller, model: Model) {
  while stream.next_notice() is some(notice) { caller.apply(notice) }
  rows = model.rows()
  expect caller.shown == Set.of(rows.keys().filter(row => row.end <= model.marker))
  expect caller.final == Set.of(rows.keys().filter(row => row.end + model.grace <= model.marker))
}

fn compare(choice: Choice, grace: Slack, steps: [Step]) {
  var stream = Stream.new(shape_of(choice), grace), model = Model { choice, grace, marker: 0 }
  var caller = Caller { may_overlap: choice is :sliding(_, _) }
  stream.advance(0)
  for step in steps {
    match step {
      :event(name, lag, value, room) => {
        event = Event { key: name.name, time: model.marker - lag, value }
        free: Size = match room {
          :scarce(n) => n
          :exhausted => 0
          :plenty => 1000
        }

        outcome = stream.add(event, free)
        expect (outcome is :full) == (model.is_in_time(event) and model.growth(event) > free)
        expect (outcome is :late) == not model.is_in_time(event)
        if outcome is :accepted(notices) {
          model.accepted.push(event)
          for notice in notices { caller.apply(notice) }
        }
      }
      :mark(leap) => {
        stream.advance(model.marker + leap)
        if leap > 0 { model.marker += leap }
      }
    }

    catch_up(edit stream, edit caller, model)
  }

  stream.advance(Int.max_value())
  model.marker = Int.max_value()
  catch_up(edit stream, edit caller, model)
}

test "the notices add up to the model's windows" (choice: Choice, grace: Slack, steps: List<Step>) {
  compare(choice, grace, steps)
}

// Generated lists are short, and seldom bridge two windows that have both been reported.
test "the notices add up to the model's windows in long runs" {
  choice = each(Choice.fixed(4), Choice.sliding(2, 3), Choice.gap(1), Choice.gap(3), Choice.gap(6))
  grace: Slack = each(0, 3, 12)
  var rng = random.new(each(0..4))
  steps = List.filled_by(80, _ => if rng.below(3) == 0 {
    Step.mark(rng.below(9) - 2)
  } else {
    room = if rng.below(8) == 0 { Room.exhausted } else { Room.plenty }
    Step.event(Name.all[rng.below(2)], rng.below(29) - 8, rng.below(200) - 100, room)
  })

  compare(choice, grace, steps)
}
