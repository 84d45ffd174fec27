// A model that keeps every accepted event, and works out all the windows again after each step.
// It's written from the spec, and calls none of the server's code.
import random
import ./events { Event }

pub type Small = Int where 1 <= it <= 6
pub type Slack = Int where 0 <= it <= 12

// A sliding window's size is its step plus `extra`.
pub type Choice = fixed(size: Small) | sliding(step: Small, extra: Slack) | gap(Small)

pub fn choice_line(choice: Choice, grace: Int) -> Text {
  match choice {
    :fixed(size) => "FIXED {size} {grace}"
    :sliding(step, extra) => "SLIDING {step + extra} {step} {grace}"
    :gap(gap) => "GAP {gap} {grace}"
  }
}

pub type Name = a | b
pub type Lag = Int where -8 <= it <= 20
pub type Leap = Int where -2 <= it <= 6

pub type Room = scarce(Small) | exhausted | plenty

// Times are relative to the marker, so that stragglers are common.
pub type Step = event(name: Name, lag: Lag, value: Int, room: Room) | mark(Leap) | grace(Slack)

pub data Row { key: Text, start: Int, end: Int, count: Int, sum: i128, min: Int, max: Int }

pub data Model {
  choice: Choice,
  grace: Int,
  marker: Int,
  accepted: List<Event> = [],
  settled: List<Row> = [],  // the windows that were final under an earlier grace
}

pub fn Model.is_final(self, row: Row) -> Bool { row.end + @grace <= @marker or @settled.has(row) }

// Returns the start and end of each window that holds an event, given its key's other events.
fn Model.spans_of(self, event: Event) -> List<(Int, Int)> {
  (size, step) = match @choice {
    :fixed(size) => (Int(size), Int(size))
    :sliding(step, extra) => (step + extra, Int(step))
    :gap(gap) => {
      times = @accepted.filter(other => other.key == event.key).map(other => other.time).sorted()
      var first: Int = event.time, last: Int = event.time
      for _, time in reverse times {
        if time < first and first - time < gap { first = time }
      }

      for time in times {
        if time > last and time - last < gap { last = time }
      }

      return [(first, last + gap)]
    }
  }

  starts = List.filled_by(size, back => event.time - back).filter(start => start % step == 0)
  starts.map(start => (start, start + size))
}

pub fn Model.rows(self) -> Set<Row> {
  var rows = Set<Row>()
  for event in @accepted {
    for (start, end) in @spans_of(event) {
      held = @accepted.filter(other => other.key == event.key and start <= other.time < end)
      values = held.map(other => other.value).sorted()
      sum = values.sum(value => i128(value))
      count = values.size
      rows.add(Row {
        key: event.key,
        start,
        end,
        count,
        sum,
        min: values[0],
        max: values[count - 1],
      })
    }
  }

  rows
}

pub fn Model.is_in_time(self, event: Event) -> Bool {
  if @choice is not :gap(_) {
    return @spans_of(event)
      .all(((_, end)) => @marker < end + @grace and @settled.all(row => row.end < end))
  }

  (event.time >= @marker - @grace and @settled.all(row => row.end <= event.time))
    or @rows()
      .any(row => row.key == event.key and row.start <= event.time < row.end and not @is_final(row))
}

pub fn Model.growth(self, event: Event) -> Int {
  Model { ..self, accepted: @accepted + [event] }.rows().size - @rows().size
}

fn Row.edges(self) -> (Text, Int, Int) { (@key, @start, @end) }

fn Row.line(self, kind: Str) -> Text {
  "{kind} {@key} {@start} {@end} {@count} {@sum} {@min} {@max}"
}

// The windows that the caller should be showing, earliest first.
fn Model.finished(self) -> List<Row> {
  @rows().keys().filter(row => row.end <= @marker).sorted_by(row => row.end)
}

// What a new watcher is told: each window that's finished and not final, by end and then key.
pub fn Model.present_results(self) -> List<Text> {
  open = @finished().filter(row => not @is_final(row))
  open.sorted_by(row => (row.end, row.key[..])).map(row => row.line("RESULT"))
}

// Counts an event that's in time, and returns the notices that it causes, in order.
pub fn Model.accept(edit self, event: Event) -> List<Text> {
  before = @finished()
  @accepted.push(event)
  after = @finished()

  var lines = List<Text>()
  for row in before {
    match after.first_where(other => other.edges() == row.edges()) {
      some(same) => if same != row { lines.push(same.line("CORRECTION")) }
      none => lines.push(row.line("WITHDRAWAL"))
    }
  }

  for row in after {
    if not before.any(other => other.edges() == row.edges()) { lines.push(row.line("RESULT")) }
  }

  lines
}

// Moves the marker, and returns the notices that fall due on the way, in order.
pub fn Model.advance(edit self, marker: Int) -> List<Text> {
  rows = @rows().keys()
  results = rows.map(row => (row.end, row, "RESULT"))
  finals = rows.filter(row => not @is_final(row)).map(row => (row.end + @grace, row, "FINAL"))
  passed = (results + finals).filter(((due, _, _)) => @marker < due <= marker)
  @marker = max(@marker, marker)

  // The sort is stable, so with no grace a result stays ahead of its final notice.
  in_order = passed.sorted_by(((due, row, _)) => (due, row.key[..], row.end))
  in_order.map(((_, row, kind)) => row.line(kind))
}

// Returns a notice for each open window whose new grace period is over, by end and then key.
pub fn Model.set_grace(edit self, grace: Int) -> List<Text> {
  rows = @rows().keys()
  @settled = rows.filter(row => @is_final(row))
  @grace = grace
  closed = rows.filter(row => @is_final(row) and not @settled.has(row))
  closed.sorted_by(row => (row.end, row.key[..])).map(row => row.line("FINAL"))
}

// Generated lists are short, and seldom bridge two windows that have both been reported.
pub fn long_run(seed: Int, changes_grace: Bool) -> List<Step> {
  var rng = random.new(seed), grace_rng = random.new(~seed), steps = List<Step>()
  for _ in 0..80 {
    if rng.below(3) == 0 {
      steps.push(:mark(rng.below(9) - 2))
    } else {
      room = if rng.below(8) == 0 { Room.exhausted } else { Room.plenty }
      steps.push(:event(Name.all[rng.below(2)], rng.below(29) - 8, rng.below(200) - 100, room))
    }

    if changes_grace and grace_rng.below(6) == 0 { steps.push(:grace(grace_rng.below(13))) }
  }

  steps
}
