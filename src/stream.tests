// Compares a stream with the model in model.tests, notice by notice.
import ./model { Choice, Model, Row, Slack, Step, long_run }
import ./protocol

// ## A caller, which applies each notice and checks that it makes sense

type Caller { shown: Set<Row> = Set(), final: Set<Row> = Set(), may_overlap: Bool }

fn Caller.apply(edit self, notice: Notice) {
  Window { start, end, totals } = notice.window
  row = Row {
    key: notice.key,
    start,
    end,
    count: totals.count,
    sum: totals.sum,
    min: totals.min,
    max: totals.max,
  }

  clashes = @shown.keys().filter(
    other => other.key == row.key
      and if @may_overlap { other.start == start } else { other.start < end and start < other.end }
  )
  expect not clashes.any(other => @final.has(other))

  match notice.kind {
    :result => {
      expect clashes.is_empty()
      @shown.add(row)
    }
    :correction => {
      expect clashes.map(other => (other.start, other.end)) == [(start, end)]
      @shown.swap_remove(clashes[0])
      @shown.add(row)
    }
    :withdrawal => {
      expect clashes == [row]
      @shown.swap_remove(row)
    }
    :final => {
      expect clashes == [row]
      @final.add(row)
    }
  }
}

// ## The comparison

fn shape_of(choice: Choice) -> Shape {
  match choice {
    :fixed(size) => :grid(Grid.fixed(size))
    :sliding(step, extra) => :grid(Grid.sliding(step + extra, step) else panic("it's a small grid"))
    :gap(gap) => :gap(gap)
  }
}

// Gives the caller `notices` and then all that's due, and returns them as lines.
fn catch_up(edit stream: Stream, edit caller: Caller, take notices: List<Notice>) -> List<Text> {
  while stream.next_notice() is some(notice) { notices.push(notice) }
  for notice in notices { caller.apply(notice) }
  notices.map(notice => "{protocol.notice_line(notice).trim_end()}")
}

fn Caller.check_against(self, model: Model) {
  rows = model.rows()
  expect @shown == Set.of(rows.keys().filter(row => row.end <= model.marker))
  expect @final == Set.of(rows.keys().filter(row => model.is_final(row)))
}

fn walk_through(stream: Stream) -> List<Text> {
  var lines = List<Text>(), position = open_windows.first_position
  while stream.result_after(position) is some(notice) {
    lines.push(protocol.notice_line(notice).trim_end())
    position = Position { end: notice.window.end, key: notice.key }
  }

  lines
}

fn compare(choice: Choice, grace: Slack, steps: [Step]) {
  var stream = Stream.new(shape_of(choice), grace), model = Model { choice, grace, marker: 0 }
  var caller = Caller { may_overlap: choice is :sliding(_, _) }
  stream.advance(0)
  for step in steps {
    match step {
      :event(name, lag, value, room) => {
        event = Event { key: name.name, time: model.marker - lag, value }
        free: Size = match room {
          :scarce(n) => n
          :exhausted => 0
          :plenty => 1000
        }

        outcome = stream.add(event, free)
        expect (outcome is :full) == (model.is_in_time(event) and model.growth(event) > free)
        expect (outcome is :late) == not model.is_in_time(event)
        if outcome is :accepted(changes) {
          notices = changes.map(change => stream.notice_of(event.key, change))
          expect catch_up(edit stream, edit caller, notices) == model.accept(event)
        } else {
          expect stream.next_notice() is none
        }
      }
      :mark(leap) => {
        stream.advance(model.marker + leap)
        expect catch_up(edit stream, edit caller, []) == model.advance(model.marker + leap)
      }
      :grace(next) => {
        stream.set_grace(next)
        expect catch_up(edit stream, edit caller, []) == model.set_grace(next)
      }
    }

    caller.check_against(model)
    expect walk_through(stream) == model.present_results()
  }

  stream.end()
  expect catch_up(edit stream, edit caller, []) == model.advance(Int.max_value())
  caller.check_against(model)
}

test "the notices are the model's, in order" (choice: Choice, grace: Slack, steps: List<Step>) {
  compare(choice, grace, steps)
}

test "the notices are the model's in long runs" {
  choice = each(Choice.fixed(4), Choice.sliding(2, 3), Choice.gap(1), Choice.gap(3), Choice.gap(6))
  grace: Slack = each(0, 3, 12)
  compare(choice, grace, long_run(each(0..8), changes_grace: each(false, true)))
}
