// Sends streams through a connection to the real main, and compares every reply with the model.
import tasks
import server/scenarios { write_bytes }
import ./events { Event }
import ./main
import ./model { Choice, Model, Slack, Step, long_run }

with scenarios

fn with_server(scenario: fn()) {
  scenarios.run(main.main, settings: ["--listen", "127.0.0.1:8090"], scenario)
}

// A line, and the replies that the model gives for it.
data Exchange { line: Text, replies: List<Text> }

fn choice_line(choice: Choice, grace: Int) -> Text {
  match choice {
    :fixed(size) => "FIXED {size} {grace}"
    :sliding(step, extra) => "SLIDING {step + extra} {step} {grace}"
    :gap(gap) => "GAP {gap} {grace}"
  }
}

// A scene has no memory limit, so each step's room is ignored.
fn conversation(choice: Choice, grace: Int, steps: [Step]) -> List<Exchange> {
  var model = Model { choice, grace, marker: 0 }
  var exchanges: List<Exchange> = [
    Exchange { line: choice_line(choice, grace), replies: ["OK"] },
    Exchange { line: "MARK 0", replies: ["MARK 0"] },
  ]
  for step in steps {
    match step {
      :event(name, lag, value, _) => {
        event = Event { key: name.name, time: model.marker - lag, value }
        line = "EVENT {event.key} {event.time} {value}"
        replies: List<Text> = if model.is_in_time(event) {
          model.accept(event)
        } else {
          ["LATE {line}"]
        }

        exchanges.push(Exchange { line, replies })
      }
      :mark(leap) => {
        time = model.marker + leap
        notices = model.advance(time)
        exchanges.push(Exchange { line: "MARK {time}", replies: notices + ["MARK {model.marker}"] })
      }
    }
  }

  exchanges.push(Exchange { line: "END", replies: model.advance(Int.max_value()) + ["END"] })
  exchanges
}

fn input_of(exchanges: [Exchange]) -> Text {
  exchanges.map(exchange => "{exchange.line}\n").join("")
}

fn output_of(exchanges: [Exchange]) -> Text {
  exchanges.flat_map(exchange => exchange.replies.map(reply => "{reply}\n")).join("")
}

// Waits for each line's replies before it sends the next, so none of them may be held back.
fn play_in_turn(connection: Str, exchanges: [Exchange]) {
  for exchange in exchanges {
    expect write_bytes(connection, input_of([exchange]), 1s).bytes().utf8() == output_of([exchange])
  }
}

// Sends all the lines in pieces of `piece_size` bytes, and reads until the server hangs up.
fn play_in_pieces(connection: Str, exchanges: [Exchange], piece_size: Size) {
  input = input_of(exchanges)
  var output = List<u8>(), is_closed = false
  for piece in input.bytes.chunks(piece_size) {
    reply = write_bytes(connection, piece, 1s)
    output.extend(reply.bytes())
    is_closed = reply.is_closed()
  }

  expect output.utf8() == output_of(exchanges)
  expect is_closed
}

test "each line gets the model's replies" (choice: Choice, grace: Slack, steps: List<Step>) {
  with_server(() => play_in_turn("a", conversation(choice, grace, steps)))
}

test "a long run gets the model's replies, however its lines are split up" {
  choice = each(Choice.fixed(4), Choice.sliding(2, 3), Choice.gap(3), Choice.gap(6))
  exchanges = conversation(choice, each(0, 12), long_run(each(0..2)))
  with_server(() => {
    play_in_turn("in turn", exchanges)
    play_in_pieces("mid-line", exchanges, 37)
    play_in_pieces("at once", exchanges, 1 << 20)
  })
}

test "callers that stream the same keys at once each get the model's replies" {
  choices: List<Choice> = [:fixed(4), :sliding(2, 3), :gap(3)]
  callers = List.filled_by(3, i => conversation(choices[i], 6, long_run(i)[..20]))
  with_server(() => simulate(only: [], () => {
    _ = tasks.map_index(3, i => play_in_pieces("caller-{i}", callers[i], 100))
  }))
}
