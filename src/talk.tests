// Sends streams through a connection to the real main, and compares every reply with the model.
import tasks
import server/scenarios { wait, write_bytes }
import ./events { Event }
import ./model { Choice, Model, Slack, Step, choice_line, long_run }
import ./scene { with_server }

with scenarios

// A line, and the replies that the model gives for it.
data Exchange { line: Text, replies: List<Text> }

// A scene has no memory limit, so each step's room is ignored.
fn conversation(choice: Choice, grace: Int, steps: [Step]) -> List<Exchange> {
  var model = Model { choice, grace, marker: 0 }
  var exchanges: List<Exchange> = [
    Exchange { line: choice_line(choice, grace), replies: ["OK"] },
    Exchange { line: "MARK 0", replies: ["MARK 0"] },
  ]
  for step in steps {
    match step {
      :event(name, lag, value, _) => {
        event = Event { key: name.name, time: model.marker - lag, value }
        line = "EVENT {event.key} {event.time} {value}"
        replies: List<Text> = if model.is_in_time(event) {
          model.accept(event)
        } else {
          ["LATE {line}"]
        }

        exchanges.push(Exchange { line, replies })
      }
      :mark(leap) => {
        time = model.marker + leap
        notices = model.advance(time)
        exchanges.push(Exchange { line: "MARK {time}", replies: notices + ["MARK {model.marker}"] })
      }
      :grace(next) => {
        line = "GRACE {next}"
        exchanges.push(Exchange { line, replies: model.set_grace(next) + [line] })
      }
    }
  }

  exchanges.push(Exchange { line: "END", replies: model.advance(Int.max_value()) + ["END"] })
  exchanges
}

fn input_of(exchanges: [Exchange]) -> Text {
  exchanges.map(exchange => "{exchange.line}\n").join("")
}

fn output_of(exchanges: [Exchange]) -> Text {
  exchanges.flat_map(exchange => exchange.replies.map(reply => "{reply}\n")).join("")
}

// Waits for each line's replies before it sends the next, so none of them may be held back.
fn play_in_turn(connection: Str, exchanges: [Exchange]) {
  for exchange in exchanges {
    expect write_bytes(connection, input_of([exchange]), 1s).bytes().utf8() == output_of([exchange])
  }
}

// Sends all the lines in pieces of `piece_size` bytes, and reads until the server hangs up.
fn play_in_pieces(connection: Str, exchanges: [Exchange], piece_size: Size) {
  input = input_of(exchanges)
  var output = List<u8>(), is_closed = false
  for piece in input.bytes.chunks(piece_size) {
    reply = write_bytes(connection, piece, 1s)
    output.extend(reply.bytes())
    is_closed = reply.is_closed()
  }

  expect output.utf8() == output_of(exchanges)
  expect is_closed
}

test "each line gets the model's replies" (choice: Choice, grace: Slack, steps: List<Step>) {
  with_server(() => play_in_turn("a", conversation(choice, grace, steps)))
}

test "a long run gets the model's replies, however its lines are split up" {
  choice = each(Choice.fixed(4), Choice.sliding(2, 3), Choice.gap(3), Choice.gap(6))
  steps = long_run(each(0..2), changes_grace: each(false, true))
  exchanges = conversation(choice, each(0, 6, 12), steps)
  with_server(() => {
    play_in_turn("in turn", exchanges)
    play_in_pieces("mid-line", exchanges, 37)
    play_in_pieces("at once", exchanges, 1 << 20)
  })
}

test "callers that stream the same keys at once each get the model's replies" {
  choices: List<Choice> = [:fixed(4), :sliding(2, 3), :gap(3)]
  callers =
    List.filled_by(3, i => conversation(choices[i], 6, long_run(i, changes_grace: false)[..20]))
  with_server(() => simulate(only: [], () => {
    _ = tasks.map_index(3, i => play_in_pieces("caller-{i}", callers[i], 100))
  }))
}

// ## Replies that take many batches

// Two events, 100 apart, are in 600 windows each. With the longest key, each reply is over 160 KB.
fn wide_conversation() -> List<Exchange> {
  key = "k".repeat(256)
  results = lines_for("RESULT", key, -599, 0, "1 1 1 1")
  changes = lines_for("CORRECTION", key, -599, -100, "2 3 1 2")
  finals = lines_for("FINAL", key, -699, -600, "1 2 2 2")
    + lines_for("FINAL", key, -599, -100, "2 3 1 2")
    + lines_for("FINAL", key, -99, 0, "1 1 1 1")
  [
    Exchange { line: "SLIDING 600 1 2000", replies: ["OK"] },
    Exchange { line: "EVENT {key} 0 1", replies: [] },
    Exchange { line: "MARK 600", replies: results + ["MARK 600"] },
    Exchange {
      line: "EVENT {key} -100 2",
      replies: changes + lines_for("RESULT", key, -699, -600, "1 2 2 2"),
    },
    Exchange { line: "END", replies: finals + ["END"] },
  ]
}

// A line for each window of size 600, from the one that starts at `first` to the one at `last`.
fn lines_for(kind: Str, key: Str, first: Int, last: Int, totals: Str) -> List<Text> {
  List.filled_by(last - first + 1, i => "{kind} {key} {first + i} {first + i + 600} {totals}")
}

test "a reply that takes many batches has every line once, in order" {
  with_server(() => {
    play_in_turn("in turn", wide_conversation())
    play_in_pieces("at once", wide_conversation(), 1 << 20)
  })
}

// Sends all the lines, and reads none of the replies.
fn send_without_reading(connection: Str, exchanges: [Exchange]) {
  expect write_bytes(connection, input_of(exchanges), 0s).bytes().is_empty()
}

test "a caller that stops reading holds up nobody else, and misses nothing" {
  with_server(() => {
    send_without_reading("slow", wide_conversation())
    play_in_turn("other", wide_conversation())
    wait(55s)
    expect write_bytes("slow", "", 1s).bytes().utf8() == output_of(wide_conversation())
  })
}

test "a caller that reads nothing for a minute is cut off, and isn't told that it has everything" {
  with_server(() => {
    send_without_reading("slow", wide_conversation())
    wait(65s)
    reply = write_bytes("slow", "", 1s)
    expect reply.is_closed()
    expect output_of(wide_conversation()[..3]).bytes.starts_with(reply.bytes())
    expect not reply.bytes().contains("MARK")
  })
}
