// Plays drawn acts through connections to the real main, and compares every line with the model.
import tasks
import server/scenarios { close, wait, write_bytes }
import ./events { Event }
import ./model { Choice, Slack, choice_line }
import ./scene { heard, send, with_server }
import ./shared_model { Act, SharedModel, Who, long_run }

with scenarios

data Play {
  model: SharedModel,
  choice: Text,
  connections: Map<Text, Text> = Map(),  // each feeder's latest
  connection_count: Int = 0,
  watchers: List<(Text, Size)> = [],  // each with how many of the model's lines had been told
  minutes: Int = 0,
}

fn Play.new_connection(edit self) -> Text {
  @connection_count += 1
  "caller {@connection_count}"
}

fn Play.feed(edit self, who: Str) {
  replaced = if @model.is_connected(who) { @connections.get(who) } else { none }
  connection = @new_connection()
  expect send(connection, ["FEED shop {who} {@choice}"]) == ["OK {@model.feed(who)}"]
  if replaced is some(earlier) { expect heard(earlier) == ["BYE replaced", "closed"] }
  @connections[who] = connection
}

fn Play.connection_of(edit self, who: Str) -> Text {
  if not @model.is_connected(who) { @feed(who) }
  @connections.get(who) else panic("it's connected")
}

fn Play.act(edit self, act: Act) {
  match act {
    :feed(who) => @feed(who.name)
    :event(who, name, lag, value) => {
      connection = @connection_of(who.name)
      event = Event { key: name.name, time: @model.base(who.name) - lag, value }
      line = "EVENT {event.key} {event.time} {value}"
      replies: List<Text> = if @model.event(who.name, event) { [] } else { ["LATE {line}"] }
      expect send(connection, [line]) == replies
    }
    :bad_event(who) => {
      expect send(@connection_of(who.name), ["EVENT k"]) == ["ERR bad_arguments EVENT k"]
      _ = @model.event(who.name, none)
    }
    :mark(who, leap) => {
      connection = @connection_of(who.name)
      marker = @model.base(who.name) + leap
      expect send(connection, ["MARK {marker}"]) == ["MARK {@model.mark(who.name, marker)}"]
    }
    :grace(who, grace) => {
      expect send(@connection_of(who.name), ["GRACE {grace}"]) == ["GRACE {grace}"]
      @model.set_grace(grace)
    }
    :end(who) => {
      expect send(@connection_of(who.name), ["END"]) == ["END", "closed"]
      @model.end(who.name)
    }
    :drop(who) => {
      close(@connection_of(who.name))
      @model.drop(who.name)
      wait(10ms)
    }
    // After an hour, a silent feeder would be closed, which the model doesn't know.
    :wait_six_minutes => if @minutes < 48 {
      wait(6m)
      @minutes += 6
      @model.wait(6)
    }
    :watch => {
      connection = @new_connection()
      expect send(connection, ["WATCH shop"]) == @model.greeting()
      @watchers.push((connection, @model.told.size))
    }
  }
}

fn play(choice: Choice, grace: Int, acts: [Act]) {
  var run = Play { model: SharedModel.new(choice, grace), choice: choice_line(choice, grace) }
  for act in [Act.feed(:p), Act.watch] { run.act(act) }
  for act in acts {
    run.act(act)
    if run.model.is_over { break }
  }

  ending: List<Text> = if run.model.is_over { ["closed"] } else { [] }
  for (connection, since) in run.watchers {
    expect heard(connection) == run.model.told[since..] + ending
  }
}

test "feeders and watchers get the model's lines" (choice: Choice, grace: Slack, acts: List<Act>) {
  with_server(() => play(choice, grace, acts))
}

test "feeders and watchers get the model's lines in long runs" {
  choices: List<Choice> = [:fixed(4), :sliding(2, 3), :gap(3), :gap(6)]
  seed = each(0..16)
  acts = long_run(seed, 120, changes_grace: each(false, true))
  with_server(() => play(choices[seed % 4], [0, 5, 12][seed % 3], acts))
}

test "an abandoned stream's watchers get the model's lines, in whatever order its feeders leave" {
  choices: List<Choice> = [:fixed(4), :sliding(2, 3), :gap(3)]
  seed = each(0..6)
  (at, stride) = (each(0..3), each(1, 2))
  (first, second, last) = (Who.all[at], Who.all[(at + stride) % 3], Who.all[(at + 2 * stride) % 3])
  acts = long_run(seed, 30, changes_grace: true)
      .filter(act => act is not :wait_six_minutes | :end(_))
    + Who.all.map(who => Act.feed(who))
    + [if seed % 2 == 0 { Act.end(first) } else { Act.drop(first) }, Act.drop(second)]
    + [Act.wait_six_minutes, Act.drop(last), Act.wait_six_minutes, Act.watch, Act.wait_six_minutes]
  with_server(() => play(choices[seed % 3], [0, 5][seed / 3], acts))
}

// ## Callers that act at the same time

// Sends twelve events, up to three on each connection. It moves to the next without waiting for
// replies, so the last ones may be lost, and it resumes from the count that it's given.
fn feed_in_relays(who: Int) {
  var handled = 0, sent = 0
  for relay in 0..30 {
    connection = "feeder {who}.{relay}"
    [reply] = send(connection, ["FEED shop {who} FIXED 10 100"]) else panic("FEED has one reply")
    count = reply.strip_prefix("OK ")?.to_int() else panic("FEED was refused")
    expect handled <= count <= sent
    handled = count
    if handled == 12 {
      expect send(connection, ["END"]) == ["END", "closed"]
      return
    }

    sent = min(handled + 3, 12)
    values = List.filled_by(sent - handled, i => 1 << (12 * who + handled + i))
    _ = write_bytes(connection, values.map(value => "EVENT k 1 {value}\nMARK 10\n").join(""), 0s)
    wait(50ms)
    if relay % 2 == 0 { close(connection) }
  }

  panic("the feeder's events are never handled")
}

test "feeders that reconnect and watchers that arrive, all at once, agree on the totals" {
  with_server(() => {
    _ = send("first", ["FEED shop first FIXED 10 100", "EVENT k 1 0", "MARK 10"])
    greetings = simulate(
      only: [],
      () => tasks.all(
        () => tasks.map_index(3, i => {
          wait(200ms * i)
          send("watcher {i}", ["WATCH shop"])
        }),
        () => tasks.each_index(3, who => feed_in_relays(who)),
      ).0,
    )

    _ = send("first", ["END"])
    for i, greeting in greetings {
      lines = greeting + heard("watcher {i}")
      expect lines[0].starts_with("RESULT k 0 10 ") and lines[1..3] == ["MARK 10", "OK"]
      expect lines.last_items(3) == ["FINAL k 0 10 37 {(1 << 36) - 1} 0 {1 << 35}", "END", "closed"]

      // Each correction is for one more event than the line before it.
      counts = (lines[..1] + lines[3..lines.size - 3]).map(line => line.words().get(4)?.to_int())
      expect counts == List.filled_by(counts.size, back => some(37 - back)).reversed()
    }
  })
}

test "feeders that change the grace and send stragglers at once get one final total" {
  with_server(() => {
    for who in 0..3 {
      _ = send("feeder {who}", ["FEED shop {who} FIXED 10 100", "MARK 10"])
    }

    _ = send("feeder 0", ["EVENT k 1 1"])
    _ = send("w", ["WATCH shop"])
    replies = simulate(only: [], () => tasks.map_index(3, who => {
      send("feeder {who}", ["EVENT k 1 1", "GRACE {who}"])
        + send("feeder {who}", ["GRACE 50", "EVENT k 1 1"])
    }))

    late = "LATE EVENT k 1 1"
    for who, lines in replies {
      expect lines.filter(line => line != late) == ["GRACE {who}", "GRACE 50"]
    }

    count = 7 - replies.sum(lines => lines.count(line => line == late))
    corrections = List.filled_by(count - 1, i => "CORRECTION k 0 10 {i + 2} {i + 2} 1 1")
    expect heard("w") == corrections + ["FINAL k 0 10 {count} {count} 1 1"]
  })
}
