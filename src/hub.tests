// Plays drawn acts through connections to the real main, and compares every line with the model.
import server/scenarios { close, wait }
import ./events { Event }
import ./model { Choice, Slack, choice_line }
import ./scene { heard, send, with_server }
import ./shared_model { Act, SharedModel, long_run }

with scenarios

data Play {
  model: SharedModel,
  choice: Text,
  connections: Map<Text, Text> = Map(),  // each feeder's latest
  connection_count: Int = 0,
  watchers: List<(Text, Size)> = [],  // each with how many of the model's lines had been told
  minutes: Int = 0,
}

fn Play.new_connection(edit self) -> Text {
  @connection_count += 1
  "caller {@connection_count}"
}

fn Play.feed(edit self, who: Str) {
  replaced = if @model.is_connected(who) { @connections.get(who) } else { none }
  connection = @new_connection()
  expect send(connection, ["FEED shop {who} {@choice}"]) == ["OK {@model.feed(who)}"]
  if replaced is some(earlier) { expect heard(earlier) == ["BYE replaced", "closed"] }
  @connections[who] = connection
}

fn Play.connection_of(edit self, who: Str) -> Text {
  if not @model.is_connected(who) { @feed(who) }
  @connections.get(who) else panic("it's connected")
}

fn Play.act(edit self, act: Act) {
  match act {
    :feed(who) => @feed(who.name)
    :event(who, name, lag, value) => {
      connection = @connection_of(who.name)
      event = Event { key: name.name, time: @model.base(who.name) - lag, value }
      line = "EVENT {event.key} {event.time} {value}"
      replies: List<Text> = if @model.event(who.name, event) { [] } else { ["LATE {line}"] }
      expect send(connection, [line]) == replies
    }
    :bad_event(who) => {
      expect send(@connection_of(who.name), ["EVENT k"]) == ["ERR bad_arguments EVENT k"]
      _ = @model.event(who.name, none)
    }
    :mark(who, leap) => {
      connection = @connection_of(who.name)
      marker = @model.base(who.name) + leap
      expect send(connection, ["MARK {marker}"]) == ["MARK {@model.mark(who.name, marker)}"]
    }
    :end(who) => {
      expect send(@connection_of(who.name), ["END"]) == ["END", "closed"]
      @model.end(who.name)
    }
    :drop(who) => {
      close(@connection_of(who.name))
      @model.drop(who.name)
      wait(10ms)
    }
    // After an hour, a silent feeder would be closed, which the model doesn't know.
    :wait_six_minutes => if @minutes < 48 {
      wait(6m)
      @minutes += 6
      @model.wait(6)
    }
    :watch => {
      connection = @new_connection()
      expect send(connection, ["WATCH shop"]) == @model.greeting()
      @watchers.push((connection, @model.told.size))
    }
  }
}

fn play(choice: Choice, grace: Int, acts: [Act]) {
  var run = Play { model: SharedModel.new(choice, grace), choice: choice_line(choice, grace) }
  for act in [Act.feed(:p), Act.watch] { run.act(act) }
  for act in acts {
    run.act(act)
    if run.model.is_over { break }
  }

  ending: List<Text> = if run.model.is_over { ["closed"] } else { [] }
  for (connection, since) in run.watchers {
    expect heard(connection) == run.model.told[since..] + ending
  }
}

test "feeders and watchers get the model's lines" (choice: Choice, grace: Slack, acts: List<Act>) {
  with_server(() => play(choice, grace, acts))
}

test "feeders and watchers get the model's lines in long runs" {
  choices: List<Choice> = [:fixed(4), :sliding(2, 3), :gap(3), :gap(6)]
  seed = each(0..16)
  with_server(() => play(choices[seed % 4], [0, 5, 12][seed % 3], long_run(seed, 120)))
}
