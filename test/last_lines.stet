// Checks that callers of the built server get their last lines, which only real sockets can lose.
import exec
import net
import tasks
import ./harness {
  Caller, Reading, check, closing, closing_lines, connect, events_for, fixed_windows, notices,
  numbered_keys, open, read_to_end, sensors, with_process, with_server,
}

// ## Lines that are sent after the end

fn send_and_then_read(socket: net.Conn, line: Str) -> Reading {
  _ = tasks.sleep(2.8s)
  socket.add(line)
  _ = tasks.sleep(200ms)
  read_to_end(socket)
}

fn read_with_a_heartbeat(socket: net.Conn, rate: Int) -> Reading {
  tasks.cancel_when(
    () => read_to_end(socket, rate, slow_for: forever),
    () => {
      while tasks.sleep(2.5s) is :woke {
        if Net.write(socket, "PING\n") is :closed { panic("a heartbeat was refused") }
      }
    },
  )
}

fn ping_an_ended_stream(port: net.Port) {
  keys = sensors(5000)
  var feeder = open(port, "FEED beat a FIXED 10 0", ["OK 0"])
  paused = open(port, "WATCH beat", ["OK"])
  steady = open(port, "WATCH beat", ["OK"])
  check("a feeder", feeder.ask(events_for(keys) + "END\n"), ["END"])
  (after_pause, with_heartbeat) = tasks.all(
    () => send_and_then_read(paused.socket, "PING\n"),
    () => read_with_a_heartbeat(steady.socket, 110_000),
  )
  after_pause.check_whole("a paused watcher", closing_lines(keys))
  with_heartbeat.check_whole("a steady watcher", closing_lines(keys))
}

fn mark_after_the_end(port: net.Port) {
  keys = sensors(5000)
  caller = open(port, "FIXED 10 0", ["OK"])
  caller.socket.add(events_for(keys) + "END\n")
  send_and_then_read(caller.socket, "MARK 0\n")
    .check_whole("an unnamed stream", closing_lines(keys))
}

// ## Any ending, whatever the caller sends next

type Ending = own_end | unknown_command | line_too_long | feeder_end | replaced | watched_end

type Chatter = one_line | heartbeats | flood | half_close

// Returns a caller that has read none of its last lines, and those lines.
fn end_unread(port: net.Port, ending: Ending, name: Str, keys: [Text]) -> (Caller, List<Text>) {
  events = events_for(keys)
  feed = "FEED {name} a FIXED 10 0"
  marked = notices(closing, fixed_windows(keys)) + ["MARK 10"]
  late = keys.map(key => "LATE EVENT {key} 1 1")
  (input, lines): (Text, List<Text>) = match ending {
    :own_end => ("{events}END\n", closing_lines(keys))
    :unknown_command => ("{events}MARK 10\nHELO\n", marked + ["BYE unknown_command"])
    :line_too_long => ("{events}MARK 10\n{"k".repeat(2000)}\n", marked + ["BYE line_too_long"])
    :feeder_end => ("{events}END\n", late + ["END"])
    :replaced => (events, late + ["BYE replaced"])
    :watched_end => ("{events}END\n", closing_lines(keys))
  }

  var caller = match ending {
    :own_end | :unknown_command | :line_too_long => open(port, "FIXED 10 0", ["OK"])
    :feeder_end | :replaced | :watched_end => open(port, "{feed}\nMARK 0", ["OK 0", "MARK 0"])
  }

  if ending is :watched_end {
    watcher = open(port, "WATCH {name}", ["MARK 0", "OK"])
    check("a feeder", caller.ask(input), ["END"])
    return (watcher, lines)
  }

  if ending is :feeder_end | :replaced { check("a feeder", caller.ask("MARK 10\n"), ["MARK 10"]) }
  caller.socket.add(input)
  if ending is :replaced {
    _ = tasks.sleep(2s)
    _ = open(port, feed, ["OK {keys.size}"])
  }

  (caller, lines)
}

fn chat(socket: net.Conn, chatter: Chatter) {
  match chatter {
    :one_line => {
      _ = tasks.sleep(2.8s)
      socket.add("PING\n")
    }
    :heartbeats => for _ in 0..10 {
      _ = tasks.sleep(1s)
      socket.add("PING\n")
    }
    // This is more than the system holds, so the server has to take it before the caller reads.
    :flood => socket.add("EVENT k 1 1\n".repeat(1_000_000))
    :half_close => {
      socket.add("half a line")
      Net.shutdown(socket)
      _ = tasks.sleep(2.8s)
    }
  }

  _ = tasks.sleep(200ms)
}

// The replies for 4,000 keys are more than the caller's system takes, so some wait in the server's.
// Those for 50,000 are more than both hold.
fn chat_after_any_ending(port: net.Port) {
  var trials: List<(Ending, Chatter, Size)> = []
  for ending in Ending.all {
    count = if ending is :feeder_end | :replaced { 8000 } else { 4000 }
    for chatter in Chatter.all { trials.push((ending, chatter, count)) }
  }

  for ending in [Ending.own_end, Ending.watched_end] {
    for chatter in [Chatter.one_line, Chatter.flood, Chatter.half_close] {
      trials.push((ending, chatter, 50_000))
    }
  }

  _ = tasks.map(trials, ((ending, chatter, count)) => {
    name = "{ending.name}-{chatter.name}-{count}"
    (caller, lines) = end_unread(port, ending, name, sensors(count))
    chat(caller.socket, chatter)
    read_to_end(caller.socket).check_whole(name, lines)
  })
}

// Newcomers take every place that the server will give them, while the last lines are unread.
fn chat_on_a_full_server(port: net.Port) {
  keys = numbered_keys(500, key_size: 256)
  ended = [Ending.own_end, Ending.unknown_command, Ending.line_too_long, Ending.watched_end].map(
    ending => end_unread(port, ending, ending.name, keys)
  )
  _ = tasks.sleep(1500ms)

  var newcomers = List<Caller>()
  loop {
    var caller = connect(port)
    if caller.ask("FIXED 10 0\nMARK 0\n") == ["BYE busy"] { break }
    newcomers.push(caller)
  }

  for (caller, lines) in ended {
    caller.socket.add("PING\n")
    _ = tasks.sleep(100ms)
    read_to_end(caller.socket).check_whole("a caller on a full server", lines)
  }
}

// ## A server that's slow itself

// However a server is kept busy, a connection just waits longer for its turn. So this freezes the
// whole process, for longer than a watcher's allowance and then many times in a row. The watchers
// read at different rates, and there's little room to fall behind, so they wait for each other.
fn watch_a_frozen_server(port: net.Port, server: exec.Child) {
  keys = numbered_keys(20_000, key_size: 256)
  var feeder = open(port, "FEED ice a FIXED 10 0", ["OK 0"])
  rates = [1_000_000, 2_000_000, 5_000_000, 1_000_000_000]
  watchers = rates.map(rate => (open(port, "WATCH ice", ["OK"]), rate))
  check("a feeder", feeder.ask(events_for(keys) + "END\n"), ["END"])

  (heard, _) = tasks.all(
    () => tasks.map(watchers, ((watcher, rate)) => read_to_end(watcher.socket, rate, forever)),
    () => for freeze in [4.5s, 900ms, 900ms, 900ms, 900ms, 900ms] {
      _ = tasks.sleep(if freeze > 1s { 500ms } else { 1ms })
      _ = Exec.signal(server, :stop, group: false)
      _ = tasks.sleep(freeze)
      _ = Exec.signal(server, :cont, group: false)
    },
  )

  for reading in heard {
    reading.check_whole("a watcher of a frozen server", closing_lines(keys))
  }
}

fn main() {
  with_server("4G", port => {
    _ = tasks.all(() => ping_an_ended_stream(port), () => mark_after_the_end(port))
    chat_after_any_ending(port)
  })

  with_server("16M", port => chat_on_a_full_server(port))
  with_process("64M", (port, server) => watch_a_frozen_server(port, server))
}
