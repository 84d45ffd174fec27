// What the scripts share: a built server, and callers that talk to it. The program's path is in
// PROGRAM, and a free port in PORT.
//
// A test that a simulation can run belongs in src/. Otherwise, put it in the first of these that
// fits:
// - last_lines.stet, if a caller sends more after the end, or the server itself stalls
// - stopped_watchers.stet, if a watcher stops reading for seconds
// - slow_watchers.stet, if a watcher keeps reading, but slowly
// - named_crowds.stet or crowds.stet, for named or unnamed streams that crowd a small server
// - named.stet or run.stet, for anything else about named or unnamed streams
import error
import exec
import net
import settings
import sockets { Sockets }
import streams
import tasks

// ## The server

pub fn with_server(memory: Str, scenario: fn(net.Port) fails error.Error) {
  with_process(memory, (port, _) => scenario(port))
}

pub fn with_process(memory: Str, scenario: fn(net.Port, exec.Child) fails error.Error) {
  program = Env.get("PROGRAM") else panic("PROGRAM isn't set")
  port = settings.port("PORT") else panic("PORT isn't set")
  command = exec.any_program("env", [
    "STET_MEMORY={memory}",
    copy Str(program),
    "--listen",
    "127.0.0.1:{port}",
  ])
  :started(server) = exec.start(command, exec.Start { output: :pipe, error: :inherit })
    else panic("the server didn't start")
  if Exec.stream(server, :output)?.next() is none { panic("the server didn't start") }

  scenario(port, server)
  if exec.stop(server, :term, 10s) is not :exited(0) { panic("the server didn't stop cleanly") }
}

// ## Callers

pub data Caller { socket: net.Conn, reader: streams.LineReader }

pub fn connect(port: net.Port) -> Caller {
  Caller { socket: net.connect("127.0.0.1", port), reader: streams.LineReader.new_fail_fast(2048) }
}

// Returns the replies up to and including `last`, or until the server hangs up.
pub fn read_until(socket: net.Conn, edit reader: streams.LineReader, last: Str) -> List<Text> {
  var lines = List<Text>()
  while socket.next_line(edit reader) {
    lines.push(reader.line().utf8_lossy())
    if reader.line() == last.bytes { break }
  }

  lines
}

// Sends `input`, and reads the replies meanwhile. The last line has to be one that's repeated.
pub fn Caller.ask(edit self, input: Str) -> List<Text> {
  last = input.trim_end().cut_last('\n').1 else input.trim_end()
  tasks.all(() => read_until(@socket, edit @reader, last), () => @socket.add(input)).0
}

// Sends a whole stream on a new connection.
pub fn replies_to(port: net.Port, input: Str) -> List<Text> {
  var caller = connect(port)
  caller.ask(input)
}

pub fn check(name: Str, lines: [Text], expected: [Text]) {
  for at in 0..max(lines.size, expected.size) {
    line = lines.get(at) else "nothing"
    wanted = expected.get(at) else "nothing"
    if line != wanted { panic("{name}: line {at + 1} is {line}, and not {wanted}") }
  }
}

// Sends one line on a new connection, and checks the replies to it.
pub fn open(port: net.Port, line: Str, replies: [Text]) -> Caller {
  var caller = connect(port)
  caller.socket.add("{line}\n")
  hear(edit caller, line, replies)
  caller
}

pub fn hear(edit caller: Caller, name: Str, expected: [Text]) {
  last = expected.last() else panic("something is expected")
  check(name, read_until(caller.socket, edit caller.reader, last), expected)
}

pub fn watch_with_buffer(port: net.Port, stream: Str, buffer_size: Int) -> Caller {
  :ok(socket) = Sockets.open(:ipv4) else panic("there's no socket")
  _ = Sockets.set_option(socket, :receive_buffer, :number(buffer_size))
  if Sockets.connect(socket, "127.0.0.1", port) is not :connected { panic("it can't connect") }
  var watcher = Caller { socket, reader: streams.LineReader.new_fail_fast(2048) }
  watcher.socket.add("WATCH {stream}\n")
  hear(edit watcher, "a new watcher", ["OK"])
  watcher
}

// ## Reading to the end of a connection

pub type Hangup = closed | reset | timed_out

pub data Reading {
  lines: List<Text>,
  unfinished_line: Text,
  ending: Hangup,
  delay: Duration,  // the total of its waits that took a second or more
}

// Reads `rate` bytes a second for as long as `slow_for`, and then at full speed.
pub fn read_to_end(socket: net.Conn, rate: Int = 0, slow_for: Duration = 0s) -> Reading {
  start = Clock.monotonic()
  var bytes = List<u8>(), delay = 0s
  loop {
    now = Clock.monotonic()
    elapsed = now - start
    wanted = if elapsed < slow_for { rate * elapsed.ms() / 1000 - bytes.size } else { 1 << 16 }
    if wanted <= 0 {
      _ = tasks.sleep(20ms)
      continue
    }

    ending: Hangup = match Net.read(socket, edit bytes, wanted) {
      :ok(_) => {
        waited = Clock.monotonic() - now
        if waited >= 1s { delay += waited }
        continue
      }
      :closed => :closed
      :timed_out | :canceled => :timed_out
      else => :reset
    }

    var lines = bytes.utf8_lossy().split('\n').map(line => "{line}")
    unfinished_line = lines.pop() else panic("a split has at least one part")
    return Reading { lines, unfinished_line, ending, delay }
  }
}

// Checks that the caller got every line, and that the server then closed the connection.
pub fn Reading.check_whole(self, name: Str, expected: [Text]) {
  check(name, @lines, expected)
  if not @unfinished_line.is_empty() { panic("{name}: {@unfinished_line} came after the end") }
  if @ending is not :closed { panic("{name}: the connection was {@ending.name}") }
}

// Checks that the caller was hung up on, having had the first of its lines, and not all.
pub fn Reading.check_cut_off(self, name: Str, all: [Text]) {
  if @ending is :timed_out { panic("{name} is still connected") }
  if not 0 < @lines.size < all.size { panic("{name} got {@lines.size} lines") }
  check(name, @lines, all[..@lines.size])
}

// Checks that a watcher which has read nothing for a while has been cut off.
pub fn check_stopped_watcher(watcher: Caller, all: [Text]) {
  reading = tasks.limit_waits(10s, () => read_to_end(watcher.socket))
  reading.check_cut_off("a watcher that stopped reading", all)
}

// ## Events, and the notices that are expected for them

pub fn sensors(count: Size) -> List<Text> { List.filled_by(count, i => "sensor-{i.zero_pad(6)}") }

pub fn numbered_keys(count: Size, key_size: Size) -> List<Text> {
  List.filled_by(count, i => i.zero_pad(key_size))
}

pub fn events_for(keys: [Text]) -> Text { keys.map(key => "EVENT {key} 1 1\n").join("") }

// With no grace, or at the end, a window's final notice comes straight after its result.
pub const closing: [Str] = ["RESULT", "FINAL"]

// A notice of each kind for each window. A window is written as it is in a notice, from its key on.
pub fn notices(kinds: [Str], windows: [Text]) -> List<Text> {
  windows.flat_map(window => kinds.map(kind => "{kind} {window}"))
}

// Those of `events_for(keys)` on `FIXED 10`.
pub fn fixed_windows(keys: [Text]) -> List<Text> { keys.map(key => "{key} 0 10 1 1 1 1") }

// Those of `EVENT key 0 1` on `SLIDING size 1`, by end. The first key has had `first_count` such
// events, and the others one.
pub fn sliding_windows(keys: [Text], size: Int, first_count: Int = 1) -> List<Text> {
  var windows = List<Text>()
  for end in 1..=size {
    for at, key in keys {
      count = if at == 0 { first_count } else { 1 }
      windows.push("{key} {end - size} {end} {count} {count} 1 1")
    }
  }

  windows
}

// The last lines of a stream of `events_for(keys)` that ends.
pub fn closing_lines(keys: [Text]) -> List<Text> { notices(closing, fixed_windows(keys)) + ["END"] }

// ## Growing a stream

pub const unlimited = 1_000_000

// Sends `EVENT key 0 1` for one new key after another, until there are `max_keys` or one is
// refused. Returns the keys that were accepted, after those that it `had`. Its marker can't be
// past 0.
pub fn Caller.grow(
  edit self,
  key_size: Size = 256,
  max_keys: Int = unlimited,
  had: [Text] = [],
) -> List<Text> {
  var keys = copy had
  while keys.size < max_keys {
    key = keys.size.zero_pad(key_size)
    lines = @ask("EVENT {key} 0 1\nMARK 0\n")
    if lines != ["MARK 0"] {
      check("a growing stream", lines, ["ERR full EVENT {key} 0 1", "MARK 0"])
      break
    }

    keys.push(key)
  }

  keys
}
