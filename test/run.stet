// Runs the built server at its largest sizes, which a simulation can't show. The program's path is
// in PROGRAM, and a free port in PORT.
import error
import exec
import net
import settings
import streams
import tasks

// ## A caller

type Caller { socket: net.Conn, reader: streams.LineReader }

fn connect(port: net.Port) -> Caller {
  Caller { socket: net.connect("127.0.0.1", port), reader: streams.LineReader.new_fail_fast(2048) }
}

// Returns the replies up to and including `last`, or until the server hangs up.
fn read_until(socket: net.Conn, edit reader: streams.LineReader, last: Str) -> List<Text> {
  var lines = List<Text>()
  while socket.next_line(edit reader) {
    lines.push(reader.line().utf8_lossy())
    if reader.line() == last.bytes { break }
  }

  lines
}

// Sends `input`, and reads the replies meanwhile. The last line has to be one that's repeated.
fn Caller.ask(edit self, input: Str) -> List<Text> {
  last = input.trim_end().cut_last('\n').1 else input.trim_end()
  tasks.all(() => read_until(@socket, edit @reader, last), () => @socket.add(input)).0
}

// Sends a whole stream on a new connection.
fn replies_to(port: net.Port, input: Str) -> List<Text> {
  var caller = connect(port)
  caller.ask(input)
}

fn check(name: Str, lines: [Text], expected: [Text]) {
  for at in 0..max(lines.size, expected.size) {
    line = lines.get(at) else "nothing"
    wanted = expected.get(at) else "nothing"
    if line != wanted { panic("{name}: line {at + 1} is {line}, and not {wanted}") }
  }
}

// With no grace, a window's final notice comes straight after its result.
fn add_closed(edit lines: List<Text>, window: Str) {
  lines.push("RESULT {window}")
  lines.push("FINAL {window}")
}

// ## With plenty of memory

// A hundred events in 10,000 windows each fill a stream. Then only a new window is refused.
fn fill_a_stream(port: net.Port) {
  keys = List.filled_by(100, i => "key{i.zero_pad(2)}")
  var input = "SLIDING 10000 1 0\n"
  for key in keys { input.add("EVENT {key} 0 1\n") }
  input.add("EVENT extra 0 1\nEVENT key00 1 1\nEVENT key00 0 1\nEND\n")

  var expected: List<Text> = ["OK", "ERR full EVENT extra 0 1", "ERR full EVENT key00 1 1"]
  for end in 1..=10_000 {
    for key in keys {
      count = if key == "key00" { 2 } else { 1 }
      add_closed(edit expected, "{key} {end - 10_000} {end} {count} {count} 1 1")
    }
  }

  expected.push("END")
  check("a full stream", replies_to(port, input), expected)
}

// Windows arrive newest first and are reported. Then stragglers join them all into one.
fn join_many_windows(port: net.Port) {
  count = 100_000
  var input = "GAP 10 10000000\n"
  for i in reverse 0..count { input.add("EVENT k {i * 15} 1\n") }
  input.add("MARK {count * 15}\n")
  for i in 1..count { input.add("EVENT k {i * 15 - 7} 1\n") }
  input.add("END\n")

  windows = List.filled_by(count, i => "k {i * 15} {i * 15 + 10} 1 1 1 1")
  var expected: List<Text> = ["OK"], joined = windows[0]
  for window in windows { expected.push("RESULT {window}") }
  expected.push("MARK {count * 15}")
  for i in 1..count {
    expected += ["WITHDRAWAL {joined}", "WITHDRAWAL {windows[i]}"]
    joined = "k 0 {i * 15 + 10} {2 * i + 1} {2 * i + 1} 1 1"
    expected.push("RESULT {joined}")
  }

  expected += ["FINAL {joined}", "END"]
  check("joined windows", replies_to(port, input), expected)
}

fn serve_many_callers(port: net.Port) {
  replies = tasks.map_index(100, caller => {
    var input = "FIXED 60 0\n"
    for time in 0..600 { input.add("EVENT k {time} {caller}\n") }
    replies_to(port, input + "END\n")
  })

  for caller, lines in replies {
    var expected: List<Text> = ["OK"]
    for start in 0..600 by 60 {
      add_closed(edit expected, "k {start} {start + 60} 60 {60 * caller} {caller} {caller}")
    }

    check("caller {caller}", lines, expected + ["END"])
  }
}

// ## Short of memory

// The server has too little memory for these windows. It has to refuse some, and keep the others.
fn run_out_of_memory(port: net.Port) {
  keys = List.filled_by(1000, i => i.zero_pad(256))
  var input = "SLIDING 1000 1 0\n"
  for key in keys { input.add("EVENT {key} 0 1\n") }
  lines = replies_to(port, input + "END\n")

  refusals = lines.filter(line => line.starts_with("ERR"))
  kept = keys.filter(key => not refusals.has("ERR full EVENT {key} 0 1"))
  if refusals.is_empty() or kept.is_empty() { panic("{refusals.size} of 1000 were refused") }
  var expected: List<Text> = ["OK"]
  for key in keys {
    if not kept.has(key) { expected.push("ERR full EVENT {key} 0 1") }
  }

  for end in 1..=1000 {
    for key in kept {
      add_closed(edit expected, "{key} {end - 1000} {end} 1 1 1 1")
    }
  }

  expected.push("END")
  check("short of memory", lines, expected)
}

// ## The server

fn with_server(memory: Str, scenario: fn(net.Port) fails error.Error) {
  program = Env.get("PROGRAM") else panic("PROGRAM isn't set")
  port = settings.port("PORT") else panic("PORT isn't set")
  command = exec.any_program("env", [
    "STET_MEMORY={memory}",
    copy Str(program),
    "--listen",
    "127.0.0.1:{port}",
  ])
  :started(server) = exec.start(command, exec.Start { output: :pipe, error: :inherit })
    else panic("the server didn't start")
  if Exec.stream(server, :output)?.next() is none { panic("the server didn't start") }

  scenario(port)
  if exec.stop(server, :term, 10s) is not :exited(0) { panic("the server didn't stop cleanly") }
}

fn main() {
  with_server("2G", port => {
    fill_a_stream(port)
    join_many_windows(port)
    serve_many_callers(port)
  })

  with_server("200M", port => run_out_of_memory(port))
}
