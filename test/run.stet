// Runs the built server at its largest sizes, which a simulation can't show. The program's path is
// in PROGRAM, and a free port in PORT.
import error
import exec
import net
import settings
import tasks

// What a caller got: how many lines of each kind, and the sum of the final windows' sums.
data Summary { lines: Map<Text, Int> = Map(), final_sum: Int = 0 }

fn Summary.count(edit self, line: Str) {
  words = line.words().list()
  @lines.increment(if words[0] == "ERR" { "ERR {words[1]}" } else { "{words[0]}" })
  if words[0] == "FINAL" {
    @final_sum += words[5].to_int() else panic("no sum in {line}")
  }
}

fn read_to_end(socket: net.Conn) -> Summary {
  var summary = Summary {}, pending = List<u8>()
  while socket.next() is some(piece) {
    pending.extend(piece)
    whole = (pending.find_last('\n') else continue) + 1
    for line in pending[..whole].utf8_lossy().lines() { summary.count(line) }
    pending.remove_range(0, whole)
  }

  summary
}

// Sends `input` on a new connection, and reads the replies meanwhile.
fn summarize(port: net.Port, input: Str) -> Summary {
  socket = net.connect("127.0.0.1", port)
  tasks.all(() => socket.add(input), () => read_to_end(socket)).1
}

fn check(name: Str, summary: Summary, lines: [(Text, Int)], final_sum: Int) {
  expected = Summary { lines: Map.of_pairs([("OK", 1), ("END", 1)] + lines), final_sum }
  if summary != expected { panic("{name}: got {summary}, and not {expected}") }
}

// A hundred events in 10,000 windows each fill a stream. Then only a new window is refused.
fn fill_a_stream(port: net.Port) {
  var input = "SLIDING 10000 1 0\n"
  for i in 0..100 { input.add("EVENT key{i} 0 1\n") }
  input.add("EVENT extra 0 1\nEVENT key0 0 1\nEND\n")
  lines: List<(Text, Int)> = [("ERR full", 1), ("RESULT", 1_000_000), ("FINAL", 1_000_000)]
  check("a full stream", summarize(port, input), lines, 1_010_000)
}

// Windows arrive newest first and are reported. Then stragglers join them all into one.
fn join_many_windows(port: net.Port) {
  count = 100_000
  var input = "GAP 10 10000000\n"
  for i in reverse 0..count { input.add("EVENT k {i * 15} 1\n") }
  input.add("MARK {count * 15}\n")
  for i in 1..count { input.add("EVENT k {i * 15 - 7} 1\n") }
  input.add("END\n")
  lines: List<(Text, Int)> = [
    ("MARK", 1),
    ("RESULT", 2 * count - 1),
    ("WITHDRAWAL", 2 * (count - 1)),
    ("FINAL", 1),
  ]
  check("joined windows", summarize(port, input), lines, 2 * count - 1)
}

fn serve_many_callers(port: net.Port) {
  summaries = tasks.map_index(100, caller => {
    var input = "FIXED 60 0\n"
    for time in 0..600 { input.add("EVENT k {time} {caller}\n") }
    summarize(port, input + "END\n")
  })

  for caller, summary in summaries {
    check("caller {caller}", summary, [("RESULT", 10), ("FINAL", 10)], 600 * caller)
  }
}

// The server has too little memory for these windows. It has to refuse some, and keep the others.
fn run_out_of_memory(port: net.Port) {
  var input = "SLIDING 1000 1 0\n"
  for i in 0..1000 { input.add("EVENT {i.zero_pad(256)} 0 1\n") }
  summary = summarize(port, input + "END\n")
  refused = summary.lines.get("ERR full") else panic("nothing was refused: {summary}")
  kept = (1000 - refused) * 1000
  check(
    "short of memory",
    summary,
    [("ERR full", refused), ("RESULT", kept), ("FINAL", kept)],
    kept,
  )
}

fn with_server(memory: Str, scenario: fn(net.Port) fails error.Error) {
  program = Env.get("PROGRAM") else panic("PROGRAM isn't set")
  port = settings.port("PORT") else panic("PORT isn't set")
  command = exec.any_program("env", [
    "STET_MEMORY={memory}",
    copy Str(program),
    "--listen",
    "127.0.0.1:{port}",
  ])
  :started(server) = exec.start(command, exec.Start { output: :pipe, error: :inherit })
    else panic("the server didn't start")
  if Exec.stream(server, :output)?.next() is none { panic("the server didn't start") }

  scenario(port)
  if exec.stop(server, :term, 10s) is not :exited(0) { panic("the server didn't stop cleanly") }
}

fn main() {
  with_server("2G", port => {
    fill_a_stream(port)
    join_many_windows(port)
    serve_many_callers(port)
  })

  with_server("200M", port => run_out_of_memory(port))
}
