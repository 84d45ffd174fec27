// Runs the built server at its largest sizes, which a simulation can't show.
import net
import tasks
import ./harness {
  Caller, check, closing, connect, fixed_windows, notices, numbered_keys, open, read_to_end,
  read_until, replies_to, sliding_windows, with_server,
}

// ## With plenty of memory

// A hundred events in 10,000 windows each fill a stream. Then only a new window is refused.
fn fill_a_stream(port: net.Port) {
  keys = List.filled_by(100, i => "key{i.zero_pad(2)}")
  var input = "SLIDING 10000 1 0\n"
  for key in keys { input.add("EVENT {key} 0 1\n") }
  input.add("EVENT extra 0 1\nEVENT key00 1 1\nEVENT key00 0 1\nEND\n")

  var expected: List<Text> = ["OK", "ERR full EVENT extra 0 1", "ERR full EVENT key00 1 1"]
  expected += notices(closing, sliding_windows(keys, 10_000, first_count: 2)) + ["END"]
  check("a full stream", replies_to(port, input), expected)
}

// If a change of grace had to visit every window, this would take hours.
fn keep_changing_the_grace(port: net.Port) {
  keys = numbered_keys(1_000_000, key_size: 6)
  graces = List.filled_by(100_000, i => "GRACE {1 + i % 1000}")
  var input = "GAP 10 5\n"
  for _, key in reverse keys { input.add("EVENT {key} 0 1\n") }
  input.add("MARK 10\n{graces.join("\n")}\nGRACE 0\nEND\n")

  var expected: List<Text> = ["OK"]
  expected += notices(["RESULT"], fixed_windows(keys)) + ["MARK 10"] + graces
  expected += notices(["FINAL"], fixed_windows(keys)) + ["GRACE 0", "END"]
  check("a changing grace", replies_to(port, input), expected)
}

// Windows arrive newest first and are reported. Then stragglers join them all into one.
fn join_many_windows(port: net.Port) {
  count = 100_000
  var input = "GAP 10 10000000\n"
  for i in reverse 0..count { input.add("EVENT k {i * 15} 1\n") }
  input.add("MARK {count * 15}\n")
  for i in 1..count { input.add("EVENT k {i * 15 - 7} 1\n") }
  input.add("END\n")

  windows = List.filled_by(count, i => "k {i * 15} {i * 15 + 10} 1 1 1 1")
  var expected: List<Text> = ["OK"], joined = windows[0]
  expected += notices(["RESULT"], windows) + ["MARK {count * 15}"]
  for i in 1..count {
    expected += ["WITHDRAWAL {joined}", "WITHDRAWAL {windows[i]}"]
    joined = "k 0 {i * 15 + 10} {2 * i + 1} {2 * i + 1} 1 1"
    expected.push("RESULT {joined}")
  }

  expected += ["FINAL {joined}", "END"]
  check("joined windows", replies_to(port, input), expected)
}

fn serve_many_callers(port: net.Port) {
  replies = tasks.map_index(100, caller => {
    var input = "FIXED 60 0\n"
    for time in 0..600 { input.add("EVENT k {time} {caller}\n") }
    replies_to(port, input + "END\n")
  })

  for caller, lines in replies {
    var expected: List<Text> = ["OK"]
    for start in 0..600 by 60 {
      expected += notices(closing, ["k {start} {start + 60} 60 {60 * caller} {caller} {caller}"])
    }

    check("caller {caller}", lines, expected + ["END"])
  }
}

// A scene can't close just the sending side of a connection.
fn stop_in_mid_line(port: net.Port) {
  var caller = connect(port)
  caller.socket.add("FIXED 10 5\nEVENT k 1 1\nMARK 10\nEND")
  Net.shutdown(caller.socket)
  lines = read_until(caller.socket, edit caller.reader, "END")
  check("a last line with no ending", lines, ["OK", "RESULT k 0 10 1 1 1 1", "MARK 10"])
}

// Closing the sending side isn't END, so nothing is heard of the window from -4 to 6.
fn stop_without_ending(port: net.Port) {
  caller = connect(port)
  caller.socket.add("SLIDING 10 4 0\nEVENT k -1 5\nEVENT k -3 -7\nMARK 2\n")
  Net.shutdown(caller.socket)
  read_to_end(caller.socket).check_whole("a stream with no END", [
    "OK",
    "RESULT k -12 -2 1 -7 -7 -7",
    "FINAL k -12 -2 1 -7 -7 -7",
    "RESULT k -8 2 2 -2 -7 5",
    "FINAL k -8 2 2 -2 -7 5",
    "MARK 2",
  ])
}

// ## Short of memory

fn open_sliding(port: net.Port, size: Int) -> Caller {
  open(port, "SLIDING {size} 1 0\nMARK 0", ["OK", "MARK 0"])
}

// Checks that a stream which has been refused still counts an event that needs no new window, and
// has lost nothing.
fn check_kept(edit caller: Caller, keys: [Text], size: Int) {
  var input = ""
  if keys.first() is some(key) { input.add("EVENT {key} 0 1\n") }
  expected = notices(closing, sliding_windows(keys, size, first_count: 2)) + ["END"]
  check("a stream that was full", caller.ask(input + "END\n"), expected)
}

// A large stream has taken all that it may. A small one still gets its thousand windows, and can
// have more once the large one has ended.
fn carry_on_beside_a_large_stream(port: net.Port, size: Int) {
  var large = open_sliding(port, size)
  large_keys = large.grow()
  if large_keys.size * size <= 1000 { panic("the large stream only got {large_keys.size} events") }
  var small = open_sliding(port, 100)
  var small_keys = small.grow()
  if small_keys.size < 10 { panic("the small stream only got {small_keys.size} events") }

  check_kept(edit large, large_keys, size)

  // The large stream is freed after its last reply, so the first tries may still be refused.
  goal = small_keys.size + 20
  var refusals = 0
  loop {
    small_keys = small.grow(max_keys: goal, had: small_keys)
    if small_keys.size == goal { break }
    refusals += 1
    if refusals > 100 { panic("the large stream's memory wasn't freed") }
    _ = tasks.sleep(100ms)
  }

  check_kept(edit small, small_keys, 100)
}

// Streams are added until one can't have any windows at all. None of them loses what it has.
fn fill_with_small_streams(port: net.Port) {
  var callers: List<(Caller, List<Text>)> = []
  loop {
    var caller = open_sliding(port, 100)
    keys = caller.grow()
    if keys.is_empty() { break }
    if callers.size > 0 and keys.size > 10 { panic("a later stream got {keys.size * 100} windows") }
    callers.push((caller, keys))
  }

  if callers.size < 3 { panic("only {callers.size} streams fit") }
  for edit filled in callers { check_kept(edit filled.0, filled.1, 100) }
}

// The server is full of streams that each have one key's `size` windows. They all correct every
// window at once, and are slow to read the corrections. None of them is stopped for lack of memory.
fn correct_everything_at_once(port: net.Port, key: Str, size: Int) {
  event = "EVENT {key} 0 1\n"
  mark = "MARK {size}\n"
  var callers = List<Caller>()
  loop {
    var caller = connect(port)
    lines = caller.ask("SLIDING {size} 1 {size}\n{event}{mark}")
    if lines.size != size + 2 {
      check("the last stream", lines, ["OK", "ERR full EVENT {key} 0 1", "MARK {size}"])
      break
    }

    callers.push(caller)
  }

  if callers.size < 4 { panic("only {callers.size} streams fit") }
  rounds = 2 + 10_000 / size  // This is more than the system holds for a caller that isn't reading.
  for caller in callers { caller.socket.add(event.repeat(rounds)) }
  _ = tasks.sleep(1s)

  var expected = List<Text>()
  for count in 2..=rounds + 1 {
    expected += notices(["CORRECTION"], sliding_windows([key], size, count))
  }

  expected.push("MARK {size}")
  for edit caller in callers { check("corrections", caller.ask(mark), expected) }
}

// Callers connect until there's no place for one. The others carry on, and make room as they leave.
fn turn_a_caller_away(port: net.Port) {
  var callers = List<Caller>()
  loop {
    var caller = connect(port)
    lines = caller.ask("FIXED 10 0\nEVENT k 1 {callers.size}\nMARK 0\n")
    if lines != ["OK", "MARK 0"] {
      check("caller {callers.size}", lines, ["BYE busy"])
      break
    }

    callers.push(caller)
    if callers.size > 800 { panic("nobody was turned away") }
  }

  if callers.size < 100 { panic("only {callers.size} callers fit") }
  while callers.pop() is some(last) {
    var caller = last
    expected = notices(closing, ["k 0 10 1 {callers.size} {callers.size} {callers.size}"])
    check("caller {callers.size}", caller.ask("END\n"), expected + ["END"])
  }

  check("a later caller", replies_to(port, "GAP 1 0\nEND\n"), ["OK", "END"])
}

// The server has too little memory for these windows. It has to refuse some, and keep the others.
fn run_out_of_memory(port: net.Port) {
  keys = numbered_keys(1000, key_size: 256)
  var input = "SLIDING 1000 1 0\n"
  for key in keys { input.add("EVENT {key} 0 1\n") }
  lines = replies_to(port, input + "END\n")

  refusals = lines.filter(line => line.starts_with("ERR"))
  kept = keys.filter(key => not refusals.has("ERR full EVENT {key} 0 1"))
  if refusals.is_empty() or kept.is_empty() { panic("{refusals.size} of 1000 were refused") }
  var expected: List<Text> = ["OK"]
  for key in keys {
    if not kept.has(key) { expected.push("ERR full EVENT {key} 0 1") }
  }

  expected += notices(closing, sliding_windows(kept, 1000)) + ["END"]
  check("short of memory", lines, expected)
}

fn main() {
  with_server("2G", port => {
    fill_a_stream(port)
    keep_changing_the_grace(port)
    join_many_windows(port)
    serve_many_callers(port)
    stop_in_mid_line(port)
    stop_without_ending(port)
  })

  with_server("200M", port => run_out_of_memory(port))
  with_server("32M", port => carry_on_beside_a_large_stream(port, 100))
  with_server("32M", port => carry_on_beside_a_large_stream(port, 10_000))
  with_server("32M", port => fill_with_small_streams(port))
  with_server("64M", port => correct_everything_at_once(port, "k".repeat(256), 10_000))
  with_server("32M", port => correct_everything_at_once(port, "k", 1000))
  with_server("16M", port => turn_a_caller_away(port))
}
