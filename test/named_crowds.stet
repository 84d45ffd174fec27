// Runs named streams on a built server that has little memory. A stream that it has taken on has to
// keep its windows, whatever its watchers and the other callers do.
import net
import tasks
import ./harness { Caller, check, connect, hear, notices, open, sliding_windows, with_server }

// Returns none if the server is too busy for it.
fn try_watching(port: net.Port) -> Caller? {
  var caller = connect(port)
  caller.socket.add("WATCH shop\n")
  if not caller.socket.next_line(edit caller.reader) { panic("a watcher got no reply") }
  if caller.reader.line() == "BYE busy" { return none }
  check("a new watcher", [caller.reader.line().utf8_lossy()], ["MARK 0"])
  hear(edit caller, "a new watcher", ["OK"])
  caller
}

// Watchers take every place that's left beside a full stream. They all fall behind at once.
fn crowd_with_watchers(port: net.Port) {
  var unnamed = open(port, "FIXED 10 0\nEVENT k 1 1", ["OK"])
  var feeder = open(port, "FEED shop a SLIDING 100 1 1000", ["OK 0"])
  keys = feeder.grow()
  var watchers = List<Caller>()
  while try_watching(port) is some(watcher) { watchers.push(watcher) }
  if watchers.size < 30 { panic("only {watchers.size} watchers fit") }

  // The earliest windows of all the keys take more than the system holds for a caller.
  expected = notices(["RESULT"], sliding_windows(keys, 100))[..20 * keys.size] + ["MARK 20"]
  check("a feeder", feeder.ask("MARK 20\n"), ["MARK 20"])
  _ = tasks.sleep(500ms)
  tasks.each(edit watchers, (_, watcher) => {
    for line in expected {
      hear(edit watcher, "a watcher in a crowd", [line])
      _ = tasks.yield_now()
    }
  })

  check("an unnamed stream", unnamed.ask("END\n"), [
    "RESULT k 0 10 1 1 1 1",
    "FINAL k 0 10 1 1 1 1",
    "END",
  ])
}

// Sends a FEED and drops the connection. Returns whether it was accepted.
fn feed_and_drop(port: net.Port, stream: Str, feeder: Str) -> Bool {
  line = "FEED {stream} {feeder} FIXED 10 0"
  var caller = connect(port)
  caller.socket.add("{line}\n")
  if not caller.socket.next_line(edit caller.reader) { panic("a feeder got no reply") }
  if caller.reader.line() == "OK 0" { return true }
  check("a new feeder", [caller.reader.line().utf8_lossy()], ["ERR full {line}"])
  false
}

// Names outlast their connections, so they can fill the server. A feeder that it knows still gets
// in.
fn crowd_with_names(port: net.Port) {
  _ = open(port, "FEED shop a FIXED 10 0\nEVENT k 1 1\nMARK 0", ["OK 0", "MARK 0"])
  for i in 0..=1000 {
    if feed_and_drop(port, "hall", i.zero_pad(256)) != (i < 1000) { panic("feeder {i + 1}") }
  }

  var count = 0
  while feed_and_drop(port, count.zero_pad(256), count.zero_pad(256)) { count += 1 }
  if count < 500 { panic("only {count} streams fit") }

  var watcher = open(port, "WATCH shop", ["MARK 0", "OK"])
  _ = open(port, "FEED shop a FIXED 10 0\nEND", ["OK 1", "END"])
  hear(edit watcher, "a watcher", ["RESULT k 0 10 1 1 1 1", "FINAL k 0 10 1 1 1 1", "END"])
}

fn main() {
  with_server("32M", port => crowd_with_watchers(port))
  with_server("16M", port => crowd_with_names(port))
}
