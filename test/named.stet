// Runs named streams on the built server, for what a simulation can't show.
import net
import tasks
import ./harness { Caller, check, connect, read_until, replies_to, with_server }

// Sends one line on a new connection, and checks the replies to it.
fn open(port: net.Port, line: Str, replies: [Text]) -> Caller {
  var caller = connect(port)
  caller.socket.add("{line}\n")
  hear(edit caller, line, replies)
  caller
}

fn hear(edit caller: Caller, name: Str, expected: [Text]) {
  last = expected.last() else panic("something is expected")
  check(name, read_until(caller.socket, edit caller.reader, last), expected)
}

// ## Watchers that close their sending side

fn watch_half_closed(port: net.Port) {
  var feeder = open(port, "FEED shop a FIXED 10 0", ["OK 0"])
  var watcher = open(port, "WATCH shop", ["OK"])
  Net.shutdown(watcher.socket)
  _ = tasks.sleep(1200ms)
  check("a feeder", feeder.ask("EVENT k 1 1\nEND\n"), ["END"])
  hear(edit watcher, "a half-closed watcher", [
    "RESULT k 0 10 1 1 1 1",
    "FINAL k 0 10 1 1 1 1",
    "END",
  ])
}

// Far more of them come and go than the server has places for, and the stream sends them nothing.
fn come_and_go(port: net.Port) {
  var feeder = open(port, "FEED quiet a FIXED 10 0", ["OK 0"])
  for _ in 0..1000 { _ = open(port, "WATCH quiet", ["OK"]) }
  check("a later caller", replies_to(port, "GAP 1 0\nEND\n"), ["OK", "END"])
  check("a quiet feeder", feeder.ask("END\n"), ["END"])
}

fn main() {
  with_server("16M", port => {
    watch_half_closed(port)
    come_and_go(port)
  })
}
