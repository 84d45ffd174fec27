// Floods the built server for 45 seconds while eight watchers read a large stream. This takes every
// core, so the gate doesn't run it. README.md says how to.
import net
import tasks
import ../test/harness {
  check, closing_lines, events_for, hear, open, read_to_end, sensors, with_server,
}

fn flood(socket: net.Conn) {
  events = "EVENT k 1 1\n".repeat(1000)
  tasks.idle_write_timeout(1m, () => {
    while Net.write(socket, events) is :sent {}
  })
}

fn watch_beside_floods(port: net.Port, flood_count: Size, windows: Str) {
  keys = sensors(100_000)
  var feeder = open(port, "FEED rush e FIXED 10 0", ["OK 0"])
  watchers = List.filled_by(8, _ => open(port, "WATCH rush", ["OK"]))
  check("a feeder", feeder.ask(events_for(keys) + "MARK 0\n"), ["MARK 0"])
  floods = List.filled_by(flood_count, _ => open(port, windows, ["OK"]))

  (heard, _, _) = tasks.all(
    () => tasks.map(watchers, watcher => read_to_end(watcher.socket)),
    () => {
      tasks.limit_waits(45s, () => { _ = tasks.map(floods, caller => flood(caller.socket)) })
      for caller in floods { net.reset(caller.socket) }
    },
    () => {
      _ = tasks.sleep(1s)
      feeder.socket.add("END\n")
    },
  )

  hear(edit feeder, "a feeder", ["END"])
  expected: List<Text> = ["MARK 0"] + closing_lines(keys)
  for reading in heard { reading.check_whole("a fast watcher", expected) }
}

fn main() {
  with_server("4G", port => watch_beside_floods(port, 500, "SLIDING 3600 60 0"))
  with_server("4G", port => watch_beside_floods(port, 200, "SLIDING 10000 1 0"))
}
