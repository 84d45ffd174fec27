// Checks that callers of the built server get their last lines, which only real sockets can lose.
import net
import tasks
import ./harness { check, closing_lines, events_for, open, read_to_end, sensors, with_server }

// ## Lines that are sent after the end

fn send_and_then_read(socket: net.Conn, line: Str) -> List<Text> {
  _ = tasks.sleep(2.8s)
  socket.add(line)
  _ = tasks.sleep(200ms)
  read_to_end(socket)
}

fn read_with_a_heartbeat(socket: net.Conn, rate: Int) -> List<Text> {
  tasks.cancel_when(
    () => read_to_end(socket, rate, slow_for: forever),
    () => {
      while tasks.sleep(2.5s) is :woke {
        if Net.write(socket, "PING\n") is :closed { panic("a heartbeat was refused") }
      }
    },
  )
}

fn ping_an_ended_stream(port: net.Port) {
  keys = sensors(5000)
  var feeder = open(port, "FEED beat a FIXED 10 0", ["OK 0"])
  paused = open(port, "WATCH beat", ["OK"])
  steady = open(port, "WATCH beat", ["OK"])
  check("a feeder", feeder.ask(events_for(keys) + "END\n"), ["END"])
  _ = tasks.all(
    () => check(
      "a paused watcher",
      send_and_then_read(paused.socket, "PING\n"),
      closing_lines(keys),
    ),
    () => check(
      "a steady watcher",
      read_with_a_heartbeat(steady.socket, 110_000),
      closing_lines(keys),
    ),
  )
}

fn mark_after_the_end(port: net.Port) {
  keys = sensors(5000)
  caller = open(port, "FIXED 10 0", ["OK"])
  caller.socket.add(events_for(keys) + "END\n")
  check("an unnamed stream", send_and_then_read(caller.socket, "MARK 0\n"), closing_lines(keys))
}

fn main() {
  with_server("4G", port => {
    _ = tasks.all(() => ping_an_ended_stream(port), () => mark_after_the_end(port))
  })
}
