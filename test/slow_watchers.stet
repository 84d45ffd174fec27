// Checks which slow watchers the built server keeps, and how long they can hold up anyone else.
import net
import sockets { Sockets }
import streams
import tasks
import ./harness {
  Caller, check, check_cut_off, closing_lines, events_for, hear, open, read_to_end, with_server,
}

// The system only shows that such a watcher is reading when it has emptied a part of its buffer.
fn watch_with_buffer(port: net.Port, stream: Str, buffer_size: Int) -> Caller {
  :ok(socket) = Sockets.open(:ipv4) else panic("there's no socket")
  _ = Sockets.set_option(socket, :receive_buffer, :number(buffer_size))
  if Sockets.connect(socket, "127.0.0.1", port) is not :connected { panic("it can't connect") }
  var watcher = Caller { socket, reader: streams.LineReader.new_fail_fast(2048) }
  watcher.socket.add("WATCH {stream}\n")
  hear(edit watcher, "a new watcher", ["OK"])
  watcher
}

// Reads at full speed. Also returns for how long in all it was kept waiting for a second or more.
fn read_timed(socket: net.Conn) -> (List<Text>, Duration) {
  var bytes = List<u8>(), delay = 0s
  loop {
    start = Clock.monotonic()
    if Net.read(socket, edit bytes, 1 << 16) is not :ok(_) { break }
    waited = Clock.monotonic() - start
    if waited >= 1s { delay += waited }
  }

  (bytes.utf8_lossy().lines().map(line => "{line}") + ["closed"], delay)
}

// ## Large receive buffers

fn end_a_deep_stream(edit feeder: Caller) -> List<Text> {
  keys = List.filled_by(200_000, i => i.zero_pad(200))
  lines = closing_lines(keys)
  check("a feeder", feeder.ask(events_for(keys) + "END\n"), ["END"])
  lines
}

fn read_steadily_alone(port: net.Port) {
  var feeder = open(port, "FEED deep i FIXED 10 0", ["OK 0"])
  steady = watch_with_buffer(port, "deep", 4 << 20)
  lines = end_a_deep_stream(edit feeder)
  check("a steady watcher", read_to_end(steady.socket, 200_000, slow_for: 40s), lines)
}

fn stop_beside_a_fast_watcher(port: net.Port) {
  var feeder = open(port, "FEED deep i FIXED 10 0", ["OK 0"])
  stopped = watch_with_buffer(port, "deep", 4 << 20)
  fast = open(port, "WATCH deep", ["OK"])
  lines = end_a_deep_stream(edit feeder)
  (heard, delay) = read_timed(fast.socket)
  check("a fast watcher", heard, lines)
  if delay > 5s { panic("a fast watcher was held up for {delay}") }
  check_cut_off(stopped, lines)
}

fn main() {
  with_server("4G", port => {
    stop_beside_a_fast_watcher(port)
    read_steadily_alone(port)
  })
}
