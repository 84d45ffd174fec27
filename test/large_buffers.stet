// Runs watchers with 4 MB receive buffers on the built server. The system only shows that such a
// watcher is reading each time that it has emptied a large part of its buffer.
import net
import ./harness {
  Caller, check, check_cut_off, closing_lines, events_for, numbered_keys, open, read_to_end,
  watch_with_buffer, with_server,
}

// Reads at full speed. Also returns for how long in all it was kept waiting for a second or more.
fn read_timed(socket: net.Conn) -> (List<Text>, Duration) {
  var bytes = List<u8>(), delay = 0s
  loop {
    start = Clock.monotonic()
    if Net.read(socket, edit bytes, 1 << 16) is not :ok(_) { break }
    waited = Clock.monotonic() - start
    if waited >= 1s { delay += waited }
  }

  (bytes.utf8_lossy().lines().map(line => "{line}") + ["closed"], delay)
}

fn end_a_deep_stream(edit feeder: Caller) -> List<Text> {
  keys = numbered_keys(200_000, key_size: 200)
  lines = closing_lines(keys)
  check("a feeder", feeder.ask(events_for(keys) + "END\n"), ["END"])
  lines
}

fn read_steadily_alone(port: net.Port) {
  var feeder = open(port, "FEED deep i FIXED 10 0", ["OK 0"])
  steady = watch_with_buffer(port, "deep", 4 << 20)
  lines = end_a_deep_stream(edit feeder)
  check("a steady watcher", read_to_end(steady.socket, 200_000, slow_for: 40s), lines)
}

fn stop_beside_a_fast_watcher(port: net.Port) {
  var feeder = open(port, "FEED deep i FIXED 10 0", ["OK 0"])
  stopped = watch_with_buffer(port, "deep", 4 << 20)
  fast = open(port, "WATCH deep", ["OK"])
  lines = end_a_deep_stream(edit feeder)
  (heard, delay) = read_timed(fast.socket)
  check("a fast watcher", heard, lines)
  if delay > 5s { panic("a fast watcher was held up for {delay}") }
  check_cut_off(stopped, lines)
}

fn main() {
  with_server("4G", port => {
    stop_beside_a_fast_watcher(port)
    read_steadily_alone(port)
  })
}
