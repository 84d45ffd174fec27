// Runs watchers with 4 MB receive buffers on the built server. The system only shows that such a
// watcher is reading each time that it has emptied a large part of its buffer.
import net
import ./harness {
  Caller, check, check_was_dropped, closing_lines, events_for, numbered_keys, open, read_to_end,
  watch_with_buffer, with_server,
}

fn end_a_deep_stream(edit feeder: Caller) -> List<Text> {
  keys = numbered_keys(200_000, key_size: 200)
  lines = closing_lines(keys)
  check("a feeder", feeder.ask(events_for(keys) + "END\n"), ["END"])
  lines
}

fn read_steadily_alone(port: net.Port) {
  var feeder = open(port, "FEED deep i FIXED 10 0", ["OK 0"])
  steady = watch_with_buffer(port, "deep", 4 << 20)
  lines = end_a_deep_stream(edit feeder)
  read_to_end(steady.socket, 200_000, slow_for: 40s).check_whole("a steady watcher", lines)
}

fn stop_beside_a_fast_watcher(port: net.Port) {
  var feeder = open(port, "FEED deep i FIXED 10 0", ["OK 0"])
  stopped = watch_with_buffer(port, "deep", 4 << 20)
  fast = open(port, "WATCH deep", ["OK"])
  lines = end_a_deep_stream(edit feeder)
  reading = read_to_end(fast.socket)
  reading.check_whole("a fast watcher", lines)
  if reading.delay > 5s { panic("a fast watcher was held up for {reading.delay}") }
  check_was_dropped(stopped, lines)
}

fn main() {
  with_server("4G", port => {
    stop_beside_a_fast_watcher(port)
    read_steadily_alone(port)
  })
}
