// Watchers of the built server that keep reading, but slowly. Those that stop are in
// stopped_watchers.stet.
import net
import tasks
import ./harness {
  check, closing_lines, events_for, fixed_windows, hear, notices, numbered_keys, open, read_to_end,
  watch_with_buffer, with_server,
}

// On a server with 256 MB, the feeder has to wait for over a megabyte of the watcher's lines.
fn read_while_a_feeder_waits(port: net.Port, rate: Int, is_kept: Bool) {
  name = "rate-{rate}"
  keys = numbered_keys(20_000, key_size: 256)
  var feeder = open(port, "FEED {name} a FIXED 10 5", ["OK 0"])
  check("a feeder", feeder.ask(events_for(keys) + "MARK 0\n"), ["MARK 0"])
  watcher = open(port, "WATCH {name}", ["MARK 0", "OK"])
  feeder.socket.add("MARK 10\nMARK 10\nEND\n")
  windows = fixed_windows(keys)
  lines = notices(["RESULT"], windows) + ["MARK 10"] + notices(["FINAL"], windows) + ["END"]
  reading = read_to_end(watcher.socket, rate, slow_for: 9s)
  if is_kept {
    reading.check_whole(name, lines)
  } else {
    if reading.ending is not :reset { panic("a watcher that reads {rate} bytes a second was kept") }
    reading.check_cut_off(name, lines)
  }

  hear(edit feeder, name, ["MARK 10", "MARK 10", "END"])
}

// The system only shows that a watcher with a 4 MB receive buffer is reading each time that it has
// emptied a large part of that buffer.
fn read_alone_with_a_large_buffer(port: net.Port) {
  keys = numbered_keys(200_000, key_size: 200)
  lines = closing_lines(keys)
  var feeder = open(port, "FEED deep i FIXED 10 0", ["OK 0"])
  steady = watch_with_buffer(port, "deep", 4 << 20)
  check("a feeder", feeder.ask(events_for(keys) + "END\n"), ["END"])
  read_to_end(steady.socket, 200_000, slow_for: 40s).check_whole("a steady watcher", lines)
}

fn main() {
  with_server("256M", port => {
    _ = tasks.all(
      () => read_while_a_feeder_waits(port, 110_000, is_kept: true),
      () => read_while_a_feeder_waits(port, 30_000, is_kept: false),
    )
  })

  with_server("4G", port => read_alone_with_a_large_buffer(port))
}
