// Checks which slow watchers the built server keeps, and how long they can hold up anyone else.
import net
import tasks
import ./harness {
  Caller, check, check_was_dropped, connect, events_for, fixed_windows, hear, notices,
  numbered_keys, open, read_to_end, watch_with_buffer, with_server,
}

// On a server with 256 MB, either kind of notice is more than a watcher may fall behind by.
fn long_keys() -> List<Text> { numbered_keys(20_000, key_size: 256) }

fn start_stream(port: net.Port, name: Str) -> Caller {
  var feeder = open(port, "FEED {name} a FIXED 10 5", ["OK 0"])
  check("a feeder", feeder.ask(events_for(long_keys()) + "MARK 0\n"), ["MARK 0"])
  feeder
}

fn results() -> List<Text> {
  notices(["RESULT"], fixed_windows(long_keys())) + ["MARK 10"]
}

// None of these waits for the paused watcher for as long as four seconds.
type Company =
  | quiet_feeder
  | paused_watcher
  | watcher_with_nothing_due
  | watcher_that_leaves
  | feeder_that_is_replaced
  | feeder_that_comes_late

fn pause_in_company(port: net.Port, company: Company) {
  name = company.name
  var feeder = start_stream(port, name)
  var other: Caller? = none
  if company is :paused_watcher | :watcher_with_nothing_due | :watcher_that_leaves {
    other = open(port, "WATCH {name}", ["MARK 0", "OK"])
  }

  var paused = connect(port), lines = results()
  if company is :watcher_with_nothing_due and edit other is some(follower) {
    // The paused watcher is a newcomer, in the middle of its greeting.
    feeder.socket.add("MARK 10\n")
    hear(edit follower, name, lines)
    paused.socket.add("WATCH {name}\n")
    lines.push("OK")
  } else {
    paused = open(port, "WATCH {name}", ["MARK 0", "OK"])
    feeder.socket.add("MARK 10\n")
  }

  hear(edit feeder, name, ["MARK 10"])
  if company is :watcher_that_leaves and other.take() is some(leaver) {
    _ = tasks.limit_waits(1s, () => read_to_end(leaver.socket))
    net.reset(leaver.socket)  // After a plain close, it might still be reading.
  } else if company is :feeder_that_is_replaced {
    feeder.socket.add("MARK 0\n")
    _ = tasks.sleep(1s)
    _ = open(port, "FEED {name} a FIXED 10 5", ["OK 20000"])
  }

  _ = tasks.sleep(6s)
  if company is :feeder_that_comes_late { feeder.socket.add("MARK 0\n") }
  _ = tasks.sleep(1s)
  var readers: List<Caller> = [paused]
  if company is :paused_watcher and other.take() is some(twin) { readers.push(twin) }
  tasks.each(edit readers, (_, reader) => hear(edit reader, name, lines))
}

type Waiter = event | mark | grace | newcomer

// Each of these would be the next to hold up the stream, since their buffers differ.
fn stop_together(port: net.Port, waiter: Waiter) {
  name = waiter.name
  var feeder = open(port, "FEED {name} a FIXED 10 5", ["OK 0"])
  stopped = [4 << 10, 64 << 10, 200 << 10].map(size => watch_with_buffer(port, name, size))
  check("a feeder", feeder.ask(events_for(long_keys()) + "MARK 10\n"), ["MARK 10"])

  lines = results()
  start = Clock.monotonic()
  match waiter {
    :event => check(name, feeder.ask("EVENT k 11 1\nMARK 10\n"), ["MARK 10"])
    :mark => check(name, feeder.ask("MARK 10\n"), ["MARK 10"])
    :grace => check(name, feeder.ask("GRACE 6\n"), ["GRACE 6"])
    :newcomer => _ = open(port, "WATCH {name}", lines[..1])
  }

  delay = Clock.monotonic() - start
  if delay > 5s { panic("{name} was held up for {delay}") }
  for watcher in stopped { check_was_dropped(watcher, lines) }
}

// The feeder has to wait for over a megabyte of the watcher's lines.
fn read_while_a_feeder_waits(port: net.Port, rate: Int, is_kept: Bool) {
  name = "rate-{rate}"
  var feeder = start_stream(port, name)
  watcher = open(port, "WATCH {name}", ["MARK 0", "OK"])
  feeder.socket.add("MARK 10\nMARK 10\nEND\n")
  lines = results() + notices(["FINAL"], fixed_windows(long_keys())) + ["END"]
  reading = read_to_end(watcher.socket, rate, slow_for: 9s)
  if is_kept {
    reading.check_whole(name, lines)
  } else {
    if reading.ending is not :reset { panic("a watcher that reads {rate} bytes a second was kept") }
    reading.check_cut_off(name, lines)
  }

  hear(edit feeder, name, ["MARK 10", "MARK 10", "END"])
}

fn main() {
  with_server("256M", port => {
    _ = tasks.map(Company.all, company => pause_in_company(port, company))
  })

  with_server("256M", port => {
    _ = tasks.all(
      () => tasks.map(Waiter.all, waiter => stop_together(port, waiter)),
      () => read_while_a_feeder_waits(port, 110_000, is_kept: true),
      () => read_while_a_feeder_waits(port, 30_000, is_kept: false),
    )
  })
}
