// Watchers of the built server that stop reading: which of them it keeps, and how long they can
// hold up anyone else. Those that keep reading are in slow_watchers.stet.
import net
import streams
import tasks
import ./harness {
  Caller, check, check_stopped_watcher, closing, closing_lines, connect, events_for, fixed_windows,
  hear, notices, numbered_keys, open, read_to_end, read_until, sliding_windows, watch_with_buffer,
  with_server,
}

// On a server with 256 MB, either kind of notice is more than a watcher may fall behind by.
fn long_keys() -> List<Text> { numbered_keys(20_000, key_size: 256) }

fn start_stream(port: net.Port, name: Str) -> Caller {
  var feeder = open(port, "FEED {name} a FIXED 10 5", ["OK 0"])
  check("a feeder", feeder.ask(events_for(long_keys()) + "MARK 0\n"), ["MARK 0"])
  feeder
}

fn results() -> List<Text> {
  notices(["RESULT"], fixed_windows(long_keys())) + ["MARK 10"]
}

// ## With nobody waiting

// None of these waits for the paused watcher for as long as four seconds.
type Company =
  | quiet_feeder
  | paused_watcher
  | watcher_with_nothing_due
  | watcher_that_leaves
  | feeder_that_is_replaced
  | feeder_that_comes_late

fn pause_in_company(port: net.Port, company: Company) {
  name = company.name
  var feeder = start_stream(port, name)
  var other: Caller? = none
  if company is :paused_watcher | :watcher_with_nothing_due | :watcher_that_leaves {
    other = open(port, "WATCH {name}", ["MARK 0", "OK"])
  }

  var paused = connect(port), lines = results()
  if company is :watcher_with_nothing_due and edit other is some(follower) {
    // The paused watcher is a newcomer, in the middle of its greeting.
    feeder.socket.add("MARK 10\n")
    hear(edit follower, name, lines)
    paused.socket.add("WATCH {name}\n")
    lines.push("OK")
  } else {
    paused = open(port, "WATCH {name}", ["MARK 0", "OK"])
    feeder.socket.add("MARK 10\n")
  }

  hear(edit feeder, name, ["MARK 10"])
  if company is :watcher_that_leaves and other.take() is some(leaver) {
    _ = tasks.limit_waits(1s, () => read_to_end(leaver.socket))
    net.reset(leaver.socket)  // After a plain close, it might still be reading.
  } else if company is :feeder_that_is_replaced {
    feeder.socket.add("MARK 0\n")
    _ = tasks.sleep(1s)
    _ = open(port, "FEED {name} a FIXED 10 5", ["OK 20000"])
  }

  _ = tasks.sleep(6s)
  if company is :feeder_that_comes_late { feeder.socket.add("MARK 0\n") }
  _ = tasks.sleep(1s)
  var readers: List<Caller> = [paused]
  if company is :paused_watcher and other.take() is some(twin) { readers.push(twin) }
  tasks.each(edit readers, (_, reader) => hear(edit reader, name, lines))
}

// ## With someone waiting

type Waiter = event | mark | grace | newcomer

// Each of these would be the next to hold up the stream, since their buffers differ.
fn stop_together(port: net.Port, waiter: Waiter) {
  name = waiter.name
  var feeder = open(port, "FEED {name} a FIXED 10 5", ["OK 0"])
  stopped = [4 << 10, 64 << 10, 200 << 10].map(size => watch_with_buffer(port, name, size))
  check("a feeder", feeder.ask(events_for(long_keys()) + "MARK 10\n"), ["MARK 10"])

  lines = results()
  start = Clock.monotonic()
  match waiter {
    :event => check(name, feeder.ask("EVENT k 11 1\nMARK 10\n"), ["MARK 10"])
    :mark => check(name, feeder.ask("MARK 10\n"), ["MARK 10"])
    :grace => check(name, feeder.ask("GRACE 6\n"), ["GRACE 6"])
    :newcomer => _ = open(port, "WATCH {name}", lines[..1])
  }

  delay = Clock.monotonic() - start
  if delay > 5s { panic("{name} was held up for {delay}") }
  for watcher in stopped { check_stopped_watcher(watcher, lines) }
}

// Like `hear`, and returns the longest wait for a line.
fn hear_timed(edit caller: Caller, expected: [Text]) -> Duration {
  var longest = 0s
  for line in expected {
    start = Clock.monotonic()
    hear(edit caller, "a watcher that keeps up", [line])
    longest = max(longest, Clock.monotonic() - start)
  }

  longest
}

// There's no memory for a watcher to fall behind, so the stream really has to wait for it.
fn stop_on_a_full_server(port: net.Port, is_newcomer: Bool) {
  var feeder = open(port, "FEED shop a SLIDING 100 1 100", ["OK 0"])
  keys = feeder.grow()
  results = notices(["RESULT"], sliding_windows(keys, 100)) + ["MARK 100"]
  finals = notices(["FINAL"], sliding_windows(keys, 100)) + ["MARK 200"]
  check("a feeder", feeder.ask("MARK 100\n"), ["MARK 100"])

  var reading = open(port, "WATCH shop", results + ["OK"])
  stopped = open(port, "WATCH shop", if is_newcomer { results[..1] } else { results + ["OK"] })
  feeder.socket.add("MARK 200\n")
  delay = hear_timed(edit reading, finals)
  if not 2s < delay < 5s { panic("the stream was held up for {delay}") }
  hear(edit feeder, "a feeder", ["MARK 200"])
  check("a feeder", feeder.ask("END\n"), ["END"])
  hear(edit reading, "a watcher that keeps up", ["END"])
  if not is_newcomer { check_stopped_watcher(stopped, finals) }
}

// The stopped watcher's own system takes 4 MB of its lines.
fn stop_with_a_large_buffer(port: net.Port) {
  keys = numbered_keys(200_000, key_size: 200)
  lines = closing_lines(keys)
  var feeder = open(port, "FEED deep i FIXED 10 0", ["OK 0"])
  stopped = watch_with_buffer(port, "deep", 4 << 20)
  fast = open(port, "WATCH deep", ["OK"])
  check("a feeder", feeder.ask(events_for(keys) + "END\n"), ["END"])

  reading = read_to_end(fast.socket)
  reading.check_whole("a fast watcher", lines)
  if reading.delay > 5s { panic("a fast watcher was held up for {reading.delay}") }
  check_stopped_watcher(stopped, lines)
}

// The stream is as large as it can be, so one more event is refused.
fn stop_during_a_million_windows(port: net.Port) {
  keys = numbered_keys(1_000_000, key_size: 6)
  var feeder = open(port, "FEED big h FIXED 10 0", ["OK 0"])
  var reading = open(port, "WATCH big", ["OK"])
  stopped = open(port, "WATCH big", ["OK"])
  expected = notices(closing, fixed_windows(keys)) + ["MARK 10"]
  (replies, _) = tasks.all(
    () => feeder.ask(events_for(keys) + "EVENT extra 1 1\nMARK 10\n"),
    () => {
      var reader = streams.LineReader.new_fail_fast(2048)
      check("a watcher", read_until(reading.socket, edit reader, "MARK 10"), expected)
    },
  )

  check("a feeder", replies, ["ERR full EVENT extra 1 1", "MARK 10"])
  _ = tasks.sleep(5s)
  check_stopped_watcher(stopped, expected)
  check("a feeder", feeder.ask("END\n"), ["END"])
  hear(edit reading, "a watcher", ["END"])
}

fn main() {
  with_server("256M", port => {
    _ = tasks.map(Company.all, company => pause_in_company(port, company))
  })

  with_server("256M", port => {
    _ = tasks.map(Waiter.all, waiter => stop_together(port, waiter))
  })

  with_server("32M", port => stop_on_a_full_server(port, is_newcomer: false))
  with_server("32M", port => stop_on_a_full_server(port, is_newcomer: true))
  with_server("4G", port => stop_with_a_large_buffer(port))
  with_server("2G", port => stop_during_a_million_windows(port))
}
