// Runs named streams on the built server, for what a simulation can't show.
import net
import tasks
import ./harness {
  Caller, check, connect, events_for, fixed_windows, hear, notices, numbered_keys, open, read_until,
  replies_to, with_server,
}

// ## Watchers that close their sending side

fn watch_half_closed(port: net.Port) {
  var feeder = open(port, "FEED shop a FIXED 10 0", ["OK 0"])
  var watcher = open(port, "WATCH shop", ["OK"])
  Net.shutdown(watcher.socket)
  _ = tasks.sleep(1200ms)
  check("a feeder", feeder.ask("EVENT k 1 1\nEND\n"), ["END"])
  hear(edit watcher, "a half-closed watcher", [
    "RESULT k 0 10 1 1 1 1",
    "FINAL k 0 10 1 1 1 1",
    "END",
  ])
}

// Far more of them come and go than the server has places for, and the stream sends them nothing.
fn come_and_go(port: net.Port) {
  var feeder = open(port, "FEED quiet a FIXED 10 0", ["OK 0"])
  for _ in 0..1000 { _ = open(port, "WATCH quiet", ["OK"]) }
  check("a later caller", replies_to(port, "GAP 1 0\nEND\n"), ["OK", "END"])
  check("a quiet feeder", feeder.ask("END\n"), ["END"])
}

// ## Large streams

// The stream ends while a newcomer, which has closed its sending side, is reading its greeting.
fn greet_with_a_million_windows(port: net.Port) {
  keys = numbered_keys(1_000_000, key_size: 6)
  var feeder = open(port, "FEED big h FIXED 10 5", ["OK 0"])
  check("a feeder", feeder.ask(events_for(keys) + "MARK 10\n"), ["MARK 10"])
  expected = notices(["RESULT"], fixed_windows(keys))
    + ["MARK 10", "OK"]
    + notices(["FINAL"], fixed_windows(keys))
    + ["END"]
  var watcher = open(port, "WATCH big", expected[..1])
  Net.shutdown(watcher.socket)
  feeder.socket.add("END\n")
  hear(edit watcher, "a newcomer", expected[1..])
  hear(edit feeder, "a feeder", ["END"])
}

fn shorten_the_grace_of_a_million_windows(port: net.Port) {
  keys = numbered_keys(1_000_000, key_size: 6)
  var feeder = open(port, "FEED vast s FIXED 10 100", ["OK 0"])
  check("a feeder", feeder.ask(events_for(keys) + "MARK 10\n"), ["MARK 10"])
  var watcher =
    open(port, "WATCH vast", notices(["RESULT"], fixed_windows(keys)) + ["MARK 10", "OK"])
  finals = notices(["FINAL"], fixed_windows(keys))
  feeder.socket.add("GRACE 0\n")
  hear(edit watcher, "a watcher", finals)
  hear(edit feeder, "a feeder", ["GRACE 0"])
  check("a feeder", feeder.ask("END\n"), ["END"])
  hear(edit watcher, "a watcher", ["END"])
}

// ## Several cores

// Sends all that's left of its events on each connection, which the next one replaces partway.
fn feed_in_relays(port: net.Port, who: Int, count: Int) {
  var earlier: Caller? = none
  loop {
    var caller = connect(port)
    caller.socket.add("FEED relay {who} FIXED 10 5\n")
    if not caller.socket.next_line(edit caller.reader) { panic("a feeder got no reply") }
    sent = caller.reader.line().strip_prefix("OK ")?.to_int() else panic("a feeder was refused")
    if edit earlier is some(replaced) { hear(edit replaced, "a replaced feeder", ["BYE replaced"]) }
    if sent == count { return check("a feeder", caller.ask("END\n"), ["END"]) }

    lines = List.filled_by(min(count - sent, 2000), i => "EVENT k{(sent + i) % 100} 1 {sent + i}\n")
    caller.socket.add(lines.join(""))
    earlier = caller
  }
}

// Each notice has to follow from the last one about its window, up to the exact totals.
fn watch_relays(port: net.Port, feeder_count: Int, count: Int) {
  var watcher = connect(port), counts = Map<Text, Int>(), finals = List<Text>()
  watcher.socket.add("WATCH relay\n")
  for line in read_until(watcher.socket, edit watcher.reader, "END") {
    [kind, key, _, _, number, ..] = line.words().list() else continue
    now = number.to_int() else panic("a count is a number")
    follows = match counts.get(key) {
      none => kind == "RESULT"
      some(last) => if kind == "FINAL" {
        now == last
      } else {
        kind == "CORRECTION" and now == last + 1
      }
    }

    if not follows { panic("{line} doesn't follow") }
    counts[key] = now
    if kind == "FINAL" { finals.push(line) }
  }

  expected = List.filled_by(100, key => {
    values = List.filled_by(count / 100, round => 100 * round + key)
    sum = feeder_count * values.sum()
    "FINAL k{key} 0 10 {feeder_count * values.size} {sum} {key} {count - 100 + key}"
  })

  check("totals", finals, expected.sorted())
}

fn relay_on_every_core(port: net.Port) {
  var first = open(port, "FEED relay first FIXED 10 5\nMARK 10", ["OK 0", "MARK 10"])
  _ = tasks.all(
    () => {
      _ = tasks.all(
        () => tasks.sleep(1s),
        () => tasks.each_index(6, who => feed_in_relays(port, who, 30_000)),
      )
      check("the first feeder", first.ask("END\n"), ["END"])
    },
    () => tasks.each_index(8, i => {
      _ = tasks.sleep(20ms * i)
      watch_relays(port, 6, 30_000)
    }),
  )
}

fn main() {
  with_server("2G", port => {
    greet_with_a_million_windows(port)
    shorten_the_grace_of_a_million_windows(port)
    relay_on_every_core(port)
  })

  with_server("16M", port => {
    watch_half_closed(port)
    come_and_go(port)
  })
}
