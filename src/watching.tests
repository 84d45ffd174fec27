import server/scenarios { checkpoint, close, send_sigterm, wait, write_bytes }
import ./scene { heard, send, with_server }

with scenarios

// ## Following a stream

test "watchers follow one stream's totals while its feeders drop, resume and end" {
  with_server(() => {
    expect send("A", ["FEED shop a FIXED 10 5"]) == ["OK 0"]
    expect send("B", ["FEED shop b FIXED 10 5"]) == ["OK 0"]
    expect send("W", ["WATCH shop"]) == ["OK"]
    expect send("A", ["EVENT k 1 2", "MARK 20"]) == ["MARK 20"]
    expect heard("W") == []
    expect send("B", ["EVENT k 3 5", "MARK 12"]) == ["MARK 12"]
    expect heard("W") == ["RESULT k 0 10 2 7 2 5", "MARK 12"]

    expect send("A", ["EVENT k 4 1"]) == []
    expect heard("W") == ["CORRECTION k 0 10 3 8 1 5"]
    expect send("X", ["WATCH shop"]) == ["RESULT k 0 10 3 8 1 5", "MARK 12", "OK"]

    expect send("B", ["EVENT k 15 4", "EVENT k x 1"]) == ["ERR bad_number EVENT k x 1"]
    close("B")
    expect send("A", ["MARK 30"]) == ["MARK 30"]
    expect send("C", ["FEED shop b FIXED 10 6"]) == ["ERR other_windows FEED shop b FIXED 10 6"]
    expect send("C", ["FEED shop b FIXED 10 5"]) == ["OK 3"]
    expect send("D", ["FEED shop b FIXED 10 5"]) == ["OK 3"]
    expect heard("C") == ["BYE replaced", "closed"]
    expect send("D", ["MARK 7"]) == ["MARK 12"]
    expect heard("W") == [] and heard("X") == []

    expect send("D", ["END"]) == ["END", "closed"]
    for watcher in ["W", "X"] {
      expect heard(watcher)
        == ["FINAL k 0 10 3 8 1 5", "RESULT k 10 20 1 4 4 4", "FINAL k 10 20 1 4 4 4", "MARK 30"]
    }

    expect send("A", ["EVENT k 19 1", "EVENT k 31 6", "END"])
      == ["LATE EVENT k 19 1", "END", "closed"]
    for watcher in ["W", "X"] {
      expect heard(watcher) == ["RESULT k 30 40 1 6 6 6", "FINAL k 30 40 1 6 6 6", "END", "closed"]
    }

    expect send("Y", ["WATCH shop"]) == ["ERR no_stream WATCH shop"]
  })
}

test "a greeting comes after the replies to earlier lines, with its keys in byte order" {
  with_server(() => {
    events = ["EVENT é 1 1", "EVENT a 1 2", "EVENT Z 1 3", "EVENT ab 1 4"]
    expect send("C", ["FEED order c FIXED 10 5"]) == ["OK 0"]
    expect send("C", events) == [] and send("C", ["MARK 10"]) == ["MARK 10"]
    expect send("D", ["WATCH nowhere", "MARK 3", "WATCH order"]) == [
      "ERR no_stream WATCH nowhere",
      "ERR no_windows MARK 3",
      "RESULT Z 0 10 1 3 3 3",
      "RESULT a 0 10 1 2 2 2",
      "RESULT ab 0 10 1 4 4 4",
      "RESULT é 0 10 1 1 1 1",
      "MARK 10",
      "OK",
    ]
  })
}

test "a greeting gives even the earliest time, and none for a new stream of the same name" {
  earliest = "MARK -4000000000000000000"
  with_server(() => {
    expect send("L", ["FEED dawn l GAP 10 5", "EVENT k 0 1", earliest]) == ["OK 0", earliest]
    expect send("M", ["WATCH dawn"]) == [earliest, "OK"]
    expect send("L", ["END"]) == ["END", "closed"]
    expect heard("M") == ["RESULT k 0 10 1 1 1 1", "FINAL k 0 10 1 1 1 1", "END", "closed"]
    expect send("N", ["FEED dawn l GAP 10 5"]) == ["OK 0"]
    expect send("P", ["WATCH dawn"]) == ["OK"]
  })
}

test "any feeder changes the grace for all, and watchers get only the notices" {
  with_server(() => {
    expect send("M", ["FEED yard m FIXED 10 5"]) == ["OK 0"]
    expect send("N", ["FEED yard n FIXED 10 5"]) == ["OK 0"]
    expect send("Z", ["WATCH yard"]) == ["OK"]
    expect send("M", ["EVENT k 1 2", "MARK 40"]) == ["MARK 40"]
    expect send("N", ["MARK 12", "GRACE 30", "MARK 25"]) == ["MARK 12", "GRACE 30", "MARK 25"]
    expect heard("Z") == ["RESULT k 0 10 1 2 2 2", "MARK 12", "MARK 25"]
    expect send("Z", ["GRACE 0"]) == []
    expect send("M", ["EVENT k 2 3"]) == []
    expect heard("Z") == ["CORRECTION k 0 10 2 5 2 3"]

    close("M")
    expect send("P", ["FEED yard m FIXED 10 20"]) == ["ERR other_windows FEED yard m FIXED 10 20"]
    expect send("P", ["FEED yard m FIXED 10 5"]) == ["OK 2"]
    expect send("Q", ["FEED yard q FIXED 10 30"]) == ["OK 0"]
    expect send("P", ["GRACE 16"]) == ["GRACE 16"] and heard("Z") == []
    expect send("P", ["GRACE 15"]) == ["GRACE 15"] and heard("Z") == ["FINAL k 0 10 2 5 2 3"]
    expect send("R", ["WATCH yard"]) == ["MARK 25", "OK"]
    expect heard("N") == [] and heard("Q") == []
  })
}

test "a name is free at once, while a watcher is still reading the stream that had it" {
  with_server(() => {
    _ = send("a", ["FEED shop a SLIDING 600 1 0", "EVENT {"k".repeat(256)} 0 1"])
    _ = send("w", ["WATCH shop"])
    expect send("a", ["END"]) == ["END", "closed"]
    expect send("b", ["FEED shop a GAP 1 0", "MARK 7"]) == ["OK 0", "MARK 7"]
    lines = heard("w")
    expect lines.size == 1202 and lines[1200..] == ["END", "closed"]
    expect send("x", ["WATCH shop"]) == ["MARK 7", "OK"]
  })
}

test "a newcomer is told of the earliest and latest windows, with the longest grace" {
  e18 = 1_000_000_000_000_000_000
  with_server(() => {
    _ = send("a", [
      "FEED shop a SLIDING {e18} {e18 / 2} {e18}",
      "EVENT k {-4 * e18} 1",
      "EVENT k {4 * e18} 2",
    ])
    expect send("w", ["WATCH shop"]) == ["OK"]
    _ = send("a", ["MARK {-7 * e18 / 2}"])
    expect send("x", ["WATCH shop"])
      == ["RESULT k {-9 * e18 / 2} {-7 * e18 / 2} 1 1 1 1", "MARK {-7 * e18 / 2}", "OK"]
    _ = send("a", ["EVENT k {3 * e18} 3", "MARK {4 * e18}"])
    expect send("y", ["WATCH shop"]) == [
      "RESULT k {5 * e18 / 2} {7 * e18 / 2} 1 3 3 3",
      "RESULT k {3 * e18} {4 * e18} 1 3 3 3",
      "MARK {4 * e18}",
      "OK",
    ]
  })
}

// ## Feeders that drop

// The watcher has to hear nothing until the last second.
fn heard_ten_minutes_after_dropping(feeder: Str, watcher: Str) -> List<Text> {
  close(feeder)
  wait(599s)
  expect heard(watcher) == []
  wait(1s)
  heard(watcher)
}

test "time moves on ten minutes after a feeder drops, and the last to drop abandons the stream" {
  with_server(() => {
    expect send("Y", ["WATCH hall"]) == ["ERR no_stream WATCH hall"]
    expect send("E", ["FEED hall e GAP 10 30", "EVENT door 0 1", "EVENT door 15 2", "MARK 25"])
      == ["OK 0", "MARK 25"]
    expect send("Y", ["WATCH hall"])
      == ["RESULT door 0 10 1 1 1 1", "RESULT door 15 25 1 2 2 2", "MARK 25", "OK"]
    expect send("F", ["FEED hall f GAP 10 30", "MARK 5", "EVENT door 8 4"]) == ["OK 0", "MARK 5"]
    expect heard("Y") == [
      "WITHDRAWAL door 0 10 1 1 1 1",
      "WITHDRAWAL door 15 25 1 2 2 2",
      "RESULT door 0 25 3 7 1 4",
    ]

    expect send("E", ["EVENT door 70 1", "MARK 60"]) == ["MARK 60"]
    expect heard_ten_minutes_after_dropping("F", watcher: "Y")
      == ["FINAL door 0 25 3 7 1 4", "MARK 60"]
    expect send("G", ["FEED hall f GAP 10 30", "END"]) == ["OK 1", "END", "closed"]
    expect heard_ten_minutes_after_dropping("E", watcher: "Y") == ["BYE abandoned", "closed"]
    expect send("Z", ["WATCH hall"]) == ["ERR no_stream WATCH hall"]
  })
}

test "feeders that drop together are given up on in turn" {
  with_server(() => {
    _ = send("a", ["FEED shop a FIXED 10 5", "EVENT k 1 1", "EVENT k 11 1"])
    _ = send("b", ["FEED shop b FIXED 10 5", "MARK 20"])
    _ = send("w", ["WATCH shop"])
    close("a")
    close("b")
    wait(11m)
    expect heard("w") == [
      "RESULT k 0 10 1 1 1 1",
      "FINAL k 0 10 1 1 1 1",
      "RESULT k 10 20 1 1 1 1",
      "MARK 20",
      "BYE abandoned",
      "closed",
    ]
  })
}

type Departure = ends | drops_first | drops_last

test "an abandoned stream's time first advances to its highest marker, whoever left first" {
  departure = each(Departure.all)
  with_server(() => {
    expect send("F", ["FEED dusk f FIXED 10 5"]) == ["OK 0"]
    expect send("G", ["FEED dusk g FIXED 10 5"]) == ["OK 0"]
    expect send("Y", ["WATCH dusk"]) == ["OK"]
    expect send("F", ["EVENT k 1 1", "EVENT k 21 2", "EVENT k 35 8", "MARK 30"]) == ["MARK 30"]
    expect send("G", ["EVENT k 2 4", "MARK 5"]) == ["MARK 5"]
    expect heard("Y") == ["MARK 5"]

    match departure {
      :ends => expect send("F", ["END"]) == ["END", "closed"]
      :drops_first => close("F")
      :drops_last => close("G")
    }

    wait(1s)
    close(if departure is :drops_last { "F" } else { "G" })
    wait(599.5s)
    due: List<Text> = [
      "RESULT k 0 10 2 5 1 4",
      "FINAL k 0 10 2 5 1 4",
      "RESULT k 20 30 1 2 2 2",
      "MARK 30",
    ]
    early = heard("Y")
    expect early == if departure is :drops_last { due } else { [] }
    wait(1s)
    expect early + heard("Y") == due + ["BYE abandoned", "closed"]
  })
}

test "a newcomer is told the time that the stream reached while nobody was connected" {
  with_server(() => {
    _ = send("a", ["FEED shop a FIXED 10 5", "EVENT k 1 1", "EVENT k 11 1", "MARK 10"])
    _ = send("b", ["FEED shop b FIXED 10 5", "MARK 20"])
    close("a")
    wait(5m)
    close("b")
    wait(6m)
    expect send("w", ["WATCH shop"]) == ["RESULT k 10 20 1 1 1 1", "MARK 20", "OK"]
  })
}

test "a stream isn't ended while a feeder that dropped may come back" {
  with_server(() => {
    _ = send("a", ["FEED shop a FIXED 10 5", "EVENT k 1 1"])
    close("a")
    _ = send("w", ["WATCH shop"])
    expect send("b", ["FEED shop b FIXED 10 5", "END"]) == ["OK 0", "END", "closed"]
    expect heard("w") == []
    expect send("a", ["FEED shop a FIXED 10 5", "END"]) == ["OK 1", "END", "closed"]
    expect heard("w") == ["RESULT k 0 10 1 1 1 1", "FINAL k 0 10 1 1 1 1", "END", "closed"]
  })
}

// ## A watcher's connection

test "a watcher's input is ignored, and it's never closed for silence" {
  with_server(() => {
    _ = send("a", ["FEED shop a FIXED 10 0"])
    expect send("w", ["WATCH shop", "END", "HELO", "WATCH shop", "k".repeat(100_000)]) == ["OK"]
    _ = write_bytes("w", "half a line", 200ms)
    for time in 1..=3 {
      wait(50m)
      _ = send("a", ["MARK {-time}"])
    }

    expect heard("w") == ["MARK -1"]
    expect send("a", ["MARK 5"]) == ["MARK 5"] and heard("w") == ["MARK 5"]
  })
}

test "a shutdown doesn't wait for feeders or watchers, or call their windows final" {
  with_server(() => {
    _ = send("a", ["FEED shop a FIXED 10 0", "EVENT k 1 1"])
    _ = send("w", ["WATCH shop"])
    since = checkpoint()
    send_sigterm()
    expect since.exit_codes() == [0]
    expect checkpoint().at - since.at < 1000
    for caller in ["a", "w"] { expect heard(caller) == ["BYE shutting_down", "closed"] }
  })
}

// ## Slow watchers

// The event is in 600 windows, whose results take 170 KB. A scene holds 64 KB for a caller.
fn feed_a_wide_event() {
  _ = send("a", ["FEED shop a SLIDING 600 1 1000", "EVENT {"k".repeat(256)} 0 1"])
}

test "a watcher that keeps nobody waiting can pause for up to a minute, and misses nothing" {
  pause = each(3s, 5s, 59s)
  with_server(() => {
    feed_a_wide_event()
    _ = send("w", ["WATCH shop"])
    expect send("a", ["MARK 600"]) == ["MARK 600"]
    wait(pause)
    lines = heard("w")
    expect lines.size == 601 and lines[600] == "MARK 600"
  })
}

test "a watcher that stops reading for a minute is disconnected, having had the first of its lines" {
  is_newcomer = each(false, true)
  with_server(() => {
    feed_a_wide_event()
    if is_newcomer { _ = send("a", ["MARK 600"]) }
    _ = write_bytes("stopped", "WATCH shop\n", 0s)
    wait(10ms)
    all = if is_newcomer {
      write_bytes("reading", "WATCH shop\n", 200ms).bytes()
    } else {
      greeting = write_bytes("reading", "WATCH shop\n", 200ms).bytes()
      _ = send("a", ["MARK 600"])
      greeting + write_bytes("reading", "", 200ms).bytes()
    }

    expect all.utf8_lossy().lines().size == 602
    wait(60s)
    reply = write_bytes("stopped", "", 200ms)
    expect reply.is_closed() and all.starts_with(reply.bytes()) and reply.bytes().size < all.size
  })
}

test "reading now and then is enough for a watcher that keeps nobody waiting" {
  with_server(() => {
    _ = send("a", ["FEED shop a SLIDING 300 1 1000", "MARK 300"])
    _ = send("w", ["WATCH shop"])

    // Each round has 85 KB of lines, which is more than a scene holds.
    for _ in 0..10 {
      _ = send("a", ["EVENT {"k".repeat(256)} 0 1"])
      wait(20s)
      expect heard("w").size == 300
    }
  })
}
