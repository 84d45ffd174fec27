// What a caller with an unnamed stream sees, line by line. The tests of named streams are in
// feeding.tests and watching.tests.
import tasks
import server/scenarios { checkpoint, close, send_sigterm, wait, write_bytes }
import ./scene { heard, send, with_server }

with scenarios

// ## Windows and stragglers

test "events in any order are totaled by key and window, and sent as windows finish" {
  with_server(() => {
    expect send("a", ["FIXED 60 100"]) == ["OK"]
    expect send("a", ["EVENT b 60 1", "EVENT a 59 7", "EVENT a -1 4", "EVENT a 0 -2"]) == []
    expect send("a", ["MARK 59"]) == ["RESULT a -60 0 1 4 4 4", "MARK 59"]
    expect send("a", ["MARK 60"]) == ["RESULT a 0 60 2 5 -2 7", "MARK 60"]
    expect send("a", ["END"]) == [
      "FINAL a -60 0 1 4 4 4",
      "RESULT b 60 120 1 1 1 1",
      "FINAL a 0 60 2 5 -2 7",
      "FINAL b 60 120 1 1 1 1",
      "END",
      "closed",
    ]
  })
}

test "a straggler is a correction until its window is final, and then comes back untouched" {
  with_server(() => {
    _ = send("a", ["FIXED 60 10", "EVENT k 5 1", "MARK 69"])
    expect send("a", ["EVENT k 0 2"]) == ["CORRECTION k 0 60 2 3 1 2"]
    expect send("a", ["EVENT new 0 2"]) == ["RESULT new 0 60 1 2 2 2"]
    expect send("a", ["MARK 70"]) == ["FINAL k 0 60 2 3 1 2", "FINAL new 0 60 1 2 2 2", "MARK 70"]
    expect send("a", [" EVENT  k 059 +2 "]) == ["LATE  EVENT  k 059 +2 "]
    expect send("a", ["END"]) == ["END", "closed"]
  })
}

test "an event counts in all of its sliding windows, or in none" {
  with_server(() => {
    expect send("a", ["SLIDING 10 11 0"]) == ["ERR bad_step SLIDING 10 11 0"]
    expect send("a", ["SLIDING 10 5 7", "EVENT k 7 1", "EVENT k 10 2"]) == ["OK"]
    expect send("a", ["MARK 15"]) == ["RESULT k 0 10 1 1 1 1", "RESULT k 5 15 2 3 1 2", "MARK 15"]
    expect send("a", ["EVENT k 5 4"]) == ["CORRECTION k 0 10 2 5 1 4", "CORRECTION k 5 15 3 7 1 4"]
    expect send("a", ["MARK 17"]) == ["FINAL k 0 10 2 5 1 4", "MARK 17"]
    expect send("a", ["EVENT k 9 8"]) == ["LATE EVENT k 9 8"]
    expect send("a", ["END"]) == [
      "RESULT k 10 20 1 2 2 2",
      "FINAL k 5 15 3 7 1 4",
      "FINAL k 10 20 1 2 2 2",
      "END",
      "closed",
    ]
  })
}

test "a straggler that bridges two windows withdraws both before their replacement" {
  with_server(() => {
    expect send("a", ["GAP 10 30", "EVENT k 0 1", "EVENT k 15 2", "MARK 25"])
      == ["OK", "RESULT k 0 10 1 1 1 1", "RESULT k 15 25 1 2 2 2", "MARK 25"]
    expect send("a", ["EVENT k 8 4"])
      == ["WITHDRAWAL k 0 10 1 1 1 1", "WITHDRAWAL k 15 25 1 2 2 2", "RESULT k 0 25 3 7 1 4"]
    expect send("a", ["EVENT k 15 8"]) == ["CORRECTION k 0 25 4 15 1 8"]
    expect send("a", ["END"]) == ["FINAL k 0 25 4 15 1 8", "END", "closed"]
  })
}

test "a window that's stretched past the marker is withdrawn until it finishes again" {
  with_server(() => {
    _ = send("a", ["GAP 10 5", "EVENT k 0 1", "EVENT k 18 2", "MARK 10"])
    expect send("a", ["EVENT k 9 4"]) == ["WITHDRAWAL k 0 10 1 1 1 1"]
    expect send("a", ["MARK 27", "MARK 28"]) == ["MARK 27", "RESULT k 0 28 3 7 1 4", "MARK 28"]
  })
}

test "events that are exactly a gap apart are in different windows" {
  with_server(() => {
    expect send("a", ["GAP 10 5", "EVENT k 10 1", "EVENT k 0 2", "EVENT k 20 4", "MARK 14"])
      == ["OK", "RESULT k 0 10 1 2 2 2", "MARK 14"]
    expect send("a", ["MARK 20"]) == ["FINAL k 0 10 1 2 2 2", "RESULT k 10 20 1 1 1 1", "MARK 20"]
  })
}

test "an old straggler counts inside an open window, but can't bridge to a final one" {
  with_server(() => {
    _ = send("a", ["GAP 10 5", "EVENT k 0 1", "EVENT k 15 2", "EVENT k 20 4", "MARK 34"])
    expect send("a", ["EVENT k 8 8"]) == ["LATE EVENT k 8 8"]
    expect send("a", ["EVENT k 15 8"]) == ["CORRECTION k 15 30 3 14 2 8"]
    expect send("a", ["EVENT new 28 1", "EVENT new 29 1"]) == ["LATE EVENT new 28 1"]
  })
}

test "a marker that goes back reopens nothing" {
  with_server(() => {
    _ = send("a", ["FIXED 60 0", "EVENT k 5 1", "MARK 60"])
    expect send("a", ["MARK 0", "EVENT k 5 1"]) == ["MARK 60", "LATE EVENT k 5 1"]
  })
}

test "an event far in the future doesn't move time" {
  shape = each("FIXED 10", "GAP 10")
  with_server(() => {
    expect send("a", ["{shape} 0", "EVENT k 4000000000000000000 1", "EVENT k 0 2", "MARK 10"])
      == ["OK", "RESULT k 0 10 1 2 2 2", "FINAL k 0 10 1 2 2 2", "MARK 10"]
  })
}

// ## Changing the grace

test "a longer grace lets in more stragglers, and a shorter one closes windows at once" {
  with_server(() => {
    expect send("I", ["FIXED 10 5", "EVENT k 1 2", "MARK 12"])
      == ["OK", "RESULT k 0 10 1 2 2 2", "MARK 12"]
    expect send("I", ["GRACE 20", "MARK 29"]) == ["GRACE 20", "MARK 29"]
    expect send("I", ["EVENT k 3 5", "MARK 30"])
      == ["CORRECTION k 0 10 2 7 2 5", "FINAL k 0 10 2 7 2 5", "MARK 30"]

    expect send("I", ["EVENT b 15 1", "EVENT a 25 4", "EVENT a 12 3", "EVENT a 31 9"])
      == ["RESULT b 10 20 1 1 1 1", "RESULT a 20 30 1 4 4 4", "RESULT a 10 20 1 3 3 3"]
    expect send("I", ["GRACE 0"])
      == ["FINAL a 10 20 1 3 3 3", "FINAL b 10 20 1 1 1 1", "FINAL a 20 30 1 4 4 4", "GRACE 0"]
    expect send("I", ["EVENT a 29 1", "END"])
      == ["LATE EVENT a 29 1", "RESULT a 30 40 1 9 9 9", "FINAL a 30 40 1 9 9 9", "END", "closed"]
  })
}

test "a longer grace lets a straggler bridge two windows" {
  with_server(() => {
    expect send("J", ["GAP 10 5", "EVENT door 0 1", "MARK 10", "GRACE 30"])
      == ["OK", "RESULT door 0 10 1 1 1 1", "MARK 10", "GRACE 30"]
    expect send("J", ["EVENT door 15 2", "MARK 25"]) == ["RESULT door 15 25 1 2 2 2", "MARK 25"]
    expect send("J", ["EVENT door 8 4"]) == [
      "WITHDRAWAL door 0 10 1 1 1 1",
      "WITHDRAWAL door 15 25 1 2 2 2",
      "RESULT door 0 25 3 7 1 4",
    ]
    expect send("J", ["GRACE 0"]) == ["FINAL door 0 25 3 7 1 4", "GRACE 0"]
  })
}

test "a refused grace changes nothing, and one less closes just the window that's due" {
  with_server(() => {
    expect send("K", ["GRACE 9"]) == ["ERR no_windows GRACE 9"]
    expect send("K", ["SLIDING 10 5 20", "GRACE 9", "EVENT k 7 1", "MARK 18"])
      == ["OK", "GRACE 9", "RESULT k 0 10 1 1 1 1", "RESULT k 5 15 1 1 1 1", "MARK 18"]
    expect send("K", ["GRACE", "GRACE -1", "GRACE 1000000000000000001"]) == [
      "ERR bad_arguments GRACE",
      "ERR bad_number GRACE -1",
      "ERR bad_number GRACE 1000000000000000001",
    ]
    expect send("K", ["GRACE 8", "EVENT k 8 1", "EVENT k 11 2"])
      == ["FINAL k 0 10 1 1 1 1", "GRACE 8", "LATE EVENT k 8 1", "CORRECTION k 5 15 2 3 1 2"]
  })
}

test "a longer grace never reopens a final window, however it was closed" {
  shape = each("FIXED 10", "SLIDING 10 5", "GAP 10")
  closing = each("MARK 15", "GRACE 0")
  with_server(() => {
    expect send("a", ["{shape} 5", "EVENT k 0 1", "MARK 10", closing]).has("FINAL k 0 10 1 1 1 1")
    expect send("a", ["GRACE 100", "EVENT k 0 2", "EVENT k 9 2", "END"])
      == ["GRACE 100", "LATE EVENT k 0 2", "LATE EVENT k 9 2", "END", "closed"]
  })
}

test "a longer grace reaches back as far as the latest final window, of any key" {
  shape = each("FIXED 10", "GAP 10")
  with_server(() => {
    expect send("a", ["{shape} 0", "MARK 50", "EVENT k 0 1", "GRACE 100", "EVENT k 0 1"])
      == ["OK", "MARK 50", "LATE EVENT k 0 1", "GRACE 100", "RESULT k 0 10 1 1 1 1"]
    expect send("a", ["GRACE 0", "GRACE 100"]) == ["FINAL k 0 10 1 1 1 1", "GRACE 0", "GRACE 100"]
    expect send("a", ["EVENT k -1 2", "EVENT other 9 2", "EVENT k 10 2"])
      == ["LATE EVENT k -1 2", "LATE EVENT other 9 2", "RESULT k 10 20 1 2 2 2"]
  })
}

// ## Extremes

test "a sum is exact beyond 64 bits" {
  with_server(() => {
    top = Int.max_value()
    replies = send("a", ["FIXED 10 0", "EVENT k 1 {top}", "EVENT k 2 {top}", "END"])
    expect replies.has("FINAL k 0 10 2 18446744073709551614 {top} {top}")
  })
}

test "the earliest and latest times work with the longest windows" {
  e18 = 1_000_000_000_000_000_000
  shape = each("FIXED {e18}", "SLIDING {e18} {e18}", "GAP {e18}")
  with_server(() => {
    expect send("a", ["{shape} {e18}", "EVENT k {4 * e18} 1", "EVENT k {-4 * e18} 2"]) == ["OK"]
    earliest = "k {-4 * e18} {-3 * e18} 1 2 2 2"
    expect send("a", ["MARK {4 * e18}"])
      == ["RESULT {earliest}", "FINAL {earliest}", "MARK {4 * e18}"]
    latest = "k {4 * e18} {5 * e18} 1 1 1 1"
    expect send("a", ["END"]) == ["RESULT {latest}", "FINAL {latest}", "END", "closed"]
  })
}

test "the longest grace works at the earliest and latest times" {
  e18 = 1_000_000_000_000_000_000
  with_server(() => {
    _ = send("a", ["GAP {e18} 0", "EVENT k {4 * e18} 1", "EVENT k {-4 * e18} 2"])
    earliest = "k {-4 * e18} {-3 * e18} 1 2 2 2"
    expect send("a", ["GRACE +0{e18}", "MARK {-2 * e18 - 1}"])
      == ["GRACE {e18}", "RESULT {earliest}", "MARK {-2 * e18 - 1}"]
    expect send("a", ["GRACE {e18 - 1}"]) == ["FINAL {earliest}", "GRACE {e18 - 1}"]
    latest = "k {4 * e18} {5 * e18} 1 1 1 1"
    expect send("a", ["END"]) == ["RESULT {latest}", "FINAL {latest}", "END", "closed"]
  })
}

test "the longest line is accepted, and comes back whole if it's late" {
  ending = each("\n", "\r\n")
  line = "EVENT\tcafé 1 {"1".pad_start(1010, '0')}"
  expect line.size == 1024
  with_server(() => {
    _ = send("a", ["FIXED 10 0"])
    expect write_bytes("a", "{line}{ending}MARK 10\n{line}{ending}", 1s).bytes()
      == "RESULT café 0 10 1 1 1 1\nFINAL café 0 10 1 1 1 1\nMARK 10\nLATE {line}\n"
  })
}

// ## Lines and refusals

test "a line may arrive in pieces, and end in CR LF" {
  with_server(() => {
    expect write_bytes("a", "FIXED 10 5\r\nEVENT k 1 2", 1s).bytes() == "OK\n"
    expect send("a", ["3\r", "MARK 10\r"]) == ["RESULT k 0 10 1 23 23 23", "MARK 10"]
  })
}

test "a refused line comes back with the reason, and the stream carries on" {
  with_server(() => {
    expect send("a", ["EVENT k 1 1"]) == ["ERR no_windows EVENT k 1 1"]
    expect send("a", ["FIXED 0 0"]) == ["ERR bad_number FIXED 0 0"]
    expect send("a", ["FIXED 10 0", "", "FIXED 20 0"]) == ["OK", "ERR already_chosen FIXED 20 0"]
    expect send("a", ["EVENT k 1"]) == ["ERR bad_arguments EVENT k 1"]
    expect send("a", ["EVENT k 1 0.5"]) == ["ERR bad_number EVENT k 1 0.5"]
    expect send("a", ["END"]) == ["END", "closed"]
  })
}

test "a line that needs windows is refused until they're chosen, and changes nothing" {
  line = each("MARK 100", "GRACE 9", "END", "EVENT k 1 1")
  with_server(() => {
    expect send("a", [line]) == ["ERR no_windows {line}"]
    expect send("a", ["FIXED 10 0", "EVENT k 1 2", "MARK 10"])
      == ["OK", "RESULT k 0 10 1 2 2 2", "FINAL k 0 10 1 2 2 2", "MARK 10"]
  })
}

test "a line's own fault is reported ahead of its being out of turn" {
  with_server(() => {
    expect send("A", ["EVENT k x 1"]) == ["ERR bad_number EVENT k x 1"]
    expect send("A", ["FIXED 10 0", "FIXED 0 0", "WATCH"])
      == ["OK", "ERR bad_number FIXED 0 0", "ERR bad_arguments WATCH"]
  })
}

test "choosing again keeps the stream's windows, marker and grace" {
  with_server(() => {
    _ = send("a", ["FIXED 10 5", "EVENT k 1 1", "MARK 10"])
    expect send("a", ["GAP 3 0"]) == ["ERR already_chosen GAP 3 0"]
    expect send("a", ["EVENT k 9 2", "MARK 0"]) == ["CORRECTION k 0 10 2 3 1 2", "MARK 10"]
  })
}

test "a line that isn't a command, or is too long, closes the connection" {
  with_server(() => {
    stranger = write_bytes("a", "HELO example\nFIXED 10 0\n", 1s)
    expect stranger.bytes() == "BYE unknown_command\n" and stranger.is_closed()

    rambler = write_bytes("b", "EVENT {"k".repeat(1019)}\n", 1s)
    expect rambler.bytes() == "BYE line_too_long\n" and rambler.is_closed()
  })
}

test "the lines before one that closes the connection are answered first" {
  (line, reason) =
    each(("mark 20", "unknown_command"), ("EVENT {"k".repeat(1019)}", "line_too_long"))
  with_server(() => {
    expect send("a", ["FIXED 10 5", "EVENT k 1 1", "MARK 10", line, "END"])
      == ["OK", "RESULT k 0 10 1 1 1 1", "MARK 10", "BYE {reason}", "closed"]
  })
}

// ## Connections

test "a stream ends with its connection, and the next one starts with nothing" {
  with_server(() => {
    _ = send("a", ["FIXED 10 0", "EVENT k 25 1", "MARK 20"])
    close("a")
    expect send("a", ["FIXED 10 0", "EVENT k 1 2", "END"])
      == ["OK", "RESULT k 0 10 1 2 2 2", "FINAL k 0 10 1 2 2 2", "END", "closed"]
  })
}

test "callers that stream the same key at once each get their own totals" {
  with_server(() => {
    replies = simulate(only: [], () => tasks.map_index(3, i => {
      _ = send("caller-{i}", ["FIXED 10 0", "EVENT k 1 {i}"])
      send("caller-{i}", ["EVENT k 2 {i}", "END"])
    }))

    for i, lines in replies {
      expect lines
        == ["RESULT k 0 10 2 {2 * i} {i} {i}", "FINAL k 0 10 2 {2 * i} {i} {i}", "END", "closed"]
    }
  })
}

test "a caller that hasn't chosen its windows is closed after a minute of silence" {
  said = each("", "FIXED 0 0\n", "FIXED 10")
  with_server(() => {
    _ = write_bytes("a", said, 100ms)
    wait(58s)
    before = write_bytes("a", "", 100ms)
    expect before.bytes().is_empty() and not before.is_closed()
    wait(4s)
    after = write_bytes("a", "", 1s)
    expect after.bytes() == "BYE idle\n" and after.is_closed()
  })
}

test "a stream outlasts a quiet spell, but not an hour of silence" {
  with_server(() => {
    expect send("a", ["FIXED 60 10", "EVENT k 5 1"]) == ["OK"]
    wait(59m)
    expect send("a", ["MARK 60"]) == ["RESULT k 0 60 1 1 1 1", "MARK 60"]
    wait(65m)
    expect heard("a") == ["BYE idle", "closed"]
  })
}

test "repeating a marker keeps a stream open" {
  with_server(() => {
    _ = send("a", ["FIXED 60 10", "EVENT k 5 1"])
    for _ in 0..3 {
      wait(50m)
      expect send("a", ["MARK 0"]) == ["MARK 0"]
    }

    expect send("a", ["END"]) == ["RESULT k 0 60 1 1 1 1", "FINAL k 0 60 1 1 1 1", "END", "closed"]
  })
}

test "a shutdown doesn't wait for an idle caller, or call its windows final" {
  with_server(() => {
    expect send("a", ["FIXED 10 0", "EVENT k 1 1"]) == ["OK"]
    since = checkpoint()
    send_sigterm()
    expect since.exit_codes() == [0]
    expect checkpoint().at - since.at < 1000
    expect heard("a") == ["BYE shutting_down", "closed"]
  })
}
