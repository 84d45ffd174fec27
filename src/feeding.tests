import random
import server/scenarios { close, wait, write_bytes }
import ./scene { heard, send, with_server }

with scenarios

// ## A feeder's lines

test "feeders share a time, and each is answered with its own marker" {
  with_server(() => {
    expect send("a", ["FEED shop a FIXED 10 5"]) == ["OK 0"]
    expect send("b", ["FEED shop b FIXED 10 5"]) == ["OK 0"]
    expect send("a", ["MARK 20", "EVENT k 1 1", "MARK 3"]) == ["MARK 20", "MARK 20"]
    expect send("b", ["MARK 14", "EVENT k 1 1"]) == ["MARK 14"]
    expect send("b", ["MARK 99", "EVENT k 1 1", "EVENT k 11 1"]) == ["MARK 99", "LATE EVENT k 1 1"]
    expect send("a", ["END"]) == ["END", "closed"]
    expect send("b", ["EVENT k 11 1"]) == ["LATE EVENT k 11 1"]
  })
}

test "GRACE isn't counted, and does nothing if it's malformed or its connection is replaced" {
  with_server(() => {
    expect send("old", ["FEED shop a FIXED 10 5", "GRACE 0", "GRACE 9 9", "GRACE x", "MARK 10"])
      == ["OK 0", "GRACE 0", "ERR bad_arguments GRACE 9 9", "ERR bad_number GRACE x", "MARK 10"]
    _ = write_bytes("old", "GRACE 9", 200ms)
    expect send("new", ["FEED shop a FIXED 10 0"]) == ["OK 0"]
    expect send("old", [""]) == ["BYE replaced", "closed"]
    expect send("new", ["EVENT k 1 1"]) == ["LATE EVENT k 1 1"]
  })
}

test "a caller chooses once" {
  first = each("FIXED 10 5", "FEED shop a FIXED 10 5")
  second = each("GAP 1 1", "FEED shop a FIXED 10 5", "FEED hall a GAP 1 1", "WATCH shop")
  with_server(() => {
    _ = send("a", [first])
    expect send("a", [second, "MARK 1"]) == ["ERR already_chosen {second}", "MARK 1"]
    expect send("a", ["HELO"]) == ["BYE unknown_command", "closed"]
  })
}

test "a feeder's faulty line is refused for its fault, even if it's out of turn too" {
  with_server(() => {
    expect send("B", ["FEED turn b FIXED 10 0", "SLIDING 1 2 0", "END now", "END"])
      == ["OK 0", "ERR bad_step SLIDING 1 2 0", "ERR bad_arguments END now", "END", "closed"]
  })
}

test "a feeder's lines may be blank or end in CR LF, and a command has to be in capitals" {
  lines = ["FEED crlf e FIXED 10 0", "MARK +010", "   ", "EVENT k 01 +2", "GRACE 007"]
  with_server(() => {
    expect write_bytes("E", lines.map(line => "{line}\r\n").join(""), 200ms).bytes()
      == "OK 0\nMARK 10\nLATE EVENT k 01 +2\nGRACE 7\n"
    expect send("E", ["event k 11 1"]) == ["BYE unknown_command", "closed"]
    expect send("F", ["FEED crlf e FIXED 10 0"]) == ["OK 1"]
  })
}

// ## Which windows and graces get in

test "other windows are refused, and that replaces nobody" {
  other = each("FIXED 10 6", "FIXED 11 5", "SLIDING 10 5 5", "GAP 10 5")
  with_server(() => {
    _ = send("a", ["FEED shop a FIXED 10 5"])
    expect send("b", ["FEED shop a {other}"]) == ["ERR other_windows FEED shop a {other}"]
    expect send("a", ["MARK 1"]) == ["MARK 1"]
    expect send("b", ["FEED hall a {other}"]) == ["OK 0"]
    expect send("c", ["FEED shop c SLIDING 10 10 5"]) == ["OK 0"]
  })
}

test "a feeder joins with the first grace or the present one, and that changes neither" {
  with_server(() => {
    _ = send("a", ["FEED shop a FIXED 10 50", "GRACE 20", "GRACE 0", "MARK 10"])
    for other in ["FIXED 10 20", "GAP 10 0", "GAP 10 50"] {
      expect send("b", ["FEED shop b {other}"]) == ["ERR other_windows FEED shop b {other}"]
    }

    for who, grace in [50, 0, 50] {
      expect send("{who}", ["FEED shop {who} FIXED 10 {grace}", "EVENT k 1 1"])
        == ["OK 0", "LATE EVENT k 1 1"]
    }
  })
}

test "a feeder resumes with the line that let it in, after two changes of grace" {
  with_server(() => {
    expect send("L", ["FEED lock l FIXED 10 5", "GRACE 30"]) == ["OK 0", "GRACE 30"]
    expect send("M", ["FEED lock m FIXED 10 30", "EVENT k 1 2", "MARK 69"]) == ["OK 0", "MARK 69"]
    expect send("L", ["GRACE 60", "MARK 69"]) == ["GRACE 60", "MARK 69"]
    close("M")
    for line in ["FEED lock n FIXED 10 30", "FEED lock m FIXED 10 20"] {
      expect send("N", [line]) == ["ERR other_windows {line}"]
    }

    expect send("N", ["FEED lock m FIXED 10 30"]) == ["OK 1"]
    expect send("P", ["WATCH lock"]) == ["RESULT k 0 10 1 2 2 2", "MARK 69", "OK"]
  })
}

test "a name that rejoins with another grace loses the one before, and that replaces nobody" {
  with_server(() => {
    expect send("G", ["FEED swap g FIXED 10 5", "GRACE 30"]) == ["OK 0", "GRACE 30"]
    expect send("H", ["FEED swap h FIXED 10 30", "END"]) == ["OK 0", "END", "closed"]
    expect send("G", ["GRACE 60"]) == ["GRACE 60"]
    expect send("I", ["FEED swap h FIXED 10 60"]) == ["OK 0"]
    expect send("J", ["FEED swap h FIXED 10 30"]) == ["ERR other_windows FEED swap h FIXED 10 30"]
    expect send("I", ["MARK 1"]) == ["MARK 1"]
  })
}

test "a name gets in with the first grace, the present one or the one that last let it in" {
  seed = each(0..8)
  with_server(() => {
    var rng = random.new(seed), present = 0, last_lines = Map<Int, Text>()
    _ = send("keeper", ["FEED shop keeper FIXED 10 0"])
    for turn in 0..60 {
      (who, grace) = (rng.below(3), rng.below(5))
      line = "FEED shop {who} FIXED 10 {grace}"
      if grace == 0 or grace == present or last_lines.get(who) == line {
        expect send("{turn}", [line]) == ["OK 0"]
        last_lines[who] = line
        match rng.below(3) {
          0 => close("{turn}")
          1 => _ = send("{turn}", ["END"])
          else => {}  // It's left to be replaced.
        }
      } else {
        expect send("{turn}", [line]) == ["ERR other_windows {line}"]
      }

      present = rng.below(5)
      expect send("keeper", ["GRACE {present}"]) == ["GRACE {present}"]
      if turn % 10 == 9 { wait(11m) }
    }
  })
}

// ## Resuming

test "a feeder resumes after every EVENT line that was handled, accepted or not" {
  with_server(() => {
    _ = send("a", ["EVENT k 1 1", "FEED shop a FIXED 10 0", "MARK 10", "MARK x", ""])
    expect send("a", ["EVENT k 11 1", "EVENT k 1 1", " EVENT k x 1", "EVENT"])
      == ["LATE EVENT k 1 1", "ERR bad_number  EVENT k x 1", "ERR bad_arguments EVENT"]
    _ = write_bytes("a", "EVENT k 11 1", 200ms)
    close("a")
    expect send("b", ["FEED shop b FIXED 10 0"]) == ["OK 0"]
    expect send("a", ["FEED shop a FIXED 10 0", "MARK 0"]) == ["OK 4", "MARK 10"]
    expect send("a", ["EVENT {"k".repeat(1019)}"]) == ["BYE line_too_long", "closed"]
    expect send("again", ["FEED shop a FIXED 10 0", "END"]) == ["OK 4", "END", "closed"]
    expect send("once more", ["FEED shop a FIXED 10 0"]) == ["OK 4"]
  })
}

test "nothing more counts from a connection that's replaced" {
  with_server(() => {
    _ = write_bytes("old", "FEED shop a FIXED 10 0\nEVENT k 1 1\nEVENT k 2", 200ms)
    expect send("new", ["FEED shop a FIXED 10 0"]) == ["OK 1"]
    expect send("old", [" 1", "MARK 50", "END"]) == ["BYE replaced", "closed"]
    expect send("newer", ["FEED shop a FIXED 10 0", "MARK 0"]) == ["OK 1", "MARK 0"]
    expect heard("new") == ["BYE replaced", "closed"]
  })
}

// ## Leaving

test "the name is free again once the last feeder has ended" {
  with_server(() => {
    _ = send("a", ["FEED shop a FIXED 10 0", "EVENT k 1 1", "MARK 50", "END"])
    expect send("b", ["FEED shop a GAP 3 0", "EVENT k 1 1", "MARK 2"]) == ["OK 0", "MARK 2"]
  })
}

test "a feeder is closed after an hour of silence" {
  with_server(() => {
    _ = send("a", ["FEED shop a FIXED 10 0"])
    wait(59m)
    expect send("b", ["FEED shop b FIXED 10 0"]) == ["OK 0"]
    expect heard("a") == []
    wait(6m)
    expect heard("a") == ["BYE idle", "closed"]
  })
}

test "a feeder that drops holds time for ten minutes, and no longer" {
  with_server(() => {
    _ = send("a", ["FEED shop a FIXED 10 0"])
    _ = send("b", ["FEED shop b FIXED 10 0", "EVENT k 1 1", "MARK 5"])
    wait(3m)
    close("b")
    expect send("a", ["MARK 20"]) == ["MARK 20"]
    wait(598s)
    expect send("a", ["EVENT k 1 1"]) == []
    wait(3s)
    expect send("a", ["EVENT k 1 1"]) == ["LATE EVENT k 1 1"]
    expect send("b", ["FEED shop b FIXED 10 0", "MARK 0"]) == ["OK 1", "MARK 5"]
  })
}

test "coming back starts the ten minutes afresh, and being replaced doesn't start them" {
  with_server(() => {
    _ = send("a", ["FEED shop a FIXED 10 0", "EVENT k 1 1"])
    close("a")
    wait(9m)
    expect send("a", ["FEED shop a FIXED 10 0"]) == ["OK 1"]
    expect send("b", ["FEED shop a FIXED 10 0"]) == ["OK 1"]
    wait(20m)
    expect send("b", ["EVENT k 1 1", "HELO"]) == ["BYE unknown_command", "closed"]
    wait(9m)
    expect send("c", ["FEED shop c GAP 1 0"]) == ["ERR other_windows FEED shop c GAP 1 0"]
    wait(61s)
    expect send("d", ["FEED shop a GAP 1 0"]) == ["OK 0"]
  })
}
