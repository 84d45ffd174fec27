test "an event reads back as it was written" (time: Time, value: Int) {
  expect parse_command("EVENT café {time} {value}") == :event(Event { key: "café", time, value })
}

test "a key is up to 256 bytes of UTF-8" {
  expect parse_command("EVENT {"k".repeat(256)} 0 0") is :event(_)
  expect parse_command("EVENT {"k".repeat(257)} 0 0") fails :bad_key
  expect parse_command(concat(["EVENT ", [0xff], " 0 0"])) fails :bad_key
}

expect parse_command("WATCH {"k".repeat(257)}") fails :bad_key

test "a number that's out of range is refused" {
  line = each(
    "EVENT k 4000000000000000001 0",
    "EVENT k 0 9223372036854775808",
    "MARK -4000000000000000001",
    "FIXED 1000000000000000001 0",
    "SLIDING 10 0 0",
    "GAP 0 0",
    "GAP 1 -1",
    "GAP 1 1000000000000000001",
    "GRACE -1",
    "GRACE 1000000000000000001",
  )
  expect parse_command(line) fails :bad_number
}

test "a command needs exactly its arguments" {
  line = each(
    "EVENT k 1 2 3",
    "MARK",
    "FIXED 1",
    "SLIDING 2 1",
    "GAP 1 2 3",
    "GRACE",
    "GRACE 1 2",
    "END now",
    "WATCH",
    "WATCH a b",
  )
  expect parse_command(line) fails :bad_arguments
}

test "FEED needs two names that could be keys, and then a choice of windows" {
  expect parse_command("FEED shop café GAP 3 4")
    == :feed(Feed { stream: "shop", feeder: "café", shape: :gap(3), grace: 4 })
  for rest in ["", "s", "s f", "s GAP 3 4", "s f GAP 3", "s f MARK 1", "s f FEED s f GAP 3 4"] {
    expect parse_command("FEED {rest}") fails :bad_arguments
  }

  expect parse_command("FEED {"k".repeat(257)} f GAP 3 4") fails :bad_key
  expect parse_command("FEED s {"k".repeat(257)} GAP 3 4") fails :bad_key
  expect parse_command("FEED s f SLIDING 3 4 0") fails :bad_step
}

test "no bytes after a command make the parser panic" (rest: List<u8>) {
  verb = each(
    "EVENT ",
    "MARK ",
    "GRACE ",
    "FIXED ",
    "SLIDING ",
    "GAP ",
    "END ",
    "FEED ",
    "FEED s f ",
    "WATCH ",
  )
  _ = parse_command(concat([verb, rest])) catch refusal { expect refusal != :unknown_command }
}
