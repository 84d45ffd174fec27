test "an event reads back as it was written" (time: Time, value: Int) {
  expect parse_command("EVENT café {time} {value}") == :event(Event { key: "café", time, value })
}

test "a key is up to 256 bytes of UTF-8" {
  expect parse_command("EVENT {"k".repeat(256)} 0 0") is :event(_)
  expect parse_command("EVENT {"k".repeat(257)} 0 0") fails :bad_key
  expect parse_command(concat(["EVENT ", [0xff], " 0 0"])) fails :bad_key
}

test "a number that's out of range is refused" {
  line = each(
    "EVENT k 4000000000000000001 0",
    "EVENT k 0 9223372036854775808",
    "MARK -4000000000000000001",
    "FIXED 1000000000000000001 0",
    "SLIDING 10 0 0",
    "GAP 0 0",
    "GAP 1 -1",
    "GAP 1 1000000000000000001",
  )
  expect parse_command(line) fails :bad_number
}

test "a command needs exactly its arguments" {
  line = each("EVENT k 1 2 3", "MARK", "FIXED 1", "SLIDING 2 1", "GAP 1 2 3", "END now")
  expect parse_command(line) fails :bad_arguments
}

test "no bytes after a command make the parser panic" (rest: List<u8>) {
  verb = each("EVENT ", "MARK ", "FIXED ", "SLIDING ", "GAP ", "END ")
  _ = parse_command(concat([verb, rest])) catch refusal { expect refusal != :unknown_command }
}
