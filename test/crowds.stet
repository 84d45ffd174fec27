// Crowds a built server that has little memory. It may turn a caller away or refuse an event, but a
// stream that it has taken on has to get every reply, whatever the other callers do.
import net
import random
import tasks
import ./harness {
  Caller, check, connect, notices, read_until, sliding_windows, unlimited, with_server,
}

// A caller sends up to `keys` events, each with a new key that's in `size` windows, and has those
// reported. Later it sends its burst, and is slow to read the replies.
data Habit { size: Int, key_size: Size, keys: Int, burst: Burst }

type Burst = quiet | stragglers | late_events

// Callers with the same habit, who arrive in turn. They stop once one of them is refused anything.
data Wave { habit: Habit, count: Int }

data Member { caller: Caller, habit: Habit, keys: List<Text> }

// This is more than the system holds for a caller that isn't reading.
const backlog_size = 400_000

// Returns none if the caller is turned away.
fn join(port: net.Port, habit: Habit) -> Member? {
  var caller = connect(port)
  greeting = caller.ask("SLIDING {habit.size} 1 {habit.size}\nMARK 0\n")
  if greeting == ["BYE busy"] { return none }
  check("a new caller", greeting, ["OK", "MARK 0"])

  keys = caller.grow(habit.key_size, max_keys: habit.keys).sorted()
  mark = "MARK {habit.size}"
  results = notices(["RESULT"], sliding_windows(keys, habit.size))
  check("results", caller.ask("{mark}\n"), results + [mark])
  Member { caller, habit, keys }
}

// Sends the burst and ends the stream, but reads nothing at first.
fn Member.finish(edit self) {
  Habit { size, key_size, burst, .. } = @habit
  var input = "", expected = List<Text>(), count = 1
  if burst is :stragglers and @keys.first() is some(key) {
    for _ in 0..backlog_size.ceil_div(size * (key.size + 30)) {
      count += 1
      input.add("EVENT {key} 0 1\n")
      expected += notices(["CORRECTION"], sliding_windows([key], size, count))
    }
  } else if burst is :late_events {
    line = "EVENT {"k".repeat(key_size)} {-2 * size} 1"
    for _ in 0..backlog_size / line.size {
      input.add("{line}\n")
      expected.push("LATE {line}")
    }
  }

  expected += notices(["FINAL"], sliding_windows(@keys, size, count)) + ["END"]
  (lines, _) = tasks.all(
    () => {
      _ = tasks.sleep(1s)
      read_until(@caller.socket, edit @caller.reader, "END")
    },
    () => @caller.socket.add(input + "END\n"),
  )
  check("a stream in a crowd", lines, expected)
}

// The waves arrive, and then all their callers finish at once. Returns how many there were.
fn crowd(port: net.Port, waves: [Wave]) -> Int {
  var members = List<Member>()
  for wave in waves {
    for _ in 0..wave.count {
      member = join(port, wave.habit) else break
      is_refused = member.keys.size < wave.habit.keys
      members.push(member)
      if is_refused { break }
    }
  }

  tasks.each(edit members, (_, member) => member.finish())
  members.size
}

fn wave(count: Int, size: Int, key_size: Size, keys: Int, burst: Burst) -> Wave {
  Wave { habit: Habit { size, key_size, keys, burst }, count }
}

// ## Crowds that once cost a stream its windows

// Streams take all the memory that they may, and then callers arrive who open no windows at all.
fn newcomers_at_a_full_server() -> List<Wave> {
  [
    wave(1, size: 100, key_size: 256, keys: unlimited, burst: :quiet),
    wave(unlimited, size: 100, key_size: 256, keys: 10, burst: :quiet),
    wave(unlimited, size: 1, key_size: 1, keys: 0, burst: :quiet),
  ]
}

// Callers with a few windows each fall behind with their reading, beside a large stream.
fn slow_readers_beside_a_large_stream() -> List<Wave> {
  [
    wave(1, size: 100, key_size: 256, keys: unlimited, burst: :quiet),
    wave(unlimited, size: 20, key_size: 1, keys: 1, burst: :stragglers),
  ]
}

// Streams correct thousands of windows at once. Short keys let the most windows fit.
fn wide_corrections() -> List<Wave> {
  [
    wave(unlimited, size: 4100, key_size: 1, keys: 1, burst: :stragglers),
    wave(unlimited, size: 513, key_size: 1, keys: 1, burst: :stragglers),
  ]
}

// ## Any crowd

fn drawn_habit(edit rng: random.Rng) -> Habit {
  sizes = [1, 20, 100, 513, 1030, 4100]
  Habit {
    size: sizes[rng.below(sizes.size)],
    key_size: [1, 40, 256][rng.below(3)],
    keys: [0, 1, 1, 3][rng.below(4)],
    burst: [Burst.quiet, Burst.stragglers, Burst.stragglers, Burst.late_events][rng.below(4)],
  }
}

// Two small waves and an endless one, with a large stream before, between or after them. Then
// callers who need no windows take any places that are left.
fn drawn_crowd(seed: Int) -> List<Wave> {
  var rng = random.new(seed)
  var waves = List.filled_by(3, i => {
    count = if i == 2 { unlimited } else { rng.below(60) }
    Wave { habit: drawn_habit(edit rng), count }
  })

  large = Habit { ..drawn_habit(edit rng), size: 100, keys: unlimited }
  waves.insert(rng.below(4), Wave { habit: large, count: 1 })
  waves.push(Wave { habit: Habit { ..drawn_habit(edit rng), keys: 0 }, count: unlimited })
  waves
}

// ## Callers that have gone

// However their connections ended, nothing is still set aside for them. It would add up to more
// than the server's memory.
fn come_and_go(port: net.Port) {
  endings: List<Text> = ["END\n", "HELO\n", "{"k".repeat(2000)}\n", "EVENT k"]
  _ = tasks.map(endings, last => {
    for _ in 0..600 {
      var caller = connect(port)
      check("a passing caller", caller.ask("FIXED 10 0\nEVENT k 1 1\nMARK 0\n"), ["OK", "MARK 0"])
      caller.socket.add(last)
      Net.shutdown(caller.socket)
      _ = read_until(caller.socket, edit caller.reader, "nothing")
    }
  })
}

fn check_crowd(memory: Str, waves: [Wave], at_least: Int) {
  with_server(memory, port => {
    count = crowd(port, waves)
    if count < at_least { panic("only {count} callers fit") }
  })
}

fn main() {
  check_crowd("32M", newcomers_at_a_full_server(), at_least: 10)
  check_crowd("32M", slow_readers_beside_a_large_stream(), at_least: 35)
  check_crowd("64M", wide_corrections(), at_least: 50)
  for seed in 0..12 { check_crowd("32M", drawn_crowd(seed), at_least: 2) }

  // With this much memory, the server uses several cores.
  for seed in 12..14 { check_crowd("128M", drawn_crowd(seed), at_least: 2) }
  with_server("16M", port => come_and_go(port))
}
