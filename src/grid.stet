// Fixed and sliding windows. One starts at each multiple of `step`, and a fixed grid is one whose
// step is its size.
import ./events { Edge, Length, Time }

// An event costs time and memory for each window that it's in.
const max_overlap = 10_000

// A step that was longer than the size would leave some events in no window.
pub type Grid { pub readonly size: Length, pub readonly step: Length } where step <= size

pub fn Grid.fixed(size: Length) -> Grid { Grid { size, step: size } }

pub fn Grid.sliding(size: Length, step: Length) -> Grid? {
  if step <= size and size.ceil_div(step) <= max_overlap { Grid { size, step } } else { none }
}

// Whether one of the grid's windows starts at `start`, and holds `time`.
pub spec fn Grid.is_start_for(self, start: Int, time: Int) -> Bool {
  start % @step == 0 and start <= time < start + @size
}

// Returns the start of each window that holds `time`, earliest first.
pub fn Grid.starts_holding(self, time: Time) -> List<Edge> {
  claim every start in result { @is_start_for(start, time) }
  claim every start: Int {
    if @is_start_for(start, time) { result.has(start) }
  }

  claim (result.size - 1) * @step < @size
  claim every i in 0..result.size {
    every j in 0..i { result[j] < result[i] }
  }

  var starts = List<Edge>()
  var start = ((time - @size).floor_div(@step) + 1) * @step
  while start <= time {
    invariant start % @step == 0 and time - @size < start
    invariant time - @size < start - starts.size * @step
      and (starts.is_empty() or start - @step <= time)
    invariant every earlier in starts { @is_start_for(earlier, time) and earlier < start }
    invariant every other: Int {
      if @is_start_for(other, time) and other < start { starts.has(other) }
    }

    starts.push(start)
    start += @step
  }

  starts
}

expect Grid.fixed(60).starts_holding(-1) == [-60]
expect Grid.fixed(60).starts_holding(60) == [60]
expect Grid { size: 10, step: 4 }.starts_holding(9) == [0, 4, 8]
expect Grid { size: 10, step: 4 }.starts_holding(10) == [4, 8]
expect Grid.sliding(10, 11) is none
expect Grid.sliding(20_000, 2) is not none
expect Grid.sliding(20_001, 2) is none
