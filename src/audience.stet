// A named stream's watchers, and the lines that each has yet to be sent. Nothing here waits or uses
// a port.
import ./pacing { batch_size }

// A newcomer is *greeted* with the stream's present results, and only then follows its notices. Its
// turn is the number of the stream's milestones that came before it did.
pub type Stage = waiting(turn: Int) | being_greeted | following

// Watchers share each batch. Its weight is the memory that it takes, with its entry in every
// backlog.
data Batch { lines: Text, weight: Int }

data Watcher { stage: Stage, backlog: Deque<Frozen<Batch>> = Deque(), weight: Int = 0 }

fn Watcher.turn(self) -> Int? {
  if @stage is :waiting(turn) { turn } else { none }
}

// How many watchers have no lines left to be sent.
pub data IdleCounts { followers: Int = 0, newcomers: Int = 0 }

// Call this with -1 before a change to a watcher, and with 1 after it.
fn IdleCounts.count(edit self, watcher: Watcher, change: Int) {
  if not watcher.backlog.is_empty() { return }
  if watcher.stage is :following { @followers += change } else { @newcomers += change }
}

pub type Audience {
  watchers: Map<Int, Watcher> = Map(),
  last_id: Int = 0,
  max_weight: Int = 0,
  laggard: Int? = none,                 // a watcher whose backlog weighs more than that
  pub readonly next_turn: Int? = none,  // the earliest, though its newcomer may have left
  pub readonly idle: IdleCounts = IdleCounts {},
}

pub fn Audience.new() -> Audience { Audience {} }

pub fn Audience.is_empty(self) -> Bool { @watchers.is_empty() }

// Whether the stream has to wait for a watcher to catch up or leave.
pub fn Audience.is_behind(self) -> Bool { @laggard is not none }

pub fn Audience.is_too_far_behind(self, id: Int) -> Bool {
  @watchers.get(id) is some(watcher) and watcher.weight > @max_weight
}

fn Audience.find_laggard(edit self) {
  @laggard = none
  for id, watcher in @watchers {
    if watcher.weight > @max_weight {
      @laggard = id
      return
    }
  }
}

pub fn Audience.has_any(self, stage: Stage) -> Bool {
  @watchers.any((_, watcher) => watcher.stage == stage)
}

pub fn Audience.join(edit self, turn: Int) -> Int {
  @last_id += 1
  @watchers[@last_id] = Watcher { stage: :waiting(turn) }
  @idle.newcomers += 1
  @next_turn = min(turn, @next_turn else turn)
  @last_id
}

pub fn Audience.leave(edit self, id: Int) {
  if @watchers.swap_remove(id) is some(watcher) { @idle.count(watcher, -1) }
  if @watchers.is_empty() { @watchers = Map() }  // A map keeps the memory that it once needed.
  if @laggard == id { @find_laggard() }
}

// All who have the next turn share one greeting.
pub fn Audience.begin_greeting(edit self) {
  @move(:waiting(@next_turn else return), :being_greeted)
  @next_turn = @watchers.filter_map((_, watcher) => watcher.turn()).min()
}

pub fn Audience.end_greeting(edit self) { @move(:being_greeted, :following) }

fn Audience.move(edit self, from: Stage, to: Stage) {
  for _, edit watcher in @watchers {
    if watcher.stage != from { continue }
    @idle.count(watcher, -1)
    watcher.stage = to
    @idle.count(watcher, 1)
  }
}

// `max_backlog` is in bytes.
pub fn Audience.send(edit self, to: Stage, lines: Str, max_backlog: Int) {
  if lines.is_empty() { return }
  batch = Frozen.of(Batch { lines, weight: lines.size + 64 + 24 * @watchers.size })
  for _, edit watcher in @watchers {
    if watcher.stage != to { continue }
    @idle.count(watcher, -1)
    watcher.backlog.push_back(batch)
    watcher.weight += batch.weight
  }

  @max_weight = max(max_backlog, batch_size)
  @find_laggard()
}

pub fn Audience.has_lines_for(self, id: Int) -> Bool {
  @watchers.get(id) is some(watcher) and not watcher.backlog.is_empty()
}

// Removes and returns about one batch of the watcher's next lines.
pub fn Audience.take_lines(edit self, id: Int) -> Text {
  edit watcher = @watchers.get(id) else panic("a watcher stays until its connection ends")
  @idle.count(watcher, -1)
  var lines = ""
  while watcher.backlog.first() is some(batch)
      and (lines.is_empty() or lines.size + batch.lines.size <= batch_size) {
    lines.add(batch.lines)
    watcher.weight -= batch.weight
    watcher.backlog.pop_front()
  }

  @idle.count(watcher, 1)
  if watcher.backlog.is_empty() { watcher.backlog = Deque() }
  if @laggard == id { @find_laggard() }
  lines
}
