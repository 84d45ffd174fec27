// A named stream's watchers. A newcomer waits for its turn, is *greeted* with the stream's present
// results, and only then follows its notices. Nothing here waits or uses a port.
import ./group { Batch, Group }
import ./pacing { batch_size }

pub type Stage = being_greeted | following

// A newcomer's *turn* is the number of the stream's milestones that came before it did.
pub type Audience {
  turns: Map<Int, Int> = Map(),  // of the newcomers whose greeting has yet to begin
  being_greeted: Group = Group.new(),
  following: Group = Group.new(),
  last_id: Int = 0,
  max_weight: Int = 0,
  laggard: Int? = none,                 // a watcher whose backlog weighs more than that
  pub readonly next_turn: Int? = none,  // the earliest, though its newcomer may have left
}

pub fn Audience.new() -> Audience { Audience {} }

fn Audience.size(self) -> Int { @turns.size + @being_greeted.size() + @following.size() }

pub fn Audience.is_empty(self) -> Bool { @size() == 0 }

// ## Coming and going

pub fn Audience.join(edit self, turn: Int) -> Int {
  @last_id += 1
  @turns[@last_id] = turn
  @next_turn = min(turn, @next_turn else turn)
  @last_id
}

pub fn Audience.leave(edit self, id: Int) {
  @turns.swap_remove(id)
  @being_greeted.remove(id)
  @following.remove(id)
  if @laggard == id { @find_laggard() }

  // A map keeps the memory that it once needed.
  if @is_empty() { self = Audience { last_id: @last_id, next_turn: @next_turn } }
}

// All who have the next turn share one greeting.
pub fn Audience.begin_greeting(edit self) {
  for id, turn in @turns {
    if turn == @next_turn { @being_greeted.add(id) }
  }

  @turns.retain((_, turn) => turn != @next_turn)
  @next_turn = @turns.values().min()
}

pub fn Audience.is_anyone_being_greeted(self) -> Bool { @being_greeted.size() > 0 }

pub fn Audience.end_greeting(edit self) {
  @following.add_all(@being_greeted)
  @being_greeted = Group.new()
}

// ## Lines

// `max_backlog` is in bytes.
pub fn Audience.send(edit self, to: Stage, lines: Str, max_backlog: Int) {
  if lines.is_empty() { return }
  batch = Frozen.of(Batch { lines, weight: lines.size + 64 + 24 * @size() })
  match to {
    :being_greeted => @being_greeted.send(batch)
    :following => @following.send(batch)
  }

  @max_weight = max(max_backlog, batch_size)
  @find_laggard()
}

pub fn Audience.has_lines_for(self, id: Int) -> Bool {
  @following.has_lines_for(id) or @being_greeted.has_lines_for(id)
}

// Removes and returns about one batch of the watcher's next lines. There may be none yet.
pub fn Audience.take_lines(edit self, id: Int) -> Text {
  lines = @following.take_lines(id) else @being_greeted.take_lines(id) else ""
  if @laggard == id { @find_laggard() }
  lines
}

// ## Who is behind, and who has no lines to take

// Whether the stream has to wait for a watcher to catch up or leave.
pub fn Audience.is_behind(self) -> Bool { @laggard is not none }

pub fn Audience.is_too_far_behind(self, id: Int) -> Bool {
  @following.is_heavier_than(id, @max_weight) or @being_greeted.is_heavier_than(id, @max_weight)
}

fn Audience.find_laggard(edit self) {
  @laggard =
    @following.find_heavier_than(@max_weight) else @being_greeted.find_heavier_than(@max_weight)
}

pub fn Audience.idle_newcomers(self) -> Int { @turns.size + @being_greeted.idle_count }

pub fn Audience.idle_followers(self) -> Int { @following.idle_count }
