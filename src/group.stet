// Watchers that are all sent the same lines, and the lines that each has yet to take. Nothing here
// waits or uses a port.
import ./pacing { batch_size }

// Watchers share each batch. Its weight is the memory that it takes, with its entry in every
// backlog.
pub data Batch { lines: Text, weight: Int }

data Backlog { batches: Deque<Frozen<Batch>> = Deque(), weight: Int = 0 }

// Each watcher either has a backlog, which is never empty, or is *idle*. They're kept apart because
// each of thousands of stalled watchers may ask ten times a second whether any is idle.
pub type Group { backlogs: Map<Int, Backlog> = Map(), idle: Set<Int> = Set() }

pub fn Group.new() -> Group { Group {} }

pub fn Group.size(self) -> Int { @backlogs.size + @idle.size }

pub fn Group.idle_count(self) -> Size { @idle.size }

pub fn Group.has_lines_for(self, id: Int) -> Bool { @backlogs.has(id) }

pub fn Group.is_heavier_than(self, id: Int, weight: Int) -> Bool {
  @backlogs.get(id) is some(backlog) and backlog.weight > weight
}

pub fn Group.find_heavier_than(self, weight: Int) -> Int? {
  for id, backlog in @backlogs {
    if backlog.weight > weight { return id }
  }

  none
}

pub fn Group.add(edit self, id: Int) { @idle.add(id) }

pub fn Group.add_all(edit self, other: Group) {
  @idle.add_all(other.idle)
  for id, backlog in other.backlogs { @backlogs[id] = backlog }
}

pub fn Group.remove(edit self, id: Int) {
  @idle.swap_remove(id)
  @backlogs.swap_remove(id)
}

pub fn Group.send(edit self, batch: Frozen<Batch>) {
  for id in @idle { @backlogs[id] = Backlog {} }
  @idle.clear()
  for _, edit backlog in @backlogs {
    backlog.batches.push_back(batch)
    backlog.weight += batch.weight
  }
}

// Removes and returns about one batch of the watcher's next lines, if it has any here.
pub fn Group.take_lines(edit self, id: Int) -> Text? {
  edit backlog = @backlogs.get(id) else return none
  var lines = ""
  while backlog.batches.first() is some(batch)
      and (lines.is_empty() or lines.size + batch.lines.size <= batch_size) {
    lines.add(batch.lines)
    backlog.weight -= batch.weight
    backlog.batches.pop_front()
  }

  if backlog.batches.is_empty() {
    @backlogs.swap_remove(id)
    @idle.add(id)
  }

  lines
}
