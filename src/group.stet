// Watchers that are all sent the same lines, and the lines that each has yet to take. Nothing here
// waits or uses a port.
import ./pacing { batch_size }

// Watchers share each batch. Its weight is the memory that it takes, with its entry in every
// backlog.
pub data Batch { lines: Text, weight: Int }

data Backlog { batches: Deque<Frozen<Batch>> = Deque(), weight: Int = 0 }

fn Backlog.is_empty(self) -> Bool { @batches.is_empty() }

// A watcher with no lines to take is *idle*. Their number is kept, because each of thousands of
// stalled watchers may ask for it ten times a second.
pub type Group { backlogs: Map<Int, Backlog> = Map(), pub readonly idle_count: Int = 0 }
  claim @idle_count == @backlogs.count((_, backlog) => backlog.is_empty())

pub fn Group.new() -> Group { Group {} }

pub fn Group.size(self) -> Size { @backlogs.size }

pub fn Group.has_lines_for(self, id: Int) -> Bool {
  @backlogs.get(id) is some(backlog) and not backlog.is_empty()
}

pub fn Group.is_heavier_than(self, id: Int, weight: Int) -> Bool {
  @backlogs.get(id) is some(backlog) and backlog.weight > weight
}

pub fn Group.find_heavier_than(self, weight: Int) -> Int? {
  for id, backlog in @backlogs {
    if backlog.weight > weight { return id }
  }

  none
}

pub fn Group.add(edit self, id: Int, take backlog: Backlog = Backlog {}) {
  require not @backlogs.has(id)

  if backlog.is_empty() { @idle_count += 1 }
  @backlogs[id] = backlog
}

pub fn Group.add_all(edit self, other: Group) {
  for id, backlog in other.backlogs { @add(id, backlog) }
}

pub fn Group.remove(edit self, id: Int) {
  if @backlogs.swap_remove(id) is some(backlog) and backlog.is_empty() { @idle_count -= 1 }
}

pub fn Group.send(edit self, batch: Frozen<Batch>) {
  for _, edit backlog in @backlogs {
    backlog.batches.push_back(batch)
    backlog.weight += batch.weight
  }

  @idle_count = 0
}

// Removes and returns about one batch of the watcher's next lines, if it has any here.
pub fn Group.take_lines(edit self, id: Int) -> Text? {
  edit backlog = @backlogs.get(id) else return none
  if backlog.is_empty() { return none }

  var lines = ""
  while backlog.batches.first() is some(batch)
      and (lines.is_empty() or lines.size + batch.lines.size <= batch_size) {
    lines.add(batch.lines)
    backlog.weight -= batch.weight
    backlog.batches.pop_front()
  }

  if backlog.is_empty() {
    backlog = Backlog {}  // An idle watcher keeps no buffer.
    @idle_count += 1
  }

  lines
}
