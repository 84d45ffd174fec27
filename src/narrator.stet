// Tells what happens to a named stream one line at a time, so that the telling can stop anywhere
// and be carried on by another connection. Nothing here waits or uses a port.
//
// A *story* is all the lines of one event or one milestone. Each is finished before the next
// begins.
import ./events { Event, Grace }
import ./pacing { batch_size }
import ./protocol
import ./stream { Change, Notice, Stream }

const max_lines_in_batch = 200

pub type Milestone = time(Int) | grace(Grace) | end | abandoned

type Line = notice(Notice) | reached(Milestone)

// What watchers are sent for it.
fn Line.text(self) -> Text {
  match self {
    :notice(notice) => protocol.notice_line(notice)
    :reached(:time(time)) => protocol.mark_line(time)
    :reached(:grace(_)) => ""  // Watchers get only its notices.
    :reached(:end) => protocol.end_line
    :reached(:abandoned) => protocol.goodbye_line(:abandoned)
  }
}

pub type Verdict = accepted | late | full

type Story = event | milestone(Milestone)

// What an event did to windows that had been reported. The first `told` of those have been told.
data Amendments { key: Text = "", changes: List<Change> = [], told: Size = 0 }

pub type Narrator {
  pub readonly stream: Stream,
  story: Story? = none,
  amendments: Amendments = Amendments {},
  ahead: Deque<Milestone> = Deque(),
  pub readonly begun_count: Int = 0,                               // of milestones
  pub readonly notices: ProofOnly<List<Notice>> = proof_only([]),  // all that have been told
}
  // No notice is skipped or repeated, wherever the telling stops.
  claim @amendments.told <= @amendments.changes.size
  claim @stream.agrees_with(
    @notices + @stream.notices_of(@amendments.key, @amendments.changes[@amendments.told..])
  )
  claim if @amendments.told == @amendments.changes.size { @amendments.changes.is_empty() }
  claim if @story is none { @amendments.changes.is_empty() and @stream.is_caught_up() }

pub fn Narrator.new(take stream: Stream) -> Narrator {
  proved require stream.agrees_with([]) and stream.is_caught_up()

  Narrator { stream }
}

pub fn Narrator.is_in_story(self) -> Bool { @story is not none }

pub fn Narrator.has_more_to_tell(self) -> Bool { @is_in_story() or not @ahead.is_empty() }

// Whether the stream will be at `time` once the waiting milestones are told, and never past it.
pub spec fn Narrator.is_bound_for(self, time: Int) -> Bool {
  @stream.marker <= time
    and (every i in 0..@ahead.size {
      @ahead[i] is :grace(_) or (@ahead[i] is :time(next) and next <= time)
    })
    and (@stream.marker == time or (@ahead.size > 0 and @ahead[@ahead.size - 1] == :time(time)))
}

// Whether the last waiting milestone abandons the stream, and those before it bring it to `time`.
pub spec fn Narrator.will_abandon_at(self, time: Int) -> Bool {
  last = @ahead.size - 1
  last >= 0
    and @ahead[last] is :abandoned
    and @stream.marker <= time
    and (every i in 0..last {
      @ahead[i] is :grace(_) or (@ahead[i] is :time(next) and next <= time)
    })
    and (@stream.marker == time or (last > 0 and @ahead[last - 1] == :time(time)))
}

// Whether the stream has `grace`, or will after the next milestone, and no other is waiting.
pub spec fn Narrator.is_bound_for_grace(self, grace: Int) -> Bool {
  (every i in 0..@ahead.size {
    if @ahead[i] is :grace(next) { next == grace }
  }) and (@stream.grace() == grace or (@ahead.size > 0 and @ahead[0] is :grace(_)))
}

// An event has to be judged by the latest time and grace, so it can't overtake a milestone.
pub fn Narrator.add(edit self, event: Event, room: Size) -> Verdict {
  require not @has_more_to_tell()
  claim @stream.events() == (old @stream).events() + if result is :accepted { [event] } else { [] }
  claim @notices == old @notices and @stream.marker == old @stream.marker
  claim @stream.grace() == (old @stream).grace()

  spec was = @stream
  match take @stream.add(event, room) {
    :accepted(changes) => {
      proof @stream.agrees_after(was, event, room, changes, @notices)
      if not changes.is_empty() { @amendments = Amendments { key: event.key, changes } }
      @story = :event
      :accepted
    }
    :late => :late
    :full => :full
  }
}

pub fn Narrator.announce(edit self, milestone: Milestone) { @ahead.push_back(milestone) }

pub fn Narrator.announced_count(self) -> Int { @begun_count + @ahead.size }

// Carries on with the present story, or begins the next, and returns a batch of its lines. If
// nobody is there to hear them, they're passed over, and the batch is empty.
pub inline fn Narrator.next_batch(edit self, is_heard: Bool) -> Text {
  claim @stream.events() == (old @stream).events()
  claim every time: Int {
    if (old self).is_bound_for(time) { @is_bound_for(time) }
  }

  claim every grace: Int {
    if (old self).is_bound_for_grace(grace) { @is_bound_for_grace(grace) }
  }

  @begin_story()
  var lines = ""
  for _ in 0..max_lines_in_batch {
    line = @next_line() else break
    if is_heard { lines.add(line.text()) }
    if lines.size >= batch_size { break }
  }

  lines
}

// Does nothing in the middle of a story, or if no milestone is waiting.
fn Narrator.begin_story(edit self) {
  claim every time: Int {
    if (old self).is_bound_for(time) { @is_bound_for(time) }
  }

  claim every grace: Int {
    if (old self).is_bound_for_grace(grace) { @is_bound_for_grace(grace) }
  }

  if @is_in_story() { return }
  milestone = @ahead.pop_front() else return
  prove milestone == (old @ahead)[0] and @ahead.size == (old @ahead).size - 1
  prove every i in 0..@ahead.size { @ahead[i] == (old @ahead)[i + 1] }
  match milestone {
    :time(time) => @stream.advance(time)
    :grace(grace) => @stream.set_grace(grace)
    :end => @stream.end()
    :abandoned => {}
  }

  @story = :milestone(milestone)
  @begun_count += 1
}

// Returns none once the story is over.
fn Narrator.next_line(edit self) -> Line? {
  claim @notices == old @notices + if result is some(:notice(notice)) { [notice] } else { [] }
  claim @stream.events() == (old @stream).events() and @stream.marker == old @stream.marker
  claim identical(@ahead, old @ahead) and @stream.grace() == (old @stream).grace()

  // A milestone's line comes after all that's due.
  claim if result is not some(:notice(_)) {
    @stream.agrees_with(@notices) and @stream.is_caught_up() and not @is_in_story()
  }

  story = try @story
  if @amendments.changes.get(@amendments.told) is some(change) {
    notice = @stream.notice_of(@amendments.key, change)
    @amendments.told += 1
    if @amendments.told == @amendments.changes.size { @amendments = Amendments {} }
    @notices = proof_only(@notices + [notice])
    return :notice(notice)
  }

  if @stream.next_notice() is some(notice) {
    @notices = proof_only(@notices + [notice])
    return :notice(notice)
  }

  @story = none
  if story is :milestone(milestone) { Line.reached(milestone) } else { none }
}
