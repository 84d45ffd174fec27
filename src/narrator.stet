// Tells what happens to a named stream one line at a time, so that the telling can stop anywhere
// and be carried on by another connection. Nothing here waits or uses a port.
//
// A *story* is all the lines of one event or one milestone. Each is finished before the next
// begins.
import ./events { Event }
import ./stream { Change, Notice, Stream }

pub type Milestone = time(Int) | end | abandoned

pub type Line = notice(Notice) | reached(Milestone)

pub type Verdict = accepted | late | full

type Story = event | milestone(Milestone)

// What an event did to windows that had been reported. The first `told` of those have been told.
data Amendments { key: Text = "", changes: List<Change> = [], told: Size = 0 }

pub type Narrator {
  pub readonly stream: Stream,
  story: Story? = none,
  amendments: Amendments = Amendments {},
  ahead: Deque<Milestone> = Deque(),
}

pub fn Narrator.new(take stream: Stream) -> Narrator { Narrator { stream } }

pub fn Narrator.is_in_story(self) -> Bool { @story is not none }

pub fn Narrator.has_more_to_tell(self) -> Bool { @is_in_story() or not @ahead.is_empty() }

// An event has to be judged by the stream's latest time, so it can't overtake a milestone.
pub fn Narrator.add(edit self, event: Event, room: Size) -> Verdict {
  require not @has_more_to_tell()

  match take @stream.add(event, room) {
    :accepted(changes) => {
      if not changes.is_empty() { @amendments = Amendments { key: event.key, changes } }
      @story = :event
      :accepted
    }
    :late => :late
    :full => :full
  }
}

pub fn Narrator.announce(edit self, milestone: Milestone) { @ahead.push_back(milestone) }

// Does nothing in the middle of a story, or if no milestone is waiting.
pub fn Narrator.begin_story(edit self) {
  if @is_in_story() { return }
  milestone = @ahead.pop_front() else return
  match milestone {
    :time(time) => @stream.advance(time)
    :end => @stream.advance(Int.max_value())
    :abandoned => {}
  }

  @story = :milestone(milestone)
}

// Returns none once the story is over.
pub fn Narrator.next_line(edit self) -> Line? {
  story = try @story
  if @amendments.changes.get(@amendments.told) is some(change) {
    notice = @stream.notice_of(@amendments.key, change)
    @amendments.told += 1
    if @amendments.told == @amendments.changes.size { @amendments = Amendments {} }
    return :notice(notice)
  }

  if @stream.next_notice() is some(notice) { return :notice(notice) }
  @story = none
  if story is :milestone(milestone) { Line.reached(milestone) } else { none }
}
