// Greets a named stream's new watchers with its present results, a batch at a time. Nothing here
// waits or uses a port.
import ./audience { Audience }
import ./open_windows { Position, first_position }
import ./pacing { batch_size }
import ./protocol
import ./stream { Stream }

// Feeders wait during a greeting. So that a run of newcomers can't shut them out, they then have
// the stream to themselves for as long as it took, up to this, or until they change its time or
// its grace.
const max_rest = 1s

// Its results have been sent up to `position`.
data Greeting { position: Position = first_position, start: MonotonicTime }

pub type Greeter { greeting: Greeting? = none, rest_until: MonotonicTime? = none }

pub fn Greeter.new() -> Greeter { Greeter {} }

pub fn Greeter.is_greeting(self) -> Bool { @greeting is not none }

// Whether a greeting is under way, or a newcomer wants one and the rest is over.
pub fn Greeter.has_work(self, audience: Audience) -> Bool {
  @is_greeting() or (audience.next_turn is not none and @rest_until is none)
}

pub fn Greeter.end_rest_if_over(edit self, now: MonotonicTime) {
  if @rest_until is some(until) and until <= now { @rest_until = none }
}

pub fn Greeter.begin(edit self, edit audience: Audience, now: MonotonicTime) {
  audience.begin_greeting()
  @greeting = Greeting { start: now }
}

// Sends the greeting's next batch, and returns whether that had any lines. `max_backlog` is in
// bytes.
pub fn Greeter.greet(
  edit self,
  edit audience: Audience,
  stream: Stream,
  max_backlog: Int,
  now: MonotonicTime,
) -> Bool {
  proved require stream.is_caught_up()

  edit greeting = @greeting else return false
  var lines = "", is_over = not audience.is_anyone_being_greeted()
  while not is_over and lines.size < batch_size {
    if stream.result_after(greeting.position) is some(notice) {
      lines.add(protocol.notice_line(notice))
      greeting.position = Position { end: notice.window.end, key: notice.key }
    } else {
      lines.add(protocol.end_of_greeting(stream.marker))
      is_over = true
    }
  }

  audience.send(:being_greeted, lines, max_backlog)
  if is_over {
    audience.end_greeting()
    @rest_until = now + min(now - greeting.start, max_rest)
    @greeting = none
  }

  not lines.is_empty()
}
