// Handles the lines of a caller that feeds a named stream.
import server/listener { Connection }
import ./hub { FeederPass, FeederStatus, Hub }
import ./named_stream { Answer, Request }
import ./outbox { Outbox }
import ./protocol { Refusal }
import ./quota
import ./turns

// Another connection has joined with this feeder's name.
pub data Replaced {}

// While the caller is quiet, this does any work that others have left.
pub fn next_line(edit connection: Connection, pass: FeederPass) -> List<u8> {
  loop {
    connection.mark_idle()

    // `read_line_or` would let every watcher run after each line, and write just that line's
    // notices.
    if connection.buffered().has('\n') { return connection.read_line(protocol.max_line_size) }
    line = connection.read_line_or(
      protocol.max_line_size,
      hub.news_for_feeders(pass.id),
      () => status(pass) is :has_work | :replaced,
    )
    if take line is some(whole) { return whole }
    if status(pass) is :replaced { fail Replaced {} }
    catch_up(pass.id)
  }
}

// Returns whether the line was the caller's last.
pub fn run_line(
  edit connection: Connection,
  edit outbox: Outbox,
  pass: FeederPass,
  line: [u8],
) -> Bool {
  claim outbox.notices == old outbox.notices
    and outbox.has_sent_all() == (old outbox).has_sent_all()

  request = request_of(line) catch refusal {
    if protocol.is_event_line(line) { _ = submit(edit connection, pass, :bad_event) }
    if status(pass) is :replaced { fail Replaced {} }
    fail refusal
  }

  answer = submit(edit connection, pass, request)
  if answer is :marked(_) | :grace_set(_) { catch_up(pass.id) }
  match answer {
    :accepted | :counted => {}
    :late => outbox.reply(edit connection, protocol.late_line(line))
    :full => fail Refusal.full
    :marked(marker) => outbox.reply(edit connection, protocol.mark_line(marker))
    :grace_set(grace) => outbox.reply(edit connection, protocol.grace_line(grace))
    :ended => outbox.reply(edit connection, protocol.end_line)
  }

  answer is :ended
}

fn request_of(line: [u8]) -> Request fails Refusal {
  match take protocol.parse_command(line) {
    :event(event) => :event(event)
    :mark(time) => :mark(time)
    :grace(grace) => :grace(grace)
    :end => :end
    :choose(_, _) | :feed(_) | :watch(_) => fail Refusal.already_chosen
  }
}

// Returns once the stream has handled the request.
fn submit(edit connection: Connection, pass: FeederPass, request: Request) -> Answer {
  loop {
    match Hub.handle(pass.id, pass.seat, request, quota.current_budget()) {
      :handled(answer) => return answer
      :replaced => fail Replaced {}
      :not_yet => wait_for_stream(edit connection, pass)
    }
  }
}

// The stream has work to finish first, which may in turn be waiting for a watcher.
fn wait_for_stream(edit connection: Connection, pass: FeederPass) {
  connection.flush()
  if status(pass) is :held_up {
    _wait = Hub.start_waiting(pass.id, pass.seat)
    _ = hub.news_for_feeders(pass.id).wait_until(forever, () => status(pass) is not :held_up)
  }

  turns.yield_or_abort()
}

fn status(pass: FeederPass) -> FeederStatus { Hub.feeder_status(pass.id, pass.seat) }

// Does all the work that needn't wait for a watcher.
fn catch_up(id: Int) {
  while Hub.work(id, quota.current_budget()) { turns.yield_or_abort() }
}
