// Handles the lines of a caller that has a stream of its own.
import server/listener { Connection }
import ./hangup
import ./outbox { Outbox }
import ./protocol { Refusal }
import ./quota
import ./stream { Change, Stream }

// Whether the caller has been sent a line for each notice, and those give exactly the windows that
// have finished, and call final just those whose grace period is over, or was under an earlier
// grace.
pub spec fn is_up_to_date(outbox: Outbox, stream: Stream) -> Bool {
  outbox.has_sent_all() and stream.agrees_with(outbox.notices) and stream.is_caught_up()
}

// Returns whether the line was the caller's last.
pub fn run_line(
  edit connection: Connection,
  edit outbox: Outbox,
  edit stream: Stream,
  line: [u8],
) -> Bool {
  proved require is_up_to_date(outbox, stream)
  claim if succeeds or fails Refusal(_) { is_up_to_date(outbox, stream) }

  match protocol.parse_command(line) {
    :event(event) => {
      room = quota.current_budget().room_for_windows(stream.open_count())
      spec was = stream
      match stream.add(event, room) {
        :accepted(changes) => {
          proof stream.agrees_after(was, event, room, changes, outbox.notices)
          send_notices(edit connection, edit outbox, edit stream, event.key, changes)
        }
        :late => outbox.reply(edit connection, protocol.late_line(line))
        :full => fail Refusal.full
      }
    }
    :mark(time) => {
      stream.advance(time)
      send_notices(edit connection, edit outbox, edit stream)
      outbox.reply(edit connection, protocol.mark_line(stream.marker))
    }
    :grace(grace) => {
      stream.set_grace(grace)
      send_notices(edit connection, edit outbox, edit stream)
      outbox.reply(edit connection, protocol.grace_line(grace))
    }
    :end => {
      stream.end()
      hangup.send_last_lines(edit connection, ending => {
        send_notices(edit ending, edit outbox, edit stream)
        outbox.reply(edit ending, protocol.end_line)
      })

      return true
    }
    :choose(_, _) | :feed(_) | :watch(_) => fail Refusal.already_chosen
  }

  false
}

// Sends the notices of an event's changes, and then whatever is due.
fn send_notices(
  edit connection: Connection,
  edit outbox: Outbox,
  edit stream: Stream,
  key: Text = "",
  changes: [Change] = [],
) {
  proved require stream.agrees_with(outbox.notices + stream.notices_of(key, changes))
  claim if succeeds { is_up_to_date(outbox, stream) }

  for at, change in changes {
    invariant outbox.notices == old outbox.notices + stream.notices_of(key, changes[..at])

    outbox.add(edit connection, stream.notice_of(key, change))
  }

  while stream.next_notice() is some(notice) {
    invariant stream.agrees_with(outbox.notices)

    outbox.add(edit connection, notice)
  }

  outbox.finish(edit connection)
}
