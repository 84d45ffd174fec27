// Handles one connection, which has a stream of its own. Connections share nothing.
import net
import tasks
import server/listener { Connection }
import ./protocol { Refusal }
import ./quota
import ./stream { Change, Notice, Stream }

// In bytes. Each slow caller holds a batch, and with one more line this still fits in 8 KB.
const batch_size = 7 << 10

// Closing a connection loses its open windows, and a live stream may be quiet for minutes.
const stream_idle_timeout = 1h

pub const options: listener.Options = listener.Options {
  shutdown_timeout: 4s,
  files_per_connection: 0,
}

pub fn handle_connection(edit connection: Connection) {
  var stream: Stream? = none
  loop {
    connection.mark_idle()  // A shutdown doesn't wait for a connection that is between lines.
    line = connection.read_line(protocol.max_line_size)
    if line.trim().is_empty() { continue }

    next = run_line(edit connection, edit stream, line) catch Refusal(refusal) {
      // A caller that sends something else may be speaking another protocol.
      if refusal is :unknown_command { return connection.send("BYE unknown_command\n") }
      connection.send(protocol.refusal_line(refusal, line))
      continue
    }

    if next is :hang_up { return }
  }
}

type Next = keep_reading | hang_up

fn run_line(edit connection: Connection, edit chosen: Stream?, line: [u8]) -> Next {
  match protocol.parse_command(line) {
    :choose(shape, grace) => {
      if chosen is not none { fail Refusal.already_chosen }
      chosen = Stream.new(shape, grace)
      connection.idle_timeout = stream_idle_timeout
      connection.send("OK\n")
    }
    :event(event) => {
      edit stream = chosen else fail Refusal.no_windows
      match stream.add(event, quota.room_for_windows(stream.open_count())) {
        :accepted(changes) => send_notices(edit connection, edit stream, event.key, changes)
        :late => connection.send(protocol.late_line(line))
        :full => fail Refusal.full
      }
    }
    :mark(time) => {
      edit stream = chosen else fail Refusal.no_windows
      stream.advance(time)
      send_notices(edit connection, edit stream)
      connection.send("MARK {stream.marker}\n")
    }
    :end => {
      edit stream = chosen else fail Refusal.no_windows
      stream.advance(Int.max_value())
      send_notices(edit connection, edit stream)
      connection.send("END\n")
      return :hang_up
    }
  }

  :keep_reading
}

// Sends the notices of an event's changes, and then whatever is due. One event can correct
// thousands of windows, and one marker can finish them all, so this works in batches.
fn send_notices(
  edit connection: Connection,
  edit stream: Stream,
  key: Text = "",
  changes: [Change] = [],
) {
  var batch = ""
  for change in changes {
    add_notice(edit connection, edit batch, stream.notice_of(key, change))
  }

  while stream.next_notice() is some(notice) { add_notice(edit connection, edit batch, notice) }
  if not batch.is_empty() { connection.send(batch) }
}

// Sends the batch if this fills it, and then lets other connections run.
fn add_notice(edit connection: Connection, edit batch: Text, notice: Notice) {
  batch.add(protocol.notice_line(notice))
  if batch.size < batch_size { return }
  connection.send(batch)
  connection.flush()  // Otherwise the connection would gather up to 64 KB of batches.
  batch.clear()
  if not tasks.yield_now() { fail listener.EndReason.aborted }
}

// The listener calls this whenever a connection ends, unless handle_connection returned normally.
pub fn send_goodbye(socket: net.Conn, reason: listener.EndReason) {
  match reason {
    :full => _ = Net.write(socket, "BYE busy\n")
    :draining => _ = Net.write(socket, "BYE shutting_down\n")
    :idle => _ = Net.write(socket, "BYE idle\n")
    :too_long => _ = Net.write(socket, "BYE line_too_long\n")
    :stopped(_) | :closed | :aborted => {}
  }
}
