// Handles one connection, which has a stream of its own unless it turns to a named one.
import cores
import net
import tasks
import server/listener { Connection }
import ./feeding
import ./hangup
import ./hub { FeederPass, Hub, WatcherPass }
import ./outbox { Outbox }
import ./pacing { max_stall }
import ./protocol { Goodbye, Refusal }
import ./quota { Callers }
import ./stream { Change, Stream }
import ./watching

// Closing a connection loses its open windows, and a live stream may be quiet for minutes.
const stream_idle_timeout = 1h

pub const options: listener.Options = listener.Options {
  write_timeout: max_stall,
  close_wait: max_stall,  // A caller's own system may still hold megabytes of its last lines.
  shutdown_timeout: 4s,
  files_per_connection: 0,
  memory_per_connection: quota.memory_per_caller,
}

// Whether the caller has been sent a line for each notice, and those give exactly the windows that
// have finished, and call final just those whose grace period is over, or was under an earlier
// grace.
spec fn is_up_to_date(outbox: Outbox, chosen: Stream?) -> Bool {
  outbox.has_sent_all() and match chosen {
    some(stream) => stream.agrees_with(outbox.notices) and stream.is_caught_up()
    none => outbox.notices.is_empty()
  }
}

// **Callers are kept apart.** Of these ports, only Hub holds another connection's events or
// windows, and only those of named streams.
pub fn handle_connection(edit connection: Connection, stripes: cores.Stripes)
    uses network.io, tasks, Clock, Log, Callers, Hub {
  // Only the outbox keeps a slow caller's replies from piling up.
  claim never uses Connection.send except [Outbox.reply, Outbox.add, Outbox.finish]

  var outbox = Outbox.new()
  run_lines(edit connection, edit outbox, stripes) catch :too_long {
    outbox.reply(edit connection, protocol.goodbye_line(:line_too_long))
  }

  hangup.wait_for_delivery(edit connection)
}

fn run_lines(edit connection: Connection, edit outbox: Outbox, stripes: cores.Stripes) {
  proved require is_up_to_date(outbox, none)

  _place = quota.take_place() else fail listener.EndReason.full
  var stream: Stream? = none
  loop {
    // No line is read until all that's due has been sent.
    invariant is_up_to_date(outbox, stream)

    connection.mark_idle()  // A shutdown doesn't wait for a connection that is between lines.
    line = connection.read_line(protocol.max_line_size)
    if line.trim().is_empty() { continue }

    next = run_line(
      edit connection,
      edit outbox,
      edit stream,
      line,
      stripes,
    ) catch Refusal(refusal) {
      // A caller that sends something else may be speaking another protocol.
      if refusal is :unknown_command {
        return outbox.reply(edit connection, protocol.goodbye_line(:unknown_command))
      }

      outbox.reply(edit connection, protocol.refusal_line(refusal, line))
      continue
    }

    match next {
      :keep_reading => {}
      :hang_up => return
      :feed(pass) => return feeding.serve(edit connection, edit outbox, pass)
      :watch(pass) => return watching.serve(edit connection, pass)
    }
  }
}

type Next = keep_reading | hang_up | feed(FeederPass) | watch(WatcherPass)

fn run_line(
  edit connection: Connection,
  edit outbox: Outbox,
  edit chosen: Stream?,
  line: [u8],
  stripes: cores.Stripes,
) -> Next {
  proved require is_up_to_date(outbox, chosen)
  claim if succeeds or fails Refusal(_) { is_up_to_date(outbox, chosen) }

  // A connection with a stream of its own has nothing to do with the named ones.
  claim never uses Hub except [Hub.feed, Hub.watch]
  claim if old chosen is not none { Hub.feed never called and Hub.watch never called }

  match protocol.parse_command(line) {
    :choose(shape, grace) => {
      if chosen is not none { fail Refusal.already_chosen }
      chosen = Stream.new(shape, grace)
      connection.idle_timeout = stream_idle_timeout
      outbox.reply(edit connection, protocol.ok_line)
    }
    :feed(feed) => {
      if chosen is not none { fail Refusal.already_chosen }
      pass = Hub.feed(stripes.stripe_of(feed.stream), feed, quota.current_budget())
      connection.idle_timeout = stream_idle_timeout
      return :feed(pass)
    }
    :watch(name) => {
      if chosen is not none { fail Refusal.already_chosen }
      connection.flush()  // A watcher's lines bypass the connection's buffer.
      return :watch(Hub.watch(stripes.stripe_of(name), name) else fail Refusal.no_stream)
    }
    :event(event) => {
      edit stream = chosen else fail Refusal.no_windows
      room = quota.current_budget().room_for_windows(stream.open_count())
      spec was = stream
      match stream.add(event, room) {
        :accepted(changes) => {
          proof stream.agrees_after(was, event, room, changes, outbox.notices)
          send_notices(edit connection, edit outbox, edit stream, event.key, changes)
        }
        :late => outbox.reply(edit connection, protocol.late_line(line))
        :full => fail Refusal.full
      }
    }
    :mark(time) => {
      edit stream = chosen else fail Refusal.no_windows
      stream.advance(time)
      send_notices(edit connection, edit outbox, edit stream)
      outbox.reply(edit connection, protocol.mark_line(stream.marker))
    }
    :grace(grace) => {
      edit stream = chosen else fail Refusal.no_windows
      stream.set_grace(grace)
      send_notices(edit connection, edit outbox, edit stream)
      outbox.reply(edit connection, protocol.grace_line(grace))
    }
    :end => {
      edit stream = chosen else fail Refusal.no_windows
      stream.end()
      hangup.send_last_lines(edit connection, ending => {
        send_notices(edit ending, edit outbox, edit stream)
        outbox.reply(edit ending, protocol.end_line)
      })

      return :hang_up
    }
  }

  :keep_reading
}

// Sends the notices of an event's changes, and then whatever is due.
fn send_notices(
  edit connection: Connection,
  edit outbox: Outbox,
  edit stream: Stream,
  key: Text = "",
  changes: [Change] = [],
) {
  proved require stream.agrees_with(outbox.notices + stream.notices_of(key, changes))
  claim if succeeds { is_up_to_date(outbox, stream) }

  for at, change in changes {
    invariant outbox.notices == old outbox.notices + stream.notices_of(key, changes[..at])

    outbox.add(edit connection, stream.notice_of(key, change))
  }

  while stream.next_notice() is some(notice) {
    invariant stream.agrees_with(outbox.notices)

    outbox.add(edit connection, notice)
  }

  outbox.finish(edit connection)
}

// The listener calls this whenever a connection ends, unless handle_connection returned normally.
pub fn send_goodbye(socket: net.Conn, reason: listener.EndReason) {
  goodbye: Goodbye = match reason {
    :full => :busy
    :draining => :shutting_down
    :idle => :idle
    :too_long | :stopped(_) | :closed | :aborted => return
  }

  _ = Net.write(socket, protocol.goodbye_line(goodbye))
}
