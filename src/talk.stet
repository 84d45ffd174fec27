// The conversation on one connection. It reads each line, hands that to the module for the caller's
// role, and tells the caller of a refusal or of why it's hung up on.
import cores
import net
import tasks
import server/listener { Connection }
import ./feeding { Replaced }
import ./hangup
import ./hub { FeederPass, Hub, WatcherPass }
import ./outbox { Outbox }
import ./pacing { max_stall }
import ./protocol { Goodbye, Refusal }
import ./quota { Callers }
import ./stream { Stream }
import ./unnamed
import ./watching

// Closing a connection loses its open windows, and a live stream may be quiet for minutes.
const stream_idle_timeout = 1h

pub const options: listener.Options = listener.Options {
  write_timeout: max_stall,
  close_wait: max_stall,  // A caller's own system may still hold megabytes of its last lines.
  shutdown_timeout: 4s,
  files_per_connection: 0,
  memory_per_connection: quota.memory_per_caller,
}

// A caller chooses its role once. One that watches leaves the conversation, since none of its later
// lines is answered. The box keeps the frame of `run_lines` small, which saves time on every line.
type Role = undecided | owner(Box<Stream>) | feeder(FeederPass)

type Next = keep_reading | hang_up | watch(WatcherPass)

// Only the owner of an unnamed stream gets notices from its outbox.
spec fn is_up_to_date(outbox: Outbox, role: Role) -> Bool {
  match role {
    :owner(stream) => unnamed.is_up_to_date(outbox, stream)
    :undecided | :feeder(_) => outbox.has_sent_all() and outbox.notices.is_empty()
  }
}

// **Callers are kept apart.** Of these ports, only Hub holds another connection's events or
// windows, and only those of named streams.
pub fn handle_connection(edit connection: Connection, stripes: cores.Stripes)
    uses network.io, tasks, Clock, Log, Callers, Hub {
  // Only the outbox keeps a slow caller's replies from piling up.
  claim never uses Connection.send except [Outbox.reply, Outbox.add, Outbox.finish]

  var outbox = Outbox.new()
  run_lines(edit connection, edit outbox, stripes) catch reason {
    goodbye: Goodbye = match reason {
      listener.EndReason(:too_long) => :line_too_long
      listener.EndReason(other) => fail other
      Replaced(_) => :replaced
    }

    outbox.reply(edit connection, protocol.goodbye_line(goodbye))
  }

  hangup.wait_for_delivery(edit connection)
}

fn run_lines(edit connection: Connection, edit outbox: Outbox, stripes: cores.Stripes) {
  proved require is_up_to_date(outbox, :undecided)

  _place = quota.take_place() else fail listener.EndReason.full
  var role = Role.undecided
  loop {
    // No line is read until all that's due has been sent.
    invariant is_up_to_date(outbox, role)

    line = next_line(edit connection, role)
    if line.trim().is_empty() { continue }

    next = run_line(edit connection, edit outbox, edit role, line, stripes) catch Refusal(refusal) {
      // A caller that sends something else may be speaking another protocol.
      if refusal is :unknown_command {
        return outbox.reply(edit connection, protocol.goodbye_line(:unknown_command))
      }

      outbox.reply(edit connection, protocol.refusal_line(refusal, line))
      continue
    }

    match next {
      :keep_reading => {}
      :hang_up => return
      :watch(pass) => return watching.serve(edit connection, pass)
    }
  }
}

inline fn next_line(edit connection: Connection, role: Role) -> List<u8> {
  claim never uses Hub except [feeding.next_line]
  claim if role is not :feeder(_) { feeding.next_line never called }

  if role is :feeder(pass) { return feeding.next_line(edit connection, pass) }
  connection.mark_idle()  // A shutdown doesn't wait for a connection that is between lines.
  connection.read_line(protocol.max_line_size)
}

inline fn run_line(
  edit connection: Connection,
  edit outbox: Outbox,
  edit role: Role,
  line: [u8],
  stripes: cores.Stripes,
) -> Next {
  proved require is_up_to_date(outbox, role)
  claim if succeeds or fails Refusal(_) { is_up_to_date(outbox, role) }

  // A connection with a stream of its own has nothing to do with the named ones.
  claim never uses Hub except [choose_role, feeding.run_line]
  claim if old role is :owner(_) { choose_role never called and feeding.run_line never called }

  was_last = match edit role {
    :undecided => return choose_role(edit connection, edit outbox, edit role, line, stripes)
    :owner(stream) => unnamed.run_line(edit connection, edit outbox, edit stream, line)
    :feeder(pass) => feeding.run_line(edit connection, edit outbox, pass, line)
  }

  if was_last { :hang_up } else { :keep_reading }
}

fn choose_role(
  edit connection: Connection,
  edit outbox: Outbox,
  edit role: Role,
  line: [u8],
  stripes: cores.Stripes,
) -> Next {
  proved require role is :undecided and is_up_to_date(outbox, role)
  claim if succeeds or fails Refusal(_) { is_up_to_date(outbox, role) }

  // It only joins a named stream, and leaves it again if the feeder's pass is dropped.
  claim never uses Hub except [Hub.feed, Hub.watch, Hub.disconnect]

  match protocol.parse_command(line) {
    :choose(shape, grace) => {
      role = :owner(Box.of(Stream.new(shape, grace)))
      outbox.reply(edit connection, protocol.ok_line)
    }
    :feed(feed) => {
      pass = Hub.feed(stripes.stripe_of(feed.stream), feed, quota.current_budget())
      outbox.reply(edit connection, protocol.joined_line(pass.event_count))
      role = :feeder(pass)
    }
    :watch(name) => {
      connection.flush()  // A watcher's lines bypass the connection's buffer.
      return :watch(Hub.watch(stripes.stripe_of(name), name) else fail Refusal.no_stream)
    }
    :event(_) | :mark(_) | :grace(_) | :end => fail Refusal.no_windows
  }

  connection.idle_timeout = stream_idle_timeout
  :keep_reading
}

// The listener calls this whenever a connection ends, unless handle_connection returned normally.
pub fn send_goodbye(socket: net.Conn, reason: listener.EndReason) {
  goodbye: Goodbye = match reason {
    :full => :busy
    :draining => :shutting_down
    :idle => :idle
    :too_long | :stopped(_) | :closed | :aborted => return
  }

  _ = Net.write(socket, protocol.goodbye_line(goodbye))
}
