// Handles one connection, which has a stream of its own. Connections share nothing.
import net
import server/listener { Connection }
import ./protocol { Command, Refusal }
import ./stream { Stream }

pub const options: listener.Options = listener.Options {
  shutdown_timeout: 4s,
  files_per_connection: 0,
}

pub fn handle_connection(edit connection: Connection) {
  var stream: Stream? = none
  loop {
    connection.mark_idle()  // A shutdown doesn't wait for a connection that is between lines.
    line = connection.read_line(protocol.max_line_size)
    if line.trim().is_empty() { continue }

    next = run_command(
      edit connection,
      edit stream,
      protocol.parse_command(line),
    ) catch Refusal(refusal) {
      // A caller that sends something else may be speaking another protocol.
      if refusal is :unknown_command { return connection.send("BYE unknown_command\n") }
      connection.send(protocol.refusal_line(refusal, line))
      continue
    }

    if next is :hang_up { return }
  }
}

type Next = keep_reading | hang_up

fn run_command(edit connection: Connection, edit chosen: Stream?, command: Command) -> Next {
  match command {
    :choose(size) => {
      if chosen is not none { fail Refusal.already_chosen }
      chosen = Stream.new(size)
      connection.send("OK\n")
    }
    :event(event) => {
      edit stream = chosen else fail Refusal.no_windows
      stream.add(event)
    }
    :end => {
      edit stream = chosen else fail Refusal.no_windows
      while stream.close_next() is some(window) { connection.send(protocol.final_line(window)) }
      connection.send("END\n")
      return :hang_up
    }
  }

  :keep_reading
}

// The listener calls this whenever a connection ends, unless handle_connection returned normally.
pub fn send_goodbye(socket: net.Conn, reason: listener.EndReason) {
  match reason {
    :full => _ = Net.write(socket, "BYE busy\n")
    :draining => _ = Net.write(socket, "BYE shutting_down\n")
    :idle => _ = Net.write(socket, "BYE idle\n")
    :too_long => _ = Net.write(socket, "BYE line_too_long\n")
    :stopped(_) | :closed | :aborted => {}
  }
}
