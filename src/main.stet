// windows --listen HOST:PORT
//
// Turns out-of-order measurements into per-key window totals. README.md gives the protocol.

import cli
import cores
import net
import tasks
import server/config
import server/listener
import ./quota { Callers, Headcount }
import ./talk

data Options is cli.Cli {
  listen: net.Address,  // where callers connect
}

// The exit code is 2 for a bad option, and 1 for any other failure.
fn main() {
  Options { listen: address } = cli.read<Options>("windows")

  // Each core serves its own streams.
  with Callers = Headcount {} {
    cores.each(config.core_count(address.port), _ => serve(address))
  }
}

fn serve(address: net.Address) {
  has_listened = listener.serve(
    address.host,
    address.port,
    talk.options,
    port => Console.line("listening on {address.line_with_port(port)}"),
    connection => talk.handle_connection(edit connection),
    talk.send_goodbye,
  )
  if not has_listened { tasks.quit(1) }
}
