// windows --listen HOST:PORT
//
// Turns out-of-order measurements into per-key window totals. README.md gives the protocol.

import cli
import cores
import net
import tasks
import server/config
import server/listener
import ./hub { Hub }
import ./quota { Callers, Headcount }
import ./talk

data Options is cli.Cli {
  listen: net.Address,  // where callers connect
}

// The exit code is 2 for a bad option, and 1 for any other failure.
fn main() {
  Options { listen: address } = cli.read<Options>("windows")

  // Each core serves its own connections, and they share the named streams.
  stripes = hub.new_hasher()
  with Callers = Headcount {}, Hub = hub.new_stripes() {
    cores.each(config.core_count(address.port), _ => serve(address, stripes))
  }
}

fn serve(address: net.Address, stripes: cores.Stripes) {
  has_listened = listener.serve(
    address.host,
    address.port,
    talk.options,
    port => Console.line("listening on {address.line_with_port(port)}"),
    connection => talk.handle_connection(edit connection, stripes),
    talk.send_goodbye,
    background: hub.expire_absences,
  )
  if not has_listened { tasks.quit(1) }
}
