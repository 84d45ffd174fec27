// Ends a connection without costing the caller its last lines. Input that meets a closed socket
// resets the connection, and the system then drops whatever it has yet to deliver.
import net
import tasks
import server/listener { Connection, EndReason }
import ./pacing { max_stall }

const delivery_poll = 100ms

// In bytes. Any system takes this much for a caller that isn't reading.
const min_receive_buffer = 1024

// In bytes, for each read of input that's thrown away.
const scrap_size = 4096

// Throws away some of the input that has arrived. Returns false if no more can come.
pub fn discard_input(socket: net.ConnId) -> Bool {
  var scrap = List<u8>()
  Net.read_some(socket, edit scrap, scrap_size) is :ok(_)
}

// Like `discard_input`, but first waits this long for some. It's also false once the task is
// canceled.
fn discard_next_input(socket: net.ConnId, timeout: Duration) -> Bool {
  var scrap = List<u8>()
  outcome = tasks.limit_waits(timeout, () => Net.read(socket, edit scrap, scrap_size))
  outcome is :ok(_) | :timed_out and tasks.yield_now()
}

// Calls `send`, and writes out all that it sends. Input is thrown away meanwhile, since a caller
// may not read until its own write is taken.
pub inline fn send_last_lines(
  edit connection: Connection,
  send: fn(edit Connection) fails EndReason,
) {
  socket = connection.socket
  tasks.cancel_when(
    () => {
      send(edit connection)
      connection.flush()
    },
    () => ignore_input(socket),
  )
}

// Only returns when it's canceled.
fn ignore_input(socket: net.ConnId) {
  while discard_next_input(socket, forever) {}
  _ = tasks.sleep(forever)
}

// Closes the sending side, and keeps the caller's place until its system has all the replies. The
// listener alone would give that place to a newcomer if the caller paused.
pub fn wait_for_delivery(edit connection: Connection) {
  socket = connection.socket
  connection.flush()
  if Net.bytes_written(socket) <= min_receive_buffer { return }
  Net.shutdown(socket)

  var undelivered = Net.unacked_bytes(socket), deadline = Clock.monotonic() + max_stall
  while undelivered > 0 and Clock.monotonic() < deadline and not listener.is_draining() {
    if not discard_next_input(socket, delivery_poll) { return }
    before = replace(edit undelivered, Net.unacked_bytes(socket))
    if undelivered < before { deadline = Clock.monotonic() + max_stall }
  }
}
