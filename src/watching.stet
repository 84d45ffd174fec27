// Handles a connection that watches a named stream.
import net
import tasks
import server/listener { Connection }
import ./hangup
import ./hub { Hub, WatcherPass }
import ./patience { Patience, room_poll }
import ./protocol
import ./quota
import ./turns

// Nothing wakes a newcomer when its stream's rest from greetings is over, so it asks this often.
const greeting_poll = 20ms

pub fn serve(edit connection: Connection, pass: WatcherPass) {
  connection.idle_timeout = forever
  var patience = Patience.new(), poll = greeting_poll, may_send = true
  while Hub.next_lines(pass.id, pass.watcher, quota.current_budget()) is some(lines) {
    if not lines.is_empty() {
      deliver(connection.socket, pass, lines, edit patience)
      poll = forever
    }

    turns.yield_or_abort()
    connection.mark_idle()
    if may_send {
      wait_for_news(edit connection, pass, poll) catch :closed { may_send = false }
    } else {
      wait_half_closed(connection, pass, poll)
    }
  }
}

fn deliver(socket: net.ConnId, pass: WatcherPass, lines: [u8], edit patience: Patience) {
  var sent = write_some(socket, lines, edit patience), full_since = Clock.monotonic()
  while sent < lines.size {
    holdup = Hub.holdup(pass.id, pass.watcher)
    if patience.has_run_out(holdup) { fail listener.EndReason.aborted }
    wait_for_room(socket)

    // The clock is read on both sides of a write, so that no delay around it counts as a full
    // buffer.
    now = Clock.monotonic()
    count = write_some(socket, lines[sent..], edit patience)
    patience.note_wait(now - full_since, found_room: count > 0, holdup)
    full_since = if count > 0 { Clock.monotonic() } else { now }
    sent += count
  }
}

// Returns how many bytes the network's buffers had room for.
fn write_some(socket: net.ConnId, bytes: [u8], edit patience: Patience) -> Int {
  :sent(count) = Net.write_some(socket, bytes) else fail listener.EndReason.aborted
  patience.note_taken(count)
  count
}

// Input ends the wait too, since a watcher may not read until its own write is taken.
fn wait_for_room(socket: net.ConnId) {
  to_read: List<net.ConnId> = if hangup.discard_input(socket) { [socket] } else { [] }
  _ = tasks.limit_waits(room_poll, () => Net.wait_for_any(to_read, [socket]))
  turns.yield_or_abort()
}

// Input is thrown away as it comes, whether or not it's in lines.
fn wait_for_news(edit connection: Connection, pass: WatcherPass, timeout: Duration) {
  news = hub.news_for_watchers(pass.id)
  end = connection.wait_for_input_or(news, timeout, () => Hub.needs_watcher(pass.id, pass.watcher))
  if end is :input { _ = connection.read_some(4 * protocol.max_line_size) }
}

// A watcher that has closed its sending side may still be reading, or may be long gone, and on a
// quiet stream nothing shows which. So it only keeps its place while there are plenty.
fn wait_half_closed(connection: Connection, pass: WatcherPass, timeout: Duration) {
  if Hub.needs_watcher(pass.id, pass.watcher) { return }
  if listener.is_draining() { fail listener.EndReason.draining }
  if Net.peek(connection.socket) is :broken { fail listener.EndReason.closed }
  if not quota.current_budget().has_spare_places() { fail listener.EndReason.full }
  news = hub.news_for_watchers(pass.id)
  _ = news.wait_until(min(timeout, 1s), () => Hub.needs_watcher(pass.id, pass.watcher))
}
