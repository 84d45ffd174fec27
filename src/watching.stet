// Handles a connection that watches a named stream.
import tasks
import server/listener { Connection }
import ./hub { Hub, WatcherPass }
import ./outbox { Outbox }
import ./protocol

pub fn serve(edit connection: Connection, edit outbox: Outbox, pass: WatcherPass) {
  connection.idle_timeout = forever
  while Hub.next_lines(pass.id, pass.watcher) is some(lines) {
    outbox.reply(edit connection, lines)
    connection.flush()
    if not tasks.yield_now() { fail listener.EndReason.aborted }
    wait_for_news(edit connection, pass)
  }
}

// Input is thrown away as it comes, whether or not it's in lines.
fn wait_for_news(edit connection: Connection, pass: WatcherPass) {
  connection.mark_idle()
  news = hub.news_for_watchers(pass.id)
  end = connection.wait_for_input_or(news, forever, () => Hub.needs_watcher(pass.id, pass.watcher))
  if end is :input { _ = connection.read_some(4 * protocol.max_line_size) }
}
