// Sends the replies to a caller's lines, and holds little memory while the caller is slow to read
// them. Notices go in batches, since a write for each would take most of the time.
//
// A watcher's lines don't come through here, and nor do the last BYEs in `talk.send_goodbye`.
import server/listener { Connection }
import ./pacing { batch_size }
import ./protocol
import ./stream { Notice }
import ./turns

pub type Outbox {
  batch: Text = "",
  unflushed: Size = 0,  // at least as many bytes as the connection is holding back
  pub readonly notices: ProofOnly<List<Notice>> = proof_only([]),  // all that have been added
  sent: ProofOnly<List<u8>> = proof_only([]),
}
  // Each notice's line has been sent or is waiting to be, once and in order.
  claim @sent + @batch.bytes == lines_of(@notices)

spec fn lines_of(notices: [Notice]) -> [u8] {
  notices.flat_map(notice => protocol.notice_line(notice).bytes)
}

pub spec fn Outbox.has_sent_all(self) -> Bool { @sent == lines_of(@notices) }

pub fn Outbox.new() -> Outbox {
  claim result.notices.is_empty() and result.has_sent_all()

  Outbox {}
}

// Sends a line that isn't a notice.
pub fn Outbox.reply(edit self, edit connection: Connection, line: [u8]) {
  claim @notices == old @notices and @has_sent_all() == (old self).has_sent_all()

  send(edit connection, edit @unflushed, line)
}

// Sends the batch if this fills it, and then lets other connections run.
pub fn Outbox.add(edit self, edit connection: Connection, notice: Notice) {
  claim @notices == old @notices + [notice]
  claim never uses Connection.send except [Outbox.send_batch]

  @batch.add(protocol.notice_line(notice))
  @notices = proof_only(@notices + [notice])
  if @batch.size < batch_size { return }
  @send_batch(edit connection)
  turns.yield_or_abort()
}

pub fn Outbox.finish(edit self, edit connection: Connection) {
  claim @notices == old @notices
  claim if succeeds { @has_sent_all() }
  claim never uses Connection.send except [Outbox.send_batch]

  if not @batch.is_empty() { @send_batch(edit connection) }
  @batch = ""  // An idle connection keeps no buffer.
}

fn Outbox.send_batch(edit self, edit connection: Connection) {
  claim before Connection.send(_, bytes) { bytes == (old @batch).bytes }
  claim if succeeds { Connection.send.calls.size == 1 and @batch.is_empty() }
  claim @notices == old @notices

  send(edit connection, edit @unflushed, @batch)
  @sent = proof_only(@sent + @batch.bytes)
  @batch.clear()
}

// Left alone, a connection would hold back 64 KB of replies.
fn send(edit connection: Connection, edit unflushed: Size, bytes: [u8]) {
  connection.send(bytes)
  unflushed += bytes.size
  if unflushed < batch_size { return }
  connection.flush()
  unflushed = 0
}
