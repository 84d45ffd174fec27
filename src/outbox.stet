// Sends a connection's notices in batches, since a write for each would take most of the time.
import tasks
import server/listener { Connection }
import ./protocol
import ./stream { Notice }

// In bytes. Each slow caller holds a batch, and with one more line this still fits in 8 KB.
const batch_size = 7 << 10

pub type Outbox {
  batch: Text = "",
  pub readonly notices: ProofOnly<List<Notice>> = proof_only([]),  // all that have been added
  sent: ProofOnly<List<u8>> = proof_only([]),
}
  // Each notice's line has been sent or is waiting to be, once and in order.
  claim @sent + @batch.bytes == lines_of(@notices)

spec fn lines_of(notices: [Notice]) -> [u8] {
  notices.flat_map(notice => protocol.notice_line(notice).bytes)
}

pub spec fn Outbox.has_sent_all(self) -> Bool { @sent == lines_of(@notices) }

pub fn Outbox.new() -> Outbox {
  claim result.notices.is_empty() and result.has_sent_all()

  Outbox {}
}

// Sends the batch if this fills it, and then lets other connections run.
pub fn Outbox.add(edit self, edit connection: Connection, notice: Notice) {
  claim @notices == old @notices + [notice]
  claim never uses Connection.send except [Outbox.send_batch]

  @batch.add(protocol.notice_line(notice))
  @notices = proof_only(@notices + [notice])
  if @batch.size < batch_size { return }
  @send_batch(edit connection)
  connection.flush()  // Otherwise the connection would gather up to 64 KB of batches.
  if not tasks.yield_now() { fail listener.EndReason.aborted }
}

pub fn Outbox.finish(edit self, edit connection: Connection) {
  claim @notices == old @notices
  claim if succeeds { @has_sent_all() }
  claim never uses Connection.send except [Outbox.send_batch]

  if not @batch.is_empty() { @send_batch(edit connection) }
  @batch = ""  // An idle connection keeps no buffer.
}

fn Outbox.send_batch(edit self, edit connection: Connection) {
  claim before Connection.send(_, bytes) { bytes == (old @batch).bytes }
  claim if succeeds { Connection.send.calls.size == 1 and @batch.is_empty() }
  claim @notices == old @notices

  connection.send(@batch)
  @sent = proof_only(@sent + @batch.bytes)
  @batch.clear()
}
