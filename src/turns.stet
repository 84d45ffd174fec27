// The connections on a core take turns, and only switch when one of them waits.
import tasks
import server/listener

// Lets the others run, in the middle of long work. Ends the connection if its task is canceled,
// since it would otherwise carry on with waits that return at once.
pub fn yield_or_abort() {
  if not tasks.yield_now() { fail listener.EndReason.aborted }
}
