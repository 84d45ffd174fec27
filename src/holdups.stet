// Whether a stream's slow watchers are keeping anyone waiting. A watcher asks this while its
// buffers are full, and patience.stet decides from the answer how long it may take.
part of hub

// A stream that has stopped for a watcher only keeps someone waiting if a feeder has a line for it,
// or another watcher has run out of lines and more are due. A newcomer is always due its greeting.
pub fn Stripe.holdup(self, id: Int, watcher: Int) -> Holdup {
  stream = @streams.get(id) else panic("a stream with a watcher is kept")
  audience = stream.audience
  if not audience.is_behind() { return :nobody_waits }

  is_anyone_waiting = @waiting_feeders.has(id)
    or audience.idle_newcomers() > 0
    or (audience.idle_followers() > 0 and stream.has_more_to_tell())
  if not is_anyone_waiting { return :nobody_waits }
  if audience.is_too_far_behind(watcher) { :by_this_watcher } else { :by_others }
}

// A feeder holds one of these for as long as its next line waits for a watcher.
pub unique type FeederWait { id: Int, seat: Seat } cleanup Hub.stop_waiting(id, seat)

pub fn Stripe.start_waiting(edit self, id: Int, seat: Seat) -> FeederWait {
  @waiting_feeders.get_or_insert(id, Set()).add(seat)
  FeederWait { id, seat }
}

pub fn Stripe.stop_waiting(edit self, id: Int, seat: Seat) {
  edit seats = @waiting_feeders.get(id) else return
  seats.swap_remove(seat)
  if seats.is_empty() { _ = @waiting_feeders.remove(id) }
}
