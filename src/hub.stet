// The named streams, which all cores share. They're divided among stripes by name, and each stripe
// has a lock of its own. No call does more than one event and one step of a stream's work.
part holdups

import cores
import sorted { SortedMap, SortedSet }
import tasks
import ./named_stream { Attempt, NamedStream, Request }
import ./patience { Holdup }
import ./protocol { Feed, Refusal }
import ./quota { Budget }
import ./roster { Joining, Seat }

const stripe_count = 16
const feeders_news = tasks.Notify.new()
const watchers_news = tasks.Notify.new()

// Each operation's first argument picks the stripe. A stream's id picks the one that it's in.
pub locked port Hub = Stripe {
  feed,
  handle,
  disconnect,
  expire_next,
  feeder_status,
  watch,
  unwatch,
  next_lines,
  needs_watcher,
  work,
  holdup,
  start_waiting,
  stop_waiting,
}

// Sorted maps give their memory back as they shrink.
pub type Stripe {
  ids: SortedMap<Text, Int> = SortedMap.new(),  // by name, until a stream ends
  streams: SortedMap<Int, NamedStream> = SortedMap.new(),
  absences: SortedSet<(MonotonicTime, Int, Size)> = SortedSet.new(),  // by end, stream and feeder
  waiting_feeders: SortedMap<Int, Set<Seat>> = SortedMap.new(),       // by stream, if it has any
  started_count: Int = 0,
}

pub fn new_stripes() -> List<Stripe> { List.filled_by(stripe_count, _ => Stripe {}) }

pub fn new_hasher() -> cores.Stripes { cores.Stripes.new(stripe_count) }

pub fn news_for_feeders(id: Int) -> tasks.Notify { feeders_news.derive(id) }

pub fn news_for_watchers(id: Int) -> tasks.Notify { watchers_news.derive(id) }

fn wake_everyone(id: Int) {
  news_for_feeders(id).wake_all()
  news_for_watchers(id).wake_all()
}

// ## Feeders

// A connection's seat as a feeder, and how many events its name had sent before. However the
// connection ends, this is dropped, and the feeder's ten minutes start.
pub unique type FeederPass {
  pub readonly id: Int,
  pub readonly seat: Seat,
  pub readonly event_count: Int,
} cleanup Hub.disconnect(id, seat)

pub fn Stripe.feed(edit self, stripe: Int, feed: Feed, budget: Budget) -> FeederPass fails Refusal {
  id = @ids.get(feed.stream) else return @start(stripe, feed, budget)
  edit stream = @streams.get(id) else panic("a name's stream is kept")

  // allow(slow-guard): joining searches the feeders anyway.
  Joining { seat, event_count, was } = stream.join(feed.feeder, feed.shape, feed.grace, budget)
  match was {
    :connected => news_for_feeders(id).wake_all()
    :away(until) => _ = @absences.remove((until, id, seat.at))
    :gone => {}
  }

  FeederPass { id, seat, event_count }
}

fn Stripe.start(edit self, stripe: Int, feed: Feed, budget: Budget) -> FeederPass fails Refusal {
  var stream = NamedStream.new(feed.stream, feed.shape, feed.grace)
  seat = stream.join(feed.feeder, feed.shape, feed.grace, budget).seat
  id = stripe + @started_count * stripe_count
  @started_count += 1
  _ = @ids.put(feed.stream, id)
  _ = @streams.put(id, stream)
  FeederPass { id, seat, event_count: 0 }
}

pub fn Stripe.handle(edit self, id: Int, seat: Seat, request: Request, budget: Budget) -> Attempt {
  edit stream = @streams.get(id) else return :replaced
  attempt = stream.handle(seat, request, budget)
  if attempt is :replaced { return attempt }
  do_a_step(id, edit stream, budget)
  if attempt is :handled(:ended) { @after_leaving(id) }
  attempt
}

pub fn Stripe.disconnect(edit self, id: Int, seat: Seat) {
  edit stream = @streams.get(id) else return
  until = stream.disconnect(seat, Clock.monotonic()) else return
  _ = @absences.add((until, id, seat.at))
  @after_leaving(id)
}

// Ends the first absence if it's over. Returns when to call this again.
pub fn Stripe.expire_next(edit self, _stripe: Int) -> MonotonicTime {
  now = Clock.monotonic()
  (until, id, at) = @absences.first() else return now + roster.max_absence
  if until > now { return until }

  _ = @absences.pop_first()
  edit stream = @streams.get(id) else panic("a stream with an active feeder is kept")
  stream.give_up_on(at)
  @after_leaving(id)
  now
}

// Runs until it's canceled. An absence that starts during a sleep can't end before that does.
pub fn expire_absences() {
  loop {
    next = List.filled_by(stripe_count, stripe => Hub.expire_next(stripe)).min() else return
    if tasks.sleep(next - Clock.monotonic()) is not :woke { return }
  }
}

pub type FeederStatus = ready | has_work | held_up | replaced

pub fn Stripe.feeder_status(self, id: Int, seat: Seat) -> FeederStatus {
  stream = @streams.get(id) else return :replaced
  if not stream.roster.is_current(seat) { return :replaced }
  if stream.audience.is_behind() {
    :held_up
  } else if stream.can_work() {
    :has_work
  } else {
    :ready
  }
}

// ## Watchers

pub unique type WatcherPass { pub readonly id: Int, pub readonly watcher: Int }
  cleanup Hub.unwatch(id, watcher)

pub fn Stripe.watch(edit self, _stripe: Int, name: Text) -> WatcherPass? {
  id = try @ids.get(name)
  edit stream = @streams.get(id) else panic("a name's stream is kept")
  WatcherPass { id, watcher: stream.watch() }
}

pub fn Stripe.unwatch(edit self, id: Int, watcher: Int) {
  edit stream = @streams.get(id) else return
  was_behind = stream.audience.is_behind()
  stream.unwatch(watcher)
  if was_behind and not stream.audience.is_behind() { wake_everyone(id) }
  @after_leaving(id)
}

// There may be no lines yet. Returns none once the watcher has had the stream's last.
pub fn Stripe.next_lines(edit self, id: Int, watcher: Int, budget: Budget) -> Text? {
  edit stream = @streams.get(id) else panic("a stream with a watcher is kept")
  was_behind = stream.audience.is_behind()
  lines = stream.take_lines(watcher)
  do_a_step(id, edit stream, budget)
  if was_behind and not stream.audience.is_behind() { wake_everyone(id) }
  lines
}

pub fn Stripe.needs_watcher(self, id: Int, watcher: Int) -> Bool {
  stream = @streams.get(id) else panic("a stream with a watcher is kept")
  stream.audience.has_lines_for(watcher) or stream.can_work() or stream.is_over()
}

// ## A stream's work

// Returns whether more can be done at once.
pub fn Stripe.work(edit self, id: Int, budget: Budget) -> Bool {
  edit stream = @streams.get(id) else return false
  do_a_step(id, edit stream, budget)
  stream.can_work()
}

fn do_a_step(id: Int, edit stream: NamedStream, budget: Budget) {
  if stream.work(budget, Clock.monotonic()) { news_for_watchers(id).wake_all() }
}

// Those who are left carry on with the work. A stream's name is free as soon as it has ended, but
// it's kept until its watchers have had its last lines.
fn Stripe.after_leaving(edit self, id: Int) {
  stream = @streams.get(id) else return
  if stream.can_work() { wake_everyone(id) }
  if not stream.has_ended() { return }
  if @ids.get(stream.name) == id { _ = @ids.remove(stream.name) }
  if stream.audience.is_empty() { _ = @streams.remove(id) }
}
