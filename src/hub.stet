// The named streams, which all cores share. They're divided among stripes by name, and each stripe
// has a lock of its own. No call does more than one event and one step of a stream's work.
import cores
import sorted { SortedMap }
import tasks
import ./named_stream { Answer, NamedStream, Request }
import ./protocol { Feed, Refusal }
import ./quota { Budget }
import ./roster { Seat }

const stripe_count = 16
const feeders_news = tasks.Notify.new()

// Each operation's first argument picks the stripe. A stream's id picks the one that it's in.
pub locked port Hub = Stripe { feed, handle, needs_feeder, work }

// Sorted maps give their memory back as they shrink.
pub type Stripe {
  ids: SortedMap<Text, Int> = SortedMap.new(),  // by name, until a stream ends
  streams: SortedMap<Int, NamedStream> = SortedMap.new(),
  started_count: Int = 0,
}

pub fn new_stripes() -> List<Stripe> { List.filled_by(stripe_count, _ => Stripe {}) }

pub fn new_hasher() -> cores.Stripes { cores.Stripes.new(stripe_count) }

// What a stream's feeders wait on.
pub fn news_for_feeders(id: Int) -> tasks.Notify { feeders_news.derive(id) }

// A connection's place as a feeder, and how many events its name had sent before.
pub data FeederPass { id: Int, seat: Seat, event_count: Int }

pub fn Stripe.feed(edit self, stripe: Int, feed: Feed, budget: Budget) -> FeederPass fails Refusal {
  id = @ids.get(feed.stream) else stripe + @started_count * stripe_count
  if not @streams.has(id) {
    var fresh = NamedStream.new(feed.stream, feed.shape, feed.grace)
    seat = fresh.join(feed.feeder, feed.shape, feed.grace, budget)
    @started_count += 1
    _ = @ids.put(feed.stream, id)
    _ = @streams.put(id, fresh)
    return FeederPass { id, seat, event_count: 0 }
  }

  edit stream = @streams.get(id) else panic("a name's stream is kept")
  seat = stream.join(feed.feeder, feed.shape, feed.grace, budget)
  news_for_feeders(id).wake_all()  // One of them may have been replaced.
  FeederPass { id, seat, event_count: stream.roster.feeders[seat.at].event_count }
}

pub fn Stripe.handle(edit self, id: Int, seat: Seat, request: Request, budget: Budget) -> Answer {
  edit stream = @streams.get(id) else return :replaced
  answer = stream.handle(seat, request, budget)
  if answer is :replaced { return answer }
  stream.work()
  if request is :end { @after_leaving(id) }
  answer
}

// Frees the name of a stream that has ended, or else has the others carry on with its work.
fn Stripe.after_leaving(edit self, id: Int) {
  stream = @streams.get(id) else return
  if stream.has_ended() {
    _ = @ids.remove(stream.name)
    _ = @streams.remove(id)
  } else if stream.has_work() {
    news_for_feeders(id).wake_all()
  }
}

// Whether a feeder that's waiting for its caller has been replaced, or has work to do.
pub fn Stripe.needs_feeder(self, id: Int, seat: Seat) -> Need? {
  stream = @streams.get(id) else return :replaced
  if not stream.roster.is_current(seat) { return :replaced }
  if stream.has_work() { :work } else { none }
}

pub type Need = replaced | work

// Returns whether there's more to do.
pub fn Stripe.work(edit self, id: Int) -> Bool {
  edit stream = @streams.get(id) else return false
  stream.work()
  stream.has_work()
}
