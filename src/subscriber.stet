// The subscriptions of one connection or keeper. Its own task does their matching as it reads the
// feed's log, so a slow one just falls behind, and holds up nobody else.
import shared_state
import tasks
import server/listener
import ./census { Census }
import ./events { Event }
import ./feed { Cutoff, Feed, Mark, ReaderId, SharedFeed }
import ./matcher { Matcher, Notice }
import ./outlets { Outlet }
import ./patterns { Pattern }
import ./rota
import ./tally { Tally }
import ./timeline { Timeline }

const batch_size = 512  // how many events are taken from the log at once

// However its task ends, the feed stops keeping the log for it.
pub unique type Reader { pub readonly id: ReaderId } cleanup remove_reader(id)

// Also returns the time from which it reads.
pub fn add_reader(interrupt: tasks.Notify) -> (Reader, Int) {
  (id, clock) =
    shared_state.change(SharedFeed, (state, _) => (state.add_reader(interrupt), state.mark.clock))
  (Reader { id }, clock)
}

// Leaves the reader in the feed, for another task to pass its id to `Subscriber.for_reader`.
pub fn Reader.hand_over(take self) { @cancel_cleanup() }

fn remove_reader(id: ReaderId) {
  Census.forget(id)
  shared_state.change(SharedFeed, (state, _) => state.remove_reader(id))
}

fn is_dismissed(id: ReaderId) -> Bool {
  shared_state.read(SharedFeed, state => state.is_dismissed(id))
}

// Do this before any wait, so that the feed knows the present size whenever the clock moves. It
// fails if the reader has been dismissed.
fn report(id: ReaderId, edit tally: Tally) {
  tally.update_census(id)
  shared_state.change(SharedFeed, (state, _) => state.set_partials_size(id, tally.size))
}

type Subscription { name: Text, timeline: Timeline }

pub type Subscriber {
  interrupt: tasks.Notify,
  reader: Reader? = none,  // There's one while there are subscriptions.
  subscriptions: List<Subscription> = [],
  tally: Tally = Tally(),

  // The client has been sent everything that happened before this time.
  pub readonly clock: Int = 0,
}
  claim (@reader is none) == @subscriptions.is_empty()

pub fn Subscriber.new(interrupt: tasks.Notify) -> Subscriber { Subscriber { interrupt } }

pub fn Subscriber.for_reader(
  id: ReaderId,
  clock: Int,
  name: Str,
  take pattern: Pattern,
  limit: Size,
) -> Subscriber {
  reader = Reader { id }
  only = Subscription { name, timeline: Timeline(pattern, limit) }
  Subscriber { interrupt: feed.news, reader, subscriptions: [only], clock }
}

pub type SubscriptionError = name_taken | too_many | unknown_name

pub fn Subscriber.is_active(self) -> Bool { not @subscriptions.is_empty() }

pub fn Subscriber.count(self) -> Size { @subscriptions.size }

pub fn Subscriber.has(self, name: Str) -> Bool { @subscriptions.any(each => each.name == name) }

pub fn Subscriber.partial_count(self) -> Size {
  @subscriptions.sum(each => each.timeline.matcher.partial_count())
}

// The subscription sees the events from this subscriber's `clock` on.
pub fn Subscriber.subscribe(edit self, name: Str, take pattern: Pattern, limit: Size) {
  // The others carry on from where they were, even if the clock has moved since.
  claim if (old self).is_active() {
    @reader?.id == (old self).reader?.id and @clock == old @clock
  }

  if @reader is none {
    (reader, clock) = add_reader(@interrupt)
    @reader = reader
    @clock = clock
  }

  @subscriptions.push(Subscription { name, timeline: Timeline(pattern, limit) })
}

fn Subscriber.index_of(self, name: Str) -> Size {
  @subscriptions.find_where(each => each.name == name) else fail SubscriptionError.unknown_name
}

// Returns the time from which the new limit applies.
pub fn Subscriber.set_limit(edit self, name: Str, limit: Size) -> Int {
  claim @clock == old @clock and if succeeds { result == @clock }

  // **Only that limit changes,** and only if the call succeeds.
  spec named = (old @subscriptions).find_where(each => each.name == name)
  claim succeeds
    == (named is some(at) and (old @subscriptions)[at].timeline.matcher.partial_count() <= limit)
  claim @subscriptions.size == old @subscriptions.size and every at, before in old @subscriptions {
    matcher = before.timeline.matcher
    identical(
      @subscriptions[at].timeline.matcher,
      if succeeds and named == at { matcher.with_limit(limit) } else { matcher },
    )
  }

  index = @index_of(name)
  @subscriptions[index].timeline.set_limit(limit)
  @clock
}

// Returns how many partial matches ended with the subscription.
pub fn Subscriber.unsubscribe(edit self, name: Str) -> Size {
  ended = @subscriptions.remove(@index_of(name))
  for _, trail in ended.timeline.matcher.partials.trails { @tally.remove_partial(trail) }

  if @subscriptions.is_empty() { @reader = none }
  if @reader?.id is some(reader) { report(reader, edit @tally) } else { @tally = Tally() }
  ended.timeline.matcher.partial_count()
}

pub fn current_mark() -> Mark { shared_state.read(SharedFeed, state => state.mark) }

// Whether `catch_up` has anything to do.
pub fn Subscriber.has_news(self) -> Bool { current_mark().clock > @clock or @is_dismissed() }

pub fn Subscriber.is_dismissed(self) -> Bool { @reader?.id is some(id) and is_dismissed(id) }

// Sends everything that has happened up to the feed's present clock. It stops there even if the
// clock moves meanwhile, so a busy feed can't keep the client's commands waiting forever.
pub fn Subscriber.catch_up(edit self, edit outlet: any Outlet) {
  // **Never beyond the feed's clock.**
  claim before Matcher.expire_next(_, now, _) {
    any Feed.read(state, _, _, _) returned _ { now <= state.clock }
  }

  // Every subscription is given all that's read from the log, in that order, and nothing else.
  claim if succeeds {
    have_seen(
      next_batch.calls.flat_map(call => call.result else []),
      old @subscriptions,
      @subscriptions,
    )
  }

  // It reads up to the feed's mark, and no partial match is left overdue then.
  claim if succeeds { last current_mark returned mark and @clock == mark.clock }
  claim if succeeds and @clock > old @clock and @is_active() {
    (last next_batch(_, mark) returned batch and mark.clock == @clock and batch.size < batch_size)
      and every each in @subscriptions { each.timeline.has_none_overdue(@clock) }
  }

  // **Others get turns.** They're offered one between any two pieces of matching.
  claim before Matcher.observe(_, _, _) { has_offered_turn() }
  claim before Matcher.expire_next(_, _, _) { has_offered_turn() }

  if @is_dismissed() { fail Cutoff.memory }

  mark = current_mark()
  if mark.clock > @clock and @reader?.id is some(reader) {
    var output = Output { reader, turn_ends: wait_for_turn(reader, 1, outlet) }
    loop {
      invariant have_seen(
        next_batch.calls.flat_map(call => call.result else []),
        old @subscriptions,
        @subscriptions,
      )
      invariant has_offered_turn()

      batch = next_batch(reader, mark)
      observe_all(edit @subscriptions, batch, edit @tally, edit output, edit outlet)
      if batch.size < batch_size { break }
      output.batches_done += 1
    }

    for at, edit each in @subscriptions {
      invariant every done in @subscriptions[..at] { done.timeline.has_none_overdue(mark.clock) }

      each.expire(mark.clock, edit @tally, edit output, edit outlet)
    }

    output.make_room(edit @tally, edit outlet)
  }

  @clock = mark.clock
}

spec fn has_offered_turn() -> Bool {
  (after Matcher.observe(_, _, _) returned _ { Output.pause_if_due called })
    and after Matcher.expire_next(_, _, _) returned some(_) { Output.pause_if_due called }
}

spec fn have_seen(batch: [Frozen<Event>], before: [Subscription], after: [Subscription]) -> Bool {
  after.size == before.size and every at, each in after {
    identical(each.timeline.seen, before[at].timeline.seen + batch)
  }
}

fn next_batch(reader: ReaderId, mark: Mark) -> List<Frozen<Event>> {
  claim shared_state.change.calls.size == 1
  claim if succeeds {
    any Feed.read(state, asker, until, count) returned batch {
      identical(batch, result)
        and asker == reader
        and until.clock == mark.clock
        and count == batch_size
        and mark.clock <= state.clock
    }
  }

  claim if succeeds {
    every event in result { event.scan.time < mark.clock }
  }

  shared_state.change(SharedFeed, (state, _) => state.read(reader, mark, batch_size))
}

fn observe_all(
  edit subscriptions: List<Subscription>,
  batch: [Frozen<Event>],
  edit tally: Tally,
  edit output: Output,
  edit outlet: any Outlet,
) {
  claim before Matcher.expire_next(_, now, _) {
    any event in batch { now == event.scan.time }
  }

  claim if succeeds { have_seen(batch, old subscriptions, subscriptions) }

  for event in batch {
    for edit each in subscriptions { each.observe(event, edit tally, edit output, edit outlet) }
  }
}

fn Subscription.observe(
  edit self,
  event: Frozen<Event>,
  edit tally: Tally,
  edit output: Output,
  edit outlet: any Outlet,
) {
  claim if succeeds { identical(@timeline.seen, old @timeline.seen + [event]) }

  @expire(event.scan.time, edit tally, edit output, edit outlet)
  for notice in @timeline.observe(event, edit tally) {
    output.add(@name, notice, edit tally, edit outlet)
  }

  output.pause_if_due(edit tally, edit outlet)
}

fn Subscription.expire(
  edit self,
  now: Int,
  edit tally: Tally,
  edit output: Output,
  edit outlet: any Outlet,
) {
  claim identical(@timeline.seen, old @timeline.seen)
  claim if succeeds { @timeline.has_none_overdue(now) }

  while @timeline.expire_next(now, edit tally) is some(expiry) {
    if expiry is :reported(notice) { output.add(@name, notice, edit tally, edit outlet) }
    output.pause_if_due(edit tally, edit outlet)
  }
}

// Passes notices to the outlet, and keeps track of the turn.
type Output {
  reader: ReaderId,
  turn_ends: MonotonicTime,
  batches_done: Size = 0,  // in this turn
}

fn Output.add(self, name: Str, notice: Notice, edit tally: Tally, edit outlet: any Outlet) {
  if outlet.add(name, notice) { @make_room(edit tally, edit outlet) }
}

fn Output.make_room(self, edit tally: Tally, edit outlet: any Outlet) {
  report(@reader, edit tally)
  outlet.make_room()
}

fn Output.pause_if_due(edit self, edit tally: Tally, edit outlet: any Outlet) {
  if Clock.monotonic() < @turn_ends { return }
  @make_room(edit tally, edit outlet)
  outlet.end_turn()

  // One that gets through its events quickly has longer turns, so it can keep up in any crowd.
  @turn_ends = wait_for_turn(@reader, @batches_done, outlet)
  @batches_done = 0
}

// One who has to leave doesn't wait, since a CLOCK may be waiting for its memory.
fn wait_for_turn(reader: ReaderId, weight: Size, outlet: any Outlet) -> MonotonicTime {
  rota.wait_for_turn(weight, () => outlet.is_open() and not is_dismissed(reader)) else {
    if is_dismissed(reader) { fail Cutoff.memory }
    fail listener.EndReason.aborted
  }
}
