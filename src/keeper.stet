// Each kept subscription is matched by a task of the server's own. That's a subscriber like any
// other, except that its notices are stored.
import shared_state
import tasks
import server/listener { EndReason }
import ./feed { Cutoff, ReaderId, SharedFeed }
import ./limit_changes { LimitAnswer, LimitChanges }
import ./matcher { LimitTooLow, Notice }
import ./outlets { Outlet }
import ./registry { Job, Kept }
import ./room
import ./subscriber { Subscriber, SubscriptionError }

// Runs the keepers until it's canceled.
pub fn run_all(limits: tasks.Limits) {
  tasks.workers(
    max_tasks: tasks.unlimited,
    limits: limits,
    () => feed.news.wait_for_item(() => Kept.take_job()),
    job => run(job),
  )
}

// Call this once a subscription has ended. Its keeper frees the partial matches on its next turn.
pub fn wait_until_gone(id: ReaderId) {
  _ = feed.news.wait_until(() => not shared_state.read(SharedFeed, state => state.has_reader(id)))
}

unique type Keeper { id: ReaderId } cleanup retire(id)

fn retire(id: ReaderId) {
  // The runtime stops a task that takes too much memory, and then only this is left to say so.
  if Kept.is_matching(id) { Kept.end(id, :memory) }
  feed.news.wake_all()
}

fn run(job: Job) {
  Job { id, clock, request } = job
  var keeper = Keeper { id }
  var matching = Subscriber.for_reader(id, clock, request.name, request.pattern, request.limit)
  keeper.follow(edit matching, request.name) catch error {
    match error {
      Cutoff(:behind) => Kept.end(id, :behind)
      Cutoff(:memory) => Kept.end(id, :memory)
      EndReason(_) => {}
    }
  }
}

fn Keeper.follow(edit self, edit matching: Subscriber, name: Str) {
  loop {
    _ = feed.news.wait_until(
      () => matching.has_news()
        or limit_changes.wanted(@id) is not none
        or not Kept.is_matching(@id)
    )
    if tasks.is_canceled() or not Kept.is_matching(@id) { return }
    matching.catch_up(edit self)
    Kept.reach(@id, matching.clock, matching.partial_count())
    if limit_changes.wanted(@id) is some((asker, limit)) {
      LimitChanges.answer(asker, change_limit(edit matching, name, limit))
    }
  }
}

fn change_limit(edit matching: Subscriber, name: Str, limit: Size) -> LimitAnswer {
  clock = matching.set_limit(name, limit) catch error {
    match error {
      LimitTooLow(refusal) => return LimitAnswer { clock: matching.clock, refusal }
      SubscriptionError(_) => panic("a keeper has the subscription that its job named")
    }
  }

  LimitAnswer { clock }
}

Keeper is Outlet {
  fn add(edit self, _name: Str, notice: Notice) -> Bool {
    Kept.add(@id, notice)
    room.is_overdrawn()
  }

  fn make_room(edit self) {
    room.give_way_for_overdraft(@id)
    if not Kept.is_matching(@id) { fail EndReason.closed }
  }

  fn end_turn(edit self) { feed.news.wake_all() }

  fn is_open(self) -> Bool { Kept.is_matching(@id) }
}
