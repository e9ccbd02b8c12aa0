// Keeps a matcher's time from going back, so that its notices are true of all that it's ever given.
import ./events { Event }
import ./matcher { Expiry, Matcher, Notice }
import ./patterns { Pattern, Step }
import ./tally { Tally }
import ./trails { Trail, deadline_of, is_forbidden }
import ./turns { Turn }

pub type Timeline {
  pub readonly matcher: Matcher,
  pub readonly passed: Turn = (0, 0),  // No event may come at or before this turn.
  pub readonly seen: ProofOnly<List<Frozen<Event>>> = proof_only([]),
}
  claim every event in @seen { event.turn() <= @passed }
  claim every _, trail in @matcher.partials.trails { is_true_to(trail, @seen) }
  claim every method { old @passed <= @passed }

// Whether the event would have decided the step, either way.
spec fn decides(step: Step, event: Frozen<Event>, earlier: [Frozen<Event>]) -> Bool {
  step.wanted.fits(event.scan, earlier) or is_forbidden(step, event, earlier)
}

// **Nothing came between.** Each step took the first of the parcel's events that was wanted or
// forbidden.
spec fn came_between(trail: Trail, other: Frozen<Event>) -> Bool {
  other.scan.parcel == trail.events[0].scan.parcel and any at in 1..trail.events.size {
    trail.events[at - 1].turn() < other.turn() < trail.events[at].turn()
      and decides(trail.pattern.later[at - 1], other, trail.events[..at])
  }
}

// **It really didn't happen.** The same for the step that's still awaited, up to its deadline.
spec fn came_in_time(trail: Trail, other: Frozen<Event>) -> Bool {
  last = trail.events.size - 1
  other.scan.parcel == trail.events[0].scan.parcel
    and trail.events[last].turn() < other.turn()
    and other.scan.time <= deadline_of(trail)
    and trail.pattern.later.get(last) is some(step)
    and decides(step, other, trail.events)
}

// The trail's events were all seen, in its order, and nothing else that was seen contradicts it.
spec fn is_true_to(trail: Trail, seen: [Frozen<Event>]) -> Bool {
  opaque
  (every event in trail.events {
    any each in seen { identical(each, event) }
  })
    and (every at in 1..trail.events.size { trail.events[at - 1].turn() < trail.events[at].turn() })
    and every other in seen {
      not came_between(trail, other) and not came_in_time(trail, other)
    }
}

pub fn Timeline.new(take pattern: Pattern, limit: Size) -> Timeline {
  Timeline { matcher: Matcher(pattern, limit) }
}

pub fn Timeline.set_limit(edit self, limit: Size) { @matcher.set_limit(limit) }

pub spec fn Timeline.has_none_overdue(self, now: Int) -> Bool {
  every _, trail in @matcher.partials.trails { now <= deadline_of(trail) }
}

// Call `expire_next` with the event's time first, so that nothing overdue is taking up room.
pub fn Timeline.observe(edit self, event: Frozen<Event>, edit tally: Tally) -> List<Notice> {
  require @passed < event.turn()
  proved require @has_none_overdue(event.scan.time)
  claim Matcher.observe.calls.size == 1
  claim any Matcher.observe(_, given, _) returned notices {
    identical(given, event) and identical(notices, result)
  }

  claim identical(@seen, old @seen + [event])
  claim every notice in result {
    if notice is :matched(_, trail) { is_true_to(trail, @seen) }
  }

  spec before = @matcher.partials.trails
  spec seen = @seen
  notices = @matcher.observe(event, edit tally)
  prove every number, trail in @matcher.partials.trails { is_true_to(trail, seen + [event]) } by {
    stays_true(before.get(number), event, trail, seen)
  }

  @passed = event.turn()
  @seen = proof_only(@seen + [event])
  notices
}

// Says that every event from before `now` has been observed.
pub fn Timeline.expire_next(edit self, now: Int, edit tally: Tally) -> Expiry? {
  claim Matcher.expire_next.calls.size == 1
  claim any Matcher.expire_next(_, given, _) returned expiry {
    given == now and identical(expiry, result)
  }

  claim identical(@seen, old @seen)

  // No event so far has been the missing step, and any later one is past the deadline.
  claim if result is some(:reported(:missing(_, trail))) {
    is_true_to(trail, @seen) and deadline_of(trail) < @passed.0
  }

  claim if result is none { @has_none_overdue(now) }

  if @passed.0 < now { @passed = (now, 0) }
  @matcher.expire_next(now, edit tally)
}

proof fn stays_true(before: Trail?, event: Frozen<Event>, after: Trail, seen: [Frozen<Event>]) {
  require every other in seen { other.turn() < event.turn() }
  require if before is some(trail) { is_true_to(trail, seen) }
  require trails.follows(before, event, after)
  claim is_true_to(after, seen + [event])
}
