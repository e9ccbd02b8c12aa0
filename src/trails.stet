// One parcel's progress through a pattern. Only this module can add an event to a trail.
import ./events { Event }
import ./patterns { Pattern, Step }

// There's an event for each step that has happened so far.
pub type Trail { pub readonly pattern: Frozen<Pattern>, pub readonly events: List<Frozen<Event>> }
  where 1 <= events.size <= pattern.later.size + 1
  // **One parcel.** Events from different parcels are never combined.
  claim every event in @events { event.scan.parcel == @events[0].scan.parcel }

  // **In order and in time.**
  claim every at in 1..@events.size {
    0 <= @events[at].scan.time - @events[at - 1].scan.time <= @pattern.later[at - 1].limit
  }

  // **Evidence.** Each event fits its step, given the ones before it.
  claim @pattern.first.fits(@events[0].scan, [])
  claim every at in 1..@events.size {
    @pattern.later[at - 1].wanted.fits(@events[at].scan, @events[..at])
  }

  // Nor is it forbidden there.
  claim every at in 1..@events.size {
    not is_forbidden(@pattern.later[at - 1], @events[at], @events[..at])
  }

  // A step that has to be missing never has an event.
  claim if @pattern.ends_missing { @events.size <= @pattern.later.size }

pub type Effect = ignored | advanced | ruled_out

pub spec fn deadline_of(trail: Trail) -> Int {
  last = trail.events.size - 1
  trail.events[last].scan.time + (trail.pattern.later.get(last)?.limit else 0)
}

pub spec fn is_forbidden(step: Step, event: Frozen<Event>, earlier: [Frozen<Event>]) -> Bool {
  any filter in step.forbidden { filter.fits(event.scan, earlier) }
}

// What an event has to do to a partial match.
pub spec fn effect_of(trail: Trail, event: Frozen<Event>) -> Effect {
  taken = trail.events
  awaited = trail.pattern.later.get(taken.size - 1) else return :ignored
  is_relevant = event.scan.parcel == taken[0].scan.parcel
    and 0 <= event.scan.time - taken[taken.size - 1].scan.time <= awaited.limit
  if not is_relevant { return :ignored }
  if is_forbidden(awaited, event, taken) { return :ruled_out }
  if not awaited.wanted.fits(event.scan, taken) { return :ignored }
  if trail.pattern.ends_missing and taken.size == trail.pattern.later.size {
    :ruled_out
  } else {
    :advanced
  }
}

pub spec fn is_extended_by(before: Trail, event: Frozen<Event>, after: Trail) -> Bool {
  identical(after.pattern, before.pattern) and identical(after.events, before.events + [event])
}

// Whether the event leaves `after` of a partial match, or starts it if there was none before.
pub spec fn follows(before: Trail?, event: Frozen<Event>, after: Trail) -> Bool {
  trail = before else return identical(after.events, [event])
  match effect_of(trail, event) {
    :ignored => identical(after, trail)
    :advanced => is_extended_by(trail, event, after)
    :ruled_out => false
  }
}

// Returns none unless the event fits the pattern's first step.
pub fn start(pattern: Frozen<Pattern>, event: Frozen<Event>) -> Trail? {
  claim (result is not none) == pattern.first.fits(event.scan, [])
  claim if result is some(trail) {
    identical(trail.pattern, pattern) and identical(trail.events, [event])
  }

  if not pattern.first.fits(event.scan, []) { return none }
  Trail { pattern, events: [event] }
}

pub fn Trail.parcel(self) -> Str { @events[0].scan.parcel }

pub fn Trail.is_complete(self) -> Bool { @events.size > @pattern.later.size }

// Whether all that's left is for the last step not to happen.
pub fn Trail.awaits_missing_step(self) -> Bool {
  @pattern.ends_missing and @events.size == @pattern.later.size
}

pub fn Trail.next_step(self) -> read Step {
  require not @is_complete()

  @pattern.later[@events.size - 1]
}

pub fn Trail.last_time(self) -> Int { @events[@events.size - 1].scan.time }

// The last second at which the next step is still in time.
pub fn Trail.deadline(self) -> Int {
  require not @is_complete()

  @last_time() + @next_step().limit
}

// Adds the event if it's the next step. A trail that's ruled out can never match, so drop it.
pub fn Trail.offer(edit self, event: Frozen<Event>) -> Effect {
  require not @is_complete()

  claim result == effect_of(old self, event)
  claim if result is :advanced {
    is_extended_by(old self, event, self)
  } else {
    identical(self, old self)
  }

  scan = event.scan
  if scan.parcel != @parcel() or not (@last_time() <= scan.time <= @deadline()) { return :ignored }

  step = @next_step()
  if step.forbidden.any(filter => filter.fits(scan, @events)) { return :ruled_out }
  if not step.wanted.fits(scan, @events) { return :ignored }
  if @awaits_missing_step() { return :ruled_out }

  @events.push(event)
  :advanced
}
