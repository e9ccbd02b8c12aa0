// One parcel's progress through a pattern. Only this module can add an event to a trail.
import ./events { Event }
import ./patterns { Pattern, Step }

// There's an event for each step that has happened so far.
pub type Trail { pub readonly pattern: Frozen<Pattern>, pub readonly events: List<Frozen<Event>> }
  where 1 <= events.size <= pattern.later.size + 1
  // **One parcel.** Events from different parcels are never combined.
  claim every event in @events { event.scan.parcel == @events[0].scan.parcel }

  // **In order and in time.**
  claim every at in 1..@events.size {
    0 <= @events[at].scan.time - @events[at - 1].scan.time <= @pattern.later[at - 1].limit
  }

  // **Evidence.** Each event fits its step, given the ones before it.
  claim @pattern.first.fits(@events[0].scan, [])
  claim every at in 1..@events.size {
    @pattern.later[at - 1].wanted.fits(@events[at].scan, @events[..at])
  }

  // A step that has to be missing never has an event.
  claim if @pattern.ends_missing { @events.size <= @pattern.later.size }

pub type Effect = ignored | advanced | ruled_out

// Returns none unless the event fits the pattern's first step.
pub fn start(pattern: Frozen<Pattern>, event: Frozen<Event>) -> Trail? {
  claim (result is not none) == pattern.first.fits(event.scan, [])

  if not pattern.first.fits(event.scan, []) { return none }
  Trail { pattern, events: [event] }
}

pub fn Trail.parcel(self) -> Str { @events[0].scan.parcel }

pub fn Trail.is_complete(self) -> Bool { @events.size > @pattern.later.size }

// Whether all that's left is for the last step not to happen.
pub fn Trail.awaits_missing_step(self) -> Bool {
  @pattern.ends_missing and @events.size == @pattern.later.size
}

pub fn Trail.next_step(self) -> read Step {
  require not @is_complete()

  @pattern.later[@events.size - 1]
}

fn Trail.last_time(self) -> Int { @events[@events.size - 1].scan.time }

// The last second at which the next step is still in time.
pub fn Trail.deadline(self) -> Int {
  require not @is_complete()

  @last_time() + @next_step().limit
}

// Adds the event if it's the next step. A trail that's ruled out can never match, so drop it.
pub fn Trail.offer(edit self, event: Frozen<Event>) -> Effect {
  require not @is_complete()

  spec before = old @events
  spec pattern = old @pattern
  spec awaited = pattern.later[before.size - 1]
  spec is_relevant = event.scan.parcel == before[0].scan.parcel
    and 0 <= event.scan.time - before[before.size - 1].scan.time <= awaited.limit
  spec is_wanted = awaited.wanted.fits(event.scan, before)
  spec is_forbidden = (any filter in awaited.forbidden { filter.fits(event.scan, before) })
    or (is_wanted and pattern.ends_missing and before.size == pattern.later.size)

  claim (result is :ruled_out) == (is_relevant and is_forbidden)
  claim (result is :advanced) == (is_relevant and is_wanted and not is_forbidden)
  claim @events == if result is :advanced { before + [event] } else { before }
  claim identical(@pattern, pattern)

  scan = event.scan
  if scan.parcel != @parcel() or not (@last_time() <= scan.time <= @deadline()) { return :ignored }

  step = @next_step()
  if step.forbidden.any(filter => filter.fits(scan, @events)) { return :ruled_out }
  if not step.wanted.fits(scan, @events) { return :ignored }
  if @awaits_missing_step() { return :ruled_out }

  @events.push(event)
  :advanced
}
