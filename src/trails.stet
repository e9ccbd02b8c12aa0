// One parcel's progress through a pattern. Only this module can add an event to a trail.
import ./events { Event }
import ./patterns { Pattern, Step }

// There's an event for each step that has happened so far.
pub type Trail { pub readonly pattern: Frozen<Pattern>, pub readonly events: List<Frozen<Event>> }
  where 1 <= events.size <= pattern.later.size + 1

pub type Effect = ignored | advanced | ruled_out

// Returns none unless the event fits the pattern's first step.
pub fn start(pattern: Frozen<Pattern>, event: Frozen<Event>) -> Trail? {
  if not pattern.first.fits(event.scan, []) { return none }
  Trail { pattern, events: [event] }
}

pub fn Trail.parcel(self) -> Str { @events[0].scan.parcel }

pub fn Trail.is_complete(self) -> Bool { @events.size > @pattern.later.size }

// Whether all that's left is for the last step not to happen.
pub fn Trail.awaits_missing_step(self) -> Bool {
  @pattern.ends_missing and @events.size == @pattern.later.size
}

pub fn Trail.next_step(self) -> read Step {
  require not @is_complete()

  @pattern.later[@events.size - 1]
}

fn Trail.last_time(self) -> Int { @events[@events.size - 1].scan.time }

// The last second at which the next step is still in time.
pub fn Trail.deadline(self) -> Int {
  require not @is_complete()

  @last_time() + @next_step().limit
}

// Adds the event if it's the next step. A trail that's ruled out can never match, so drop it.
pub fn Trail.offer(edit self, event: Frozen<Event>) -> Effect {
  require not @is_complete()

  scan = event.scan
  if scan.parcel != @parcel() or not (@last_time() <= scan.time <= @deadline()) { return :ignored }

  step = @next_step()
  if step.forbidden.any(filter => filter.fits(scan, @events)) { return :ruled_out }
  if not step.wanted.fits(scan, @events) { return :ignored }
  if @awaits_missing_step() { return :ruled_out }

  @events.push(event)
  :advanced
}
