// Tracks one subscription's partial matches. Give it events in order of time, and before each one,
// call `expire_next` with that event's time until it returns none.
import sorted { SortedSet }
import ./events { Event }
import ./patterns { Pattern }
import ./trails { Trail }

// What a subscriber is told. A match has the number that it was given when it started.
pub type Notice =
  | matched(number: Int, trail: Trail)           // Every step happened.
  | missing(number: Int, trail: Trail)           // The last step didn't, as the pattern asked.
  | abandoned(total: Int, event: Frozen<Event>)  // There was no room for what this event started.

pub type Matcher {
  pattern: Frozen<Pattern>,
  limit: Size,  // on the number of partial matches
  abandoned: Int = 0,
  next_number: Int = 0,
  partials: Map<Int, Trail> = Map(),

  // These are indexes of `partials`, which hold each one's number once.
  by_parcel: Map<Text, List<Int>> = Map(),
  by_deadline: SortedSet<(Int, Int)> = SortedSet(),
}

pub fn Matcher.new(take pattern: Pattern, limit: Size) -> Matcher {
  Matcher { pattern: Frozen.of(pattern), limit }
}

pub fn Matcher.partial_count(self) -> Size { @partials.size }

// Offers the event to its parcel's partial matches, oldest first, and then lets it start another.
pub fn Matcher.observe(edit self, event: Frozen<Event>) -> List<Notice> {
  var notices = List<Notice>()
  if @pattern.watches(event.scan.kind)
      and @by_parcel.swap_remove(event.scan.parcel) is some(numbers) {
    var waiting = List<Int>()
    for number in numbers {
      if @advance(number, event) is some(notice) { notices.push(notice) }
      if @partials.has(number) { waiting.push(number) }
    }

    if not waiting.is_empty() { @by_parcel[event.scan.parcel] = waiting }
  }

  if @start(event) is some(notice) { notices.push(notice) }
  notices
}

fn Matcher.advance(edit self, number: Int, event: Frozen<Event>) -> Notice? {
  edit trail = @partials.get(number) else panic("by_parcel has a number that has ended")
  deadline = trail.deadline()
  effect = trail.offer(event)
  if effect is :ignored { return none }

  _ = @by_deadline.remove((deadline, number))
  if effect is :advanced and not trail.is_complete() {
    _ = @by_deadline.add((trail.deadline(), number))
    return none
  }

  ended = @partials.swap_remove(number) else panic("it was there a moment ago")
  if effect is :ruled_out { none } else { :matched(number, ended) }
}

fn Matcher.start(edit self, event: Frozen<Event>) -> Notice? {
  trail = try trails.start(@pattern, event)
  number = @next_number
  @next_number += 1
  if trail.is_complete() { return :matched(number, trail) }

  // The new one goes, because the old ones are the likeliest to be lost parcels.
  if @partials.size >= @limit {
    @abandoned += 1
    return :abandoned(@abandoned, event)
  }

  @by_parcel.get_or_insert(trail.parcel(), []).push(number)
  _ = @by_deadline.add((trail.deadline(), number))
  @partials[number] = trail
  none
}

// Ends the partial matches whose deadlines are before `now`, earliest first, and stops after one
// that makes a notice. The caller can then send each notice before the next is made, however many
// deadlines have passed.
pub fn Matcher.expire_next(edit self, now: Int) -> Notice? {
  loop {
    (deadline, number) = try @by_deadline.first()
    if deadline >= now { return none }

    _ = @by_deadline.remove((deadline, number))
    trail = @partials.swap_remove(number) else panic("by_deadline has a number that has ended")

    edit numbers = @by_parcel.get(trail.parcel()) else panic("by_parcel lacks a parcel")
    _ = numbers.remove(numbers.find(number) else panic("by_parcel lacks a number"))
    if numbers.is_empty() { @by_parcel.swap_remove(trail.parcel()) }

    if trail.awaits_missing_step() { return :missing(number, trail) }
  }
}
