// Tracks one subscription's partial matches. Give it events in order of time, and before each one,
// call `expire_next` with that event's time until it returns none.
import sorted { SortedSet }
import ./events { Event }
import ./patterns { Pattern }
import ./trails { Trail }

// What a subscriber is told. A match has the number that it was given when it started.
pub type Notice =
  | matched(number: Int, trail: Trail)           // Every step happened.
  | missing(number: Int, trail: Trail)           // The last step didn't, as the pattern asked.
  | abandoned(total: Int, event: Frozen<Event>)  // There was no room for what this event started.

pub type Matcher {
  pattern: Frozen<Pattern>,
  limit: Size,  // on the number of partial matches
  abandoned: Int = 0,
  next_number: Int = 0,
  partials: Map<Int, Trail> = Map(),

  // These are indexes of `partials`, which hold each one's number once.
  by_parcel: Map<Text, List<Int>> = Map(),
  by_deadline: SortedSet<(Int, Int)> = SortedSet(),

  // the numbers of all the matches returned so far
  reported: ProofOnly<List<Int>> = proof_only([]),
}
  claim @partials.size <= @limit
  claim every _, trail in @partials { identical(trail.pattern, @pattern) }

  // **Only once.** No match is reported twice, and none that has been is still waiting.
  claim every number in @reported { @reported.count(each => each == number) == 1 }
  claim every number in @reported { number < @next_number and not @partials.has(number) }
  claim every number, _ in @partials { number < @next_number }

spec fn numbers_in(notice: Notice?) -> [Int] {
  match notice {
    some(:matched(number, _)) | some(:missing(number, _)) => [number]
    else => []
  }
}

spec fn deadline_of(trail: Trail) -> Int {
  last = trail.events.size - 1
  trail.events[last].scan.time + (trail.pattern.later.get(last)?.limit else 0)
}

// An event can complete a match, but only the clock can show that a step is missing.
spec fn is_whole_match(notice: Notice, pattern: Frozen<Pattern>) -> Bool {
  notice is :matched(_, trail)
    and identical(trail.pattern, pattern)
    and trail.events.size == trail.pattern.later.size + 1
}

pub fn Matcher.new(take pattern: Pattern, limit: Size) -> Matcher {
  Matcher { pattern: Frozen.of(pattern), limit }
}

pub fn Matcher.partial_count(self) -> Size { @partials.size }

// Offers the event to its parcel's partial matches, oldest first, and then lets it start another.
pub fn Matcher.observe(edit self, event: Frozen<Event>) -> List<Notice> {
  claim @reported == old @reported + result.flat_map(notice => numbers_in(notice))
  claim every notice in result {
    is_whole_match(notice, old @pattern) or notice is :abandoned(_, _)
  }

  // **Abandoning.** A partial match that this event starts is kept, unless there's no room. Exactly
  // then the total goes up by one, and there's one notice, which has that total.
  spec starts_partial = (old @pattern).first.fits(event.scan, []) and (old @pattern).later.size > 0

  claim if starts_partial and not @partials.has(old @next_number) {
    @partials.size == @limit
      and @abandoned == old @abandoned + 1
      and result.last() is some(:abandoned(total, _))
      and total == @abandoned
  } else {
    @abandoned == old @abandoned
  }

  claim result.count(notice => notice is :abandoned(_, _)) == @abandoned - old @abandoned

  var notices = List<Notice>()
  if @pattern.watches(event.scan.kind)
      and @by_parcel.swap_remove(event.scan.parcel) is some(numbers) {
    var waiting = List<Int>()
    for number in numbers {
      invariant @reported == old @reported + notices.flat_map(notice => numbers_in(notice))
      invariant every notice in notices { is_whole_match(notice, old @pattern) }

      if @advance(number, event) is some(notice) { notices.push(notice) }
      if @partials.has(number) { waiting.push(number) }
    }

    if not waiting.is_empty() { @by_parcel[event.scan.parcel] = waiting }
  }

  if @start(event) is some(notice) { notices.push(notice) }
  notices
}

fn Matcher.advance(edit self, number: Int, event: Frozen<Event>) -> Notice? {
  edit trail = @partials.get(number) else panic("by_parcel has a number that has ended")
  deadline = trail.deadline()
  effect = trail.offer(event)
  if effect is :ignored { return none }

  _ = @by_deadline.remove((deadline, number))
  if effect is :advanced and not trail.is_complete() {
    _ = @by_deadline.add((trail.deadline(), number))
    return none
  }

  ended = @partials.swap_remove(number) else panic("it was there a moment ago")
  if effect is :ruled_out { return none }
  @reported = proof_only(@reported + [number])
  :matched(number, ended)
}

fn Matcher.start(edit self, event: Frozen<Event>) -> Notice? {
  trail = try trails.start(@pattern, event)
  number = @next_number
  @next_number += 1
  if trail.is_complete() {
    @reported = proof_only(@reported + [number])
    return :matched(number, trail)
  }

  // The new one goes, because the old ones are the likeliest to be lost parcels.
  if @partials.size >= @limit {
    @abandoned += 1
    return :abandoned(@abandoned, event)
  }

  @by_parcel.get_or_insert(trail.parcel(), []).push(number)
  _ = @by_deadline.add((trail.deadline(), number))
  @partials[number] = trail
  none
}

// Ends the partial matches whose deadlines are before `now`, earliest first, and stops after one
// that makes a notice. The caller can then send each notice before the next is made, however many
// deadlines have passed.
pub fn Matcher.expire_next(edit self, now: Int) -> Notice? {
  // **Not early.** A step is missing only after its deadline, and only if all the others happened.
  claim if result is some(notice) {
    notice is :missing(_, trail)
      and deadline_of(trail) < now
      and identical(trail.pattern, old @pattern)
      and trail.pattern.ends_missing
      and trail.events.size == trail.pattern.later.size
  }

  // Nothing that's still in time is dropped.
  claim every number, trail in old @partials { deadline_of(trail) < now or @partials.has(number) }
  claim @reported == old @reported + numbers_in(result)
  claim @abandoned == old @abandoned

  loop {
    invariant every kept, trail in old @partials {
      deadline_of(trail) < now or (@partials.has(kept) and identical(@partials[kept], trail))
    }

    (_, number) = try @by_deadline.first()
    deadline = @partials[number].deadline()
    if deadline >= now { return none }

    _ = @by_deadline.remove((deadline, number))
    trail = @partials.swap_remove(number) else panic("by_deadline has a number that has ended")

    edit numbers = @by_parcel.get(trail.parcel()) else panic("by_parcel lacks a parcel")
    _ = numbers.remove(numbers.find(number) else panic("by_parcel lacks a number"))
    if numbers.is_empty() { @by_parcel.swap_remove(trail.parcel()) }

    if trail.awaits_missing_step() {
      @reported = proof_only(@reported + [number])
      return :missing(number, trail)
    }
  }
}
