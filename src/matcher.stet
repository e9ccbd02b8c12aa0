// Tracks one subscription's partial matches. Give it events in order of time, and before each one,
// call `expire_next` with that event's time until it returns none.
import ./events { Event }
import ./partials { Partials }
import ./patterns { Pattern }
import ./peak { Peak }
import ./tally { Tally }
import ./trails { Trail, deadline_of, effect_of, follows, is_extended_by }

const max_per_parcel = 100  // on the number of partial matches

// What a subscriber is told. A match has the number that it was given when it started.
pub type Notice =
  | matched(number: Int, trail: Trail)           // Every step happened.
  | missing(number: Int, trail: Trail)           // The last step didn't, as the pattern asked.
  | abandoned(total: Int, event: Frozen<Event>)  // There was no room for what this event started.

// A notice is due once the clock has passed this time.
pub fn Notice.time(self) -> Int {
  match self {
    :matched(_, trail) => trail.last_time()
    :missing(_, trail) => trail.deadline()
    :abandoned(_, event) => event.scan.time
  }
}

pub fn Notice.each_event(self, visit: fn(Event)) {
  match self {
    :matched(_, trail) | :missing(_, trail) => {
      for event in trail.events { visit(event) }
    }
    :abandoned(_, event) => visit(event)
  }
}

// What becomes of a partial match once its deadline has passed.
pub type Expiry = reported(Notice) | dropped

pub type Matcher {
  pattern: Frozen<Pattern>,
  limit: Size,  // on the number of partial matches
  abandoned: Int = 0,
  next_number: Int = 0,
  pub readonly partials: Partials = Partials(),
  by_parcel: Map<Text, Set<Int>> = Map(),  // the partial matches' numbers
  peak: Peak = Peak(),

  // the numbers of all the matches returned so far
  reported: ProofOnly<List<Int>> = proof_only([]),
}
  claim every method { identical(@pattern, old @pattern) }
  claim every method except [set_limit] { @limit == old @limit }
  claim @partials.trails.size <= @limit
  claim every _, trail in @partials.trails { identical(trail.pattern, @pattern) }

  // The index has each partial match once, under its parcel, and nothing else.
  claim every number, trail in @partials.trails { is_listed(@by_parcel, parcel_of(trail), number) }
  claim is_tidy(@by_parcel)
  claim every parcel, numbers in @by_parcel {
    every number in numbers {
      @partials.trails.get(number) is some(trail) and parcel_of(trail) == parcel
    }
  }

  // **No parcel has more than 100,** so no event is tried against more than that.
  claim every parcel: Text { count_for(@by_parcel, parcel) <= 100 }

  // **Only once.** No match is reported twice, and none that has been is still waiting.
  claim every number in @reported { @reported.count(each => each == number) == 1 }
  claim every number in @reported { number < @next_number and not @partials.trails.has(number) }
  claim every number, _ in @partials.trails { number < @next_number }

spec fn parcel_of(trail: Trail) -> Text { trail.events[0].scan.parcel }

spec fn is_listed(index: Map<Text, Set<Int>>, parcel: Str, number: Int) -> Bool {
  index.get(parcel) is some(numbers) and numbers.has(number)
}

spec fn count_for(index: Map<Text, Set<Int>>, parcel: Str) -> Int { index.get(parcel)?.size else 0 }

spec fn is_tidy(index: Map<Text, Set<Int>>) -> Bool {
  every _, numbers in index { numbers.size > 0 }
}

spec fn is_ascending(numbers: [Int]) -> Bool {
  every later in 0..numbers.size {
    every at in 0..later { numbers[at] < numbers[later] }
  }
}

spec fn numbers_in(notice: Notice) -> [Int] {
  match notice {
    :matched(number, _) | :missing(number, _) => [number]
    :abandoned(_, _) => []
  }
}

// An event can complete a match, but only the clock can show that a step is missing.
spec fn is_whole_match(notice: Notice, pattern: Frozen<Pattern>) -> Bool {
  notice is :matched(_, trail)
    and identical(trail.pattern, pattern)
    and trail.events.size == trail.pattern.later.size + 1
}

pub fn Matcher.new(take pattern: Pattern, limit: Size) -> Matcher {
  claim identical(result.pattern.value, old pattern)
    and result.limit == limit
    and result.abandoned == 0

  Matcher { pattern: Frozen.of(pattern), limit }
}

pub fn Matcher.partial_count(self) -> Size { @partials.trails.size }

pub data LimitTooLow { partial_count: Size }

pub spec fn Matcher.with_limit(self, limit: Size) -> Matcher { Matcher { ..self, limit } }

// A limit that's below the number of partial matches could only be met by dropping some.
pub fn Matcher.set_limit(edit self, limit: Size) {
  claim succeeds == (old @partials.trails.size <= limit)
  claim identical(self, if succeeds { (old self).with_limit(limit) } else { old self })

  // **It costs nothing,** whether or not it's refused.
  claim identical(@partials, old @partials) and @abandoned == old @abandoned

  if limit < @partial_count() { fail LimitTooLow { partial_count: @partial_count() } }
  @limit = limit
}

// Whether partial match `number`, which was `before`, has been dealt with as the event demands.
spec fn has_met(
  number: Int,
  before: Trail,
  event: Frozen<Event>,
  after: Trail?,
  notices: [Notice],
) -> Bool {
  match effect_of(before, event) {
    :ignored => identical(after, some(before))
    :ruled_out => after is none
    :advanced => if after is some(longer) {
      is_extended_by(before, event, longer)
    } else {
      any notice in notices {
        notice is :matched(matched, whole)
          and matched == number
          and is_extended_by(before, event, whole)
      }
    }
  }
}

// Offers the event to its parcel's partial matches, oldest first, and then lets it start another.
pub fn Matcher.observe(edit self, event: Frozen<Event>, edit tally: Tally) -> List<Notice> {
  claim @reported == old @reported + result.flat_map(notice => numbers_in(notice))
  claim every notice in result {
    is_whole_match(notice, old @pattern) or notice is :abandoned(_, _)
  }

  // **Nothing is overlooked.** Every partial match takes the event if it's the next step, and is
  // reported if that's the last. Otherwise it stays as it was, unless the event rules it out.
  claim every number, trail in old @partials.trails {
    has_met(number, trail, event, @partials.trails.get(number), result)
  }

  // An event that fits the first step starts a partial match, or is a whole match if that's the
  // only step.
  spec fits_first = (old @pattern).first.fits(event.scan, [])
  spec starts_partial = fits_first and (old @pattern).later.size > 0
  claim if fits_first and not starts_partial {
    result.last() is some(:matched(_, trail)) and identical(trail.events, [event])
  }

  // Nothing else is made up.
  claim every number, trail in @partials.trails {
    follows((old @partials.trails).get(number), event, trail)
  }

  claim every notice in result {
    if notice is :matched(number, trail) {
      follows((old @partials.trails).get(number), event, trail)
    }
  }

  // The event starts one at most.
  claim every number, _ in @partials.trails {
    (old @partials.trails).has(number) or number == old @next_number
  }

  claim every number in result.flat_map(notice => numbers_in(notice)) {
    (old @partials.trails).has(number) or number == old @next_number
  }

  // **Abandoning.** A partial match that this event starts is kept, unless there's no room. Exactly
  // then the total goes up by one, and there's one notice, which has that total.
  claim if starts_partial and not @partials.trails.has(old @next_number) {
    (@partials.trails.size == old @limit or count_for(@by_parcel, event.scan.parcel) == 100)
      and @abandoned == old @abandoned + 1
      and result.last() is some(:abandoned(total, cause))
      and total == @abandoned
      and identical(cause, event)
  } else {
    @abandoned == old @abandoned
  }

  claim result.count(notice => notice is :abandoned(_, _)) == @abandoned - old @abandoned

  var notices = @advance_all(event, edit tally)
  if @start(event, edit tally) is some(notice) { notices.push(notice) }
  notices
}

spec fn completes(before: Map<Int, Trail>, event: Frozen<Event>, notice: Notice) -> Bool {
  notice is :matched(number, trail)
    and before.has(number)
    and follows(before.get(number), event, trail)
}

fn Matcher.advance_all(edit self, event: Frozen<Event>, edit tally: Tally) -> List<Notice> {
  claim @reported == old @reported + result.flat_map(notice => numbers_in(notice))
  claim every notice in result { is_whole_match(notice, old @pattern) }
  claim every number, trail in old @partials.trails {
    has_met(number, trail, event, @partials.trails.get(number), result)
  }

  claim every number, _ in @partials.trails { (old @partials.trails).has(number) }
  claim every notice in result { completes(old @partials.trails, event, notice) }

  if not @pattern.watches(event.scan.kind) { return [] }
  numbers = oldest_first(@by_parcel.get(event.scan.parcel) else return [])
  var notices = List<Notice>()
  for at, number in numbers {
    invariant @reported == old @reported + notices.flat_map(notice => numbers_in(notice))
    invariant every notice in notices { is_whole_match(notice, old @pattern) }
    invariant every notice in notices { completes(old @partials.trails, event, notice) }
    invariant @partials.trails.size <= @limit
    invariant every each, trail in old @partials.trails {
      if numbers[..at].has(each) {
        has_met(each, trail, event, @partials.trails.get(each), notices)
      } else {
        identical(@partials.trails.get(each), some(trail))
      }
    }

    invariant every each, trail in @partials.trails {
      (old @partials.trails).get(each) is some(before)
        and identical(trail.pattern, @pattern)
        and parcel_of(trail) == parcel_of(before)
    }

    invariant is_tidy(@by_parcel)
    invariant every parcel: Text { count_for(@by_parcel, parcel) <= 100 }
    invariant every parcel: Text {
      every each: Int {
        is_listed(@by_parcel, parcel, each)
          == (is_listed(old @by_parcel, parcel, each) and @partials.trails.has(each))
      }
    }

    invariant every each in @reported { @reported.count(other => other == each) == 1 }
    invariant every each in @reported { each < @next_number and not @partials.trails.has(each) }

    prove not numbers[..at].has(number)
    prove identical(@partials.trails.get(number), (old @partials.trails).get(number))
    if @partials.offer(number, event, edit tally) is some(trail) {
      prove completes(old @partials.trails, event, :matched(number, trail))
      @reported = proof_only(@reported + [number])
      notices.push(:matched(number, trail))
    }

    if not @partials.trails.has(number) { unlist(edit @by_parcel, event.scan.parcel, number) }
  }

  notices
}

fn oldest_first(numbers: Set<Int>) -> List<Int> {
  claim is_ascending(result)
  claim every number: Int { result.has(number) == numbers.has(number) }

  numbers.keys().sorted()
}

fn Matcher.start(edit self, event: Frozen<Event>, edit tally: Tally) -> Notice? {
  trail = try trails.start(@pattern, event)
  number = @next_number
  @next_number += 1
  if trail.is_complete() {
    @reported = proof_only(@reported + [number])
    return :matched(number, trail)
  }

  // The new one goes, because the old ones are the likeliest to be lost parcels.
  if not @has_room_for(trail.parcel()) {
    @abandoned += 1
    return :abandoned(@abandoned, event)
  }

  @by_parcel.get_or_insert(trail.parcel(), Set()).add(number)
  @partials.add(number, trail, edit tally)
  none
}

fn Matcher.has_room_for(self, parcel: Str) -> Bool {
  @partials.trails.size < @limit and (@by_parcel.get(parcel)?.size else 0) < max_per_parcel
}

// Whether all that's left is for the last step not to happen.
spec fn lacks_only_missing_step(trail: Trail) -> Bool {
  trail.pattern.ends_missing and trail.events.size == trail.pattern.later.size
}

// Ends the partial match with the earliest deadline, or returns none if that isn't before `now`.
pub fn Matcher.expire_next(edit self, now: Int, edit tally: Tally) -> Expiry? {
  // **Not early.** A step is missing only after its deadline, and only if all the others happened.
  claim if result is some(:reported(notice)) {
    notice is :missing(number, trail)
      and identical((old @partials.trails).get(number), some(trail))
      and deadline_of(trail) < now
      and identical(trail.pattern, old @pattern)
      and lacks_only_missing_step(trail)
      and @reported == old @reported + [number]
  } else {
    @reported == old @reported
  }

  // **A lost parcel is reported.** A partial match stays as it was unless it's overdue, and one
  // that lacks only its missing step can leave only as the result.
  claim every number, trail in old @partials.trails {
    identical(@partials.trails.get(number), some(trail))
      or (deadline_of(trail) < now and not lacks_only_missing_step(trail))
      or (result is some(:reported(:missing(reported, _))) and reported == number)
  }

  claim every number, trail in @partials.trails {
    identical((old @partials.trails).get(number), some(trail))
  }

  claim if result is none {
    every _, trail in @partials.trails { now <= deadline_of(trail) }
  } else {
    @partials.trails.size < old @partials.trails.size
  }

  // One goes at most, so the caller can let others run however many deadlines have passed.
  claim @partials.trails.size >= old @partials.trails.size - 1

  claim terminates
  claim @abandoned == old @abandoned

  @give_back_room()
  (number, trail) = try @partials.pop_overdue(now, edit tally)
  unlist(edit @by_parcel, trail.parcel(), number)
  if not trail.awaits_missing_step() { return :dropped }

  @reported = proof_only(@reported + [number])
  :reported(:missing(number, trail))
}

// The tally doesn't count partial matches that have ended, so they mustn't go on taking memory.
fn Matcher.give_back_room(edit self) {
  claim every number: Int {
    identical(@partials.trails.get(number), (old @partials.trails).get(number))
  }

  claim @partials.trails.size == old @partials.trails.size

  if not @peak.has_passed(@partial_count()) { return }
  @partials.shrink_to_fit()
  @by_parcel.shrink_to_fit()
}

fn unlist(edit index: Map<Text, Set<Int>>, parcel: Str, number: Int) {
  proved require is_listed(index, parcel, number) and is_tidy(index)
  claim is_tidy(index)
  claim every other: Text { count_for(index, other) <= count_for(old index, other) }
  claim every other: Text {
    every each: Int {
      is_listed(index, other, each)
        == (is_listed(old index, other, each) and not (other == parcel and each == number))
    }
  }

  edit numbers = index[parcel]
  numbers.swap_remove(number)
  if numbers.is_empty() { index.swap_remove(parcel) }
}
