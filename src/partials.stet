// One subscription's partial matches, by number and in order of deadline. Each change to them goes
// in the subscriber's tally.
import sorted { SortedMap }
import ./events { Event }
import ./tally { Tally }
import ./trails { Trail, deadline_of, effect_of, is_extended_by }

pub type Partials {
  pub readonly trails: Map<Int, Trail> = Map(),
  by_deadline: SortedMap<(Int, Int), ()> = SortedMap(),  // deadline and number
}
  claim every _, trail in @trails { not trail.is_complete() }

  // The index has each partial match under its deadline, and nothing else.
  claim @by_deadline.is_valid()
  claim every number, trail in @trails { @by_deadline.has((deadline_of(trail), number)) }
  claim every entry in @by_deadline.entries() {
    @trails.get(entry.key.1) is some(trail) and deadline_of(trail) == entry.key.0
  }

pub fn Partials.new() -> Partials { Partials {} }

pub fn Partials.shrink_to_fit(edit self) { @trails.shrink_to_fit() }

pub fn Partials.add(edit self, number: Int, take trail: Trail, edit tally: Tally) {
  proved require not @trails.has(number) and not trail.is_complete()
  claim identical(@trails.get(number), some(old trail))
  claim keeps_others(number, old self, self) and @trails.size == old @trails.size + 1

  _ = @by_deadline.put((trail.deadline(), number), ())
  tally.add_partial(trail)
  @trails[number] = trail
}

spec fn keeps_others(number: Int, before: Partials, after: Partials) -> Bool {
  every other: Int {
    other == number or identical(after.trails.get(other), before.trails.get(other))
  }
}

// Offers the event to one partial match, and returns its trail if that completes it.
pub fn Partials.offer(edit self, number: Int, event: Frozen<Event>, edit tally: Tally) -> Trail? {
  proved require @trails.has(number)
  spec before = (old @trails)[number]
  claim match effect_of(before, event) {
    :ignored => result is none and identical(@trails.get(number), some(before))
    :ruled_out => result is none and not @trails.has(number)
    :advanced => if result is some(whole) {
      is_extended_by(before, event, whole) and whole.is_complete() and not @trails.has(number)
    } else {
      @trails.get(number) is some(longer) and is_extended_by(before, event, longer)
    }
  }

  claim keeps_others(number, old self, self) and @trails.size <= old @trails.size

  edit trail = @trails[number]
  deadline = trail.deadline()
  effect = trail.offer(event)
  if effect is :ignored { return none }
  if effect is :advanced { tally.add_event(event) }

  _ = @by_deadline.remove((deadline, number))
  if effect is :advanced and not trail.is_complete() {
    _ = @by_deadline.put((trail.deadline(), number), ())
    return none
  }

  tally.remove_partial(trail)
  ended = @trails.swap_remove(number)
  if effect is :advanced { ended } else { none }
}

// Removes the partial match with the earliest deadline, if that's before `now`.
pub fn Partials.pop_overdue(edit self, now: Int, edit tally: Tally) -> (Int, Trail)? {
  claim if result is some((number, trail)) {
    identical((old @trails).get(number), some(trail))
      and deadline_of(trail) < now
      and not @trails.has(number)
      and keeps_others(number, old self, self)
      and @trails.size == old @trails.size - 1
      and every _, other in @trails { deadline_of(trail) <= deadline_of(other) }
  } else {
    identical(self, old self) and every _, trail in @trails { now <= deadline_of(trail) }
  }

  (deadline, number) = (try @by_deadline.first()).key
  if deadline >= now { return none }
  _ = @by_deadline.remove((deadline, number))
  ended = @trails.swap_remove(number) else panic("the index has only partial matches")
  tally.remove_partial(ended)
  (number, ended)
}
