// Each partial match is either reported before the reply to UNSUBSCRIBE or counted in it, even
// while the matching is partway through a move of the clock, which it never is in a simulation.
import random
import tasks
import server/listener { Connection }
import ./broker { ask, send_now }

// Returns how many matches came before the reply, and the count in it.
fn read_outcome(edit team: Connection) -> (Int, Int) {
  var matches = 0
  loop {
    line = broker.next_line(edit team)
    if line.starts_with("MATCH") { matches += 1 }
    if line.strip_prefix("OK ") is some(count) {
      return (matches, count.to_int() else panic("got {line}"))
    }
  }
}

fn check_most_partials(edit feed: Connection, edit team: Connection) {
  ask(edit team, "KEEP s loaded THEN NO unloaded WITHIN 2h", "OK 0")
  broker.publish(edit feed, 1, 100_000, id => "{if id <= 10 { 1 } else { 2 }} P{id} loaded")
  for time in [3, 7202] { ask(edit feed, "CLOCK {time}", "OK {time}") }

  send_now(edit team, "UNSUBSCRIBE s")
  ask(edit feed, "CLOCK 7203", "OK 7203")
  (matches, count) = read_outcome(edit team)
  if matches < 10 or matches + count != 100_000 { panic("{matches} matches, and then OK {count}") }
}

// Parcels are loaded at times 0 to 3. Each is a match `delay` seconds later, when it's either
// unloaded or missed. The outcome has to be what it is at one of the times that the clock then has.
fn check_random_feed(seed: Int, edit feed: Connection, edit team: Connection) {
  var rng = random.new(seed)
  (delay, is_unloaded) = (1 + rng.below(3), rng.below(2) == 0)
  verb = if rng.below(5) == 0 { "SUBSCRIBE" } else { "KEEP" }
  step = if is_unloaded { "unloaded" } else { "NO unloaded" }
  ask(edit team, "{verb} s loaded THEN {step} WITHIN {delay}s", "OK 0")

  // A parcel is loaded five times over, so one event can make several matches.
  sizes = List.filled_by(4, _ => 2500 * rng.below(9))
  var next_id = 1
  for time, size in sizes {
    parcels = size / 5
    broker.publish(edit feed, next_id, size, id => "{time} P{time}.{id % parcels} loaded n={id}")
    next_id += size
    if is_unloaded {
      broker.publish(
        edit feed,
        next_id,
        parcels,
        id => "{time + delay} P{time}.{id % parcels} unloaded",
      )
      next_id += parcels
    }
  }

  (asked_at, end) = (1 + rng.below(4), 4 + delay)
  for time in 1..=end {
    ask(edit feed, "CLOCK {time}", "OK {time}")
    if time == asked_at { send_now(edit team, "UNSUBSCRIBE s") }
    _ = tasks.sleep(1ms * rng.below(3))
  }

  outcome = read_outcome(edit team)
  for clock in asked_at..=end {
    matches = sizes.first_items(max(clock - delay, 0)).sum()
    if outcome == (matches, sizes.first_items(clock).sum() - matches) { return }
  }

  panic("with seed {seed}, {sizes} loadings came to {outcome}")
}

fn main() {
  for seed in 0..20 {
    broker.with_server((edit feed, edit team) => check_random_feed(seed, edit feed, edit team))
  }

  for _ in 0..5 { broker.with_server(check_most_partials) }
}
