// Each partial match is either reported before the reply to UNSUBSCRIBE or counted in it, even
// while the matching is partway through a move of the clock, which it never is in a simulation.
import server/listener { Connection }
import ./broker { ask }

fn begin_unsubscribing(edit team: Connection) {
  team.send("UNSUBSCRIBE s\n")
  team.flush()
}

// Returns how many matches came before the reply, and the count in it.
fn read_outcome(edit team: Connection) -> (Int, Int) {
  var matches = 0
  loop {
    line = broker.next_line(edit team)
    if line.starts_with("MATCH") { matches += 1 }
    if line.strip_prefix("OK ") is some(count) {
      return (matches, count.to_int() else panic("got {line}"))
    }
  }
}

fn check_most_partials(edit feed: Connection, edit team: Connection) {
  ask(edit team, "KEEP s loaded THEN NO unloaded WITHIN 2h", "OK 0")
  broker.publish(edit feed, 1, 100_000, id => "{if id <= 10 { 1 } else { 2 }} P{id} loaded")
  for time in [3, 7202] { ask(edit feed, "CLOCK {time}", "OK {time}") }

  begin_unsubscribing(edit team)
  ask(edit feed, "CLOCK 7203", "OK 7203")
  (matches, count) = read_outcome(edit team)
  if matches < 10 or matches + count != 100_000 { panic("{matches} matches, and then OK {count}") }
}

fn main() {
  for _ in 0..5 { broker.with_memory("2G", check_most_partials) }
}
