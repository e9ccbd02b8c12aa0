// When memory is short, a subscriber who filled it gives way, and one who didn't stays.
import net
import server/listener { Connection }
import ./broker { ask, events_per_move, expect_closed, expect_line, next_line, padding }

const subscribe_to_lost = "SUBSCRIBE lost loaded THEN NO unloaded WITHIN 2h"

fn loading(number: Int) -> Text { "P{number} loaded {padding}" }

// The scanners are hardly refused, and a subscriber who keeps nothing is unaffected. It leaves the
// clock at 241, just after one damaged parcel.
fn check_others_carry_on(edit feed: Connection) {
  var sockets = List<net.Conn>()
  var bystander = broker.connect(edit sockets)
  ask(edit bystander, "SUBSCRIBE harm damaged", "OK 0")

  refused = broker.flood(edit feed, 240_000, loading)
  if refused.size >= 10_000 or refused.any(number => number >= 140_000) {
    panic("{refused.size} events were refused")
  }

  id = 240_001 - refused.size
  ask(edit feed, "EVENT 240 Q damaged", "OK {id}")
  ask(edit feed, "CLOCK 241", "OK 241")
  expect_line(edit bystander, "MATCH harm Q 1")
  expect_line(edit bystander, "SEEN {id} 240 Q damaged")
}

fn check_partial_matches(edit feed: Connection, edit team: Connection) {
  ask(edit team, subscribe_to_lost, "OK 0")
  check_others_carry_on(edit feed)
  expect_line(edit team, "BYE memory")
  expect_closed(edit team)
}

// These partial matches have few events, but take most of the memory, and then stop growing.
fn check_many_subscriptions(edit feed: Connection, edit team: Connection) {
  for i in 0..32 {
    ask(edit team, "SUBSCRIBE s{i} loaded THEN NO unloaded WITHIN 2h", "OK 0")
  }

  broker.publish(edit feed, 1, 3500, id => "0 P{id} loaded")
  ask(edit team, "CLOCK 1", "OK 1")
  ask(edit team, "SYNC", "OK 1")

  // The scanner is refused, and not reset. Each move frees some room, but never enough.
  var last_id = 3500
  for time in 1..=3 {
    last_id = broker.fill(edit feed, last_id + 1, id => "{time} P{id} weighed {padding}")
    ask(edit feed, "CLOCK {time + 1}", "OK {time + 1}")
  }

  expect_line(edit team, "BYE memory")
}

fn check_unread_events(edit feed: Connection, edit team: Connection) {
  ask(edit team, "SUBSCRIBE all loaded", "OK 0")
  check_others_carry_on(edit feed)
  for number in 0..240_000 {
    line = next_line(edit team)
    if line == "BYE memory" { break }
    if line != "MATCH all P{number} 1" { panic("expected match {number}, and got {line}") }
    expect_line(edit team, "SEEN {number + 1} {number / events_per_move} {loading(number)}")
  }

  expect_closed(edit team)
}

fn check_held_events(edit feed: Connection, edit team: Connection) {
  ask(edit team, subscribe_to_lost, "OK 0")
  ask(edit team, "EVENT 0 P1 loaded", "OK 1")
  ask(edit team, "CLOCK 1", "OK 1")
  last_id = broker.fill(edit feed, 2, id => "1 P{id} weighed {padding}")

  ask(edit feed, "CLOCK 2", "OK 2")
  ask(edit team, "SYNC", "OK 2")
  ask(edit feed, "CLOCK 3", "OK 3")
  broker.publish(edit feed, last_id + 1, 1000, id => "3 P{id} weighed {padding}")

  ask(edit feed, "CLOCK 7201", "OK 7201")
  for line in ["MATCH lost P1 2", "SEEN 1 0 P1 loaded", "MISSING unloaded 7200"] {
    expect_line(edit team, line)
  }
}

fn check_kept(edit feed: Connection, edit team: Connection, pattern: Str, has_notices: Bool) {
  broker.keep_and_leave(["big {pattern}", "hurt damaged"])
  check_others_carry_on(edit feed)

  ask(edit team, "RESUME big 0", "OK 0")
  number = next_line(edit team).trim_prefix("NOTICE big ").to_int() else panic("no number")
  if (number > 1) != has_notices { panic("it ended with notice {number}") }
  expect_line(edit team, "ENDED big memory")

  ask(edit team, "RESUME hurt 0", "OK 0")
  expect_line(edit team, "NOTICE hurt 1")
  expect_line(edit team, "MATCH hurt Q 1")
}

fn main() {
  broker.with_memory("64M", check_held_events)
  broker.with_memory("64M", check_many_subscriptions)
  broker.with_memory("64M", check_partial_matches)
  broker.with_memory("64M", check_unread_events)
  for (pattern, has_notices) in [("loaded THEN NO unloaded WITHIN 2h", false), ("loaded", true)] {
    broker.with_memory(
      "64M",
      (edit feed, edit team) => check_kept(edit feed, edit team, pattern, has_notices),
    )
  }
}
