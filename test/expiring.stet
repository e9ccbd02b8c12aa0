// One move of the clock ends a great many partial matches, and none of them makes a notice.
import server/listener { Connection }
import ./broker { ask, expect_line }

const max_partials = 100_000
const max_subscriptions = 32

fn check_others_get_turns(edit feed: Connection, edit team: Connection) {
  for i in 0..max_subscriptions {
    ask(edit team, "SUBSCRIBE s{i} loaded THEN unloaded WITHIN 1m", "OK 0")
  }

  broker.publish(edit feed, 1, max_partials, id => "0 P{id} loaded")
  ask(edit feed, "CLOCK 1", "OK 1")
  ask(edit team, "SYNC", "OK 1")

  // The reply to this SYNC has the clock as it is once they've all expired, which takes about a
  // hundred turns. So it shows whether the feed had any meanwhile.
  team.send("CLOCK 100\nSYNC\n")
  loop {
    feed.send("SYNC\n")
    if broker.next_line(edit feed) == "OK 100" { break }
  }

  for time in 101..=105 { ask(edit feed, "CLOCK {time}", "OK {time}") }

  expect_line(edit team, "OK 100")
  expect_line(edit team, "OK 105")
  for i in 0..max_subscriptions { ask(edit team, "UNSUBSCRIBE s{i}", "OK 0") }
}

fn main() { broker.with_server(check_others_get_turns) }
