// Runs kept subscriptions at their limits: the most notices, a stalled and often broken connection,
// and matching that falls behind.
import net
import server/listener { Connection }
import ./broker { ask, expect_line, padding, slow_pattern, slow_start }

const memory: Setting = "2G"  // The stored notices have to fit.
const max_unacked = 500_000

// The clock moves a second after every `per_move` events.
fn publish_and_move(
  edit feed: Connection,
  first_id: Int,
  count: Int,
  per_move: Int,
  after_time: fn(Int) -> Text,
) {
  for first in first_id..first_id + count by per_move {
    time = first / per_move
    broker.publish(edit feed, first, per_move, id => "{time} {after_time(id)}")
    ask(edit feed, "CLOCK {time + 1}", "OK {time + 1}")
  }
}

fn expect_loading(edit team: Connection, id: Int, time: Int, fields: Str = "") {
  expect_line(edit team, "NOTICE all {id}")
  expect_line(edit team, "MATCH all P{id} 1")
  expect_line(edit team, "SEEN {id} {time} P{id} loaded{fields}")
}

fn check_most_notices(edit feed: Connection, edit team: Connection, extra: Int) {
  broker.keep_and_leave(["all loaded"])
  publish_and_move(edit feed, 1, max_unacked, 10_000, id => "P{id} loaded")
  for id in max_unacked + 1..=max_unacked + extra {
    ask(edit feed, "EVENT 50 P{id} loaded", "OK {id}")
  }

  ask(edit feed, "CLOCK 51", "OK 51")
  ask(edit team, "RESUME all 0", "OK 0")
  for id in 1..=max_unacked { expect_loading(edit team, id, (id - 1) / 10_000) }

  if extra > 0 {
    expect_line(edit team, "NOTICE all 500001")
    expect_line(edit team, "ENDED all unacked")
    ask(edit team, "ACK all 500001", "OK 500001")
  } else {
    ask(edit team, "ACK all 500000", "OK 500000")
  }

  later = max_unacked + extra + 1
  ask(edit feed, "EVENT 51 P{later} loaded", "OK {later}")
  ask(edit feed, "CLOCK 52", "OK 52")
  if extra == 0 { expect_loading(edit team, later, 51) }
  ask(edit team, "KEPT", "OK all")
}

fn check_broken_connections(edit feed: Connection, edit stalled: Connection) {
  ask(edit stalled, "KEEP all loaded", "OK 0")
  publish_and_move(edit feed, 1, 50_000, 1000, id => "P{id} loaded {padding}")
  publish_and_move(edit feed, 50_001, 300_000, 1000, id => "P{id} weighed")

  for cuts in 0..=20 {
    var sockets = List<net.Conn>()
    var team = broker.connect(edit sockets)
    (last_whole, began) = (cuts * 50_000 / 21, Clock.monotonic())
    ask(edit team, "RESUME all {last_whole}", "OK {last_whole}")
    if Clock.monotonic() - began > 5s { panic("RESUME was slow") }

    for id in last_whole + 1..=(cuts + 1) * 50_000 / 21 {
      expect_loading(edit team, id, (id - 1) / 1000, " {padding}")
    }

    if cuts < 20 { _ = team.read_exact(cuts % 3 * 40) } else { ask(edit team, "SYNC", "OK 350") }
  }
}

fn check_behind(edit feed: Connection, edit team: Connection) {
  ask(edit team, "KEEP slow {slow_pattern}", "OK 0")
  ask(edit team, "SUBSCRIBE mine damaged", "OK 0")
  broker.publish(
    edit feed,
    1,
    250_000,
    id => "0 P {if id <= 101 { slow_start[..] } else { "b" }} k={id}",
  )
  ask(edit feed, "CLOCK 1", "OK 1")
  expect_line(edit team, "NOTICE slow 1")
  expect_line(edit team, "ABANDONED slow 1 101 0 P {slow_start} k=101")

  // This has to wait for the slow one, which mustn't leave the other behind too.
  team.send("SYNC\n")
  broker.publish(edit feed, 250_001, 50_000, id => "1 P{id} weighed")
  for time in 2..=3 { ask(edit feed, "CLOCK {time}", "OK {time}") }

  for line in ["NOTICE slow 2", "ENDED slow behind", "OK 1"] { expect_line(edit team, line) }

  ask(edit team, "UNSUBSCRIBE slow", "OK 0")
  ask(edit team, "UNSUBSCRIBE mine", "OK 0")
}

fn main() {
  for extra in [0, 5] {
    broker.with_memory(
      memory,
      (edit feed, edit team) => check_most_notices(edit feed, edit team, extra),
    )
  }

  broker.with_memory(memory, check_broken_connections)
  broker.with_server(check_behind)
}
