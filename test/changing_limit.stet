// Changes limits while the matching is busy, which it never is in a simulation, and with the most
// partial matches.
import net
import tasks
import server/listener { Connection }
import ./broker { ask, expect_line, next_unnumbered_line, send_now, slow_pattern, slow_start }

const lost = "loaded THEN NO unloaded WITHIN 2h"

fn load_steadily() {
  var sockets = List<net.Conn>()
  var feed = broker.connect(edit sockets)
  for time in 1..=5000 {
    feed.send("EVENT {time} P{time} loaded\nCLOCK {time + 1}\n")
    for reply in [time, time + 1] { expect_line(edit feed, "OK {reply}") }
  }
}

// Returns the time in the reply, which has to be that of the first loading that isn't abandoned.
fn raise_after_first_notice(edit team: Connection) -> Int {
  var time = 2
  loop {
    line = next_unnumbered_line(edit team)
    if line == "OK {time}" { return time }
    if line != "ABANDONED lost {time - 1} {time} {time} P{time} loaded" { panic("got {line}") }
    if time == 2 { send_now(edit team, "LIMIT lost 100000") }
    time += 1
  }
}

fn check_race(edit team: Connection, verb: Str) {
  ask(edit team, "{verb} lost LIMIT 1 {lost}", "OK 0")
  (time, _) = tasks.all(() => raise_after_first_notice(edit team), load_steadily)
  ask(edit team, "UNSUBSCRIBE lost", "OK {1 + 5001 - time}")
}

fn check_most_partials(edit feed: Connection, edit team: Connection, verb: Str) {
  ask(edit team, "{verb} lost LIMIT 1 {lost}", "OK 0")
  broker.publish(edit feed, 1, 100_000, id => "0 P{id} loaded")
  ask(edit team, "LIMIT lost 100000", "OK 0")
  ask(edit feed, "CLOCK 1", "OK 1")
  ask(edit team, "LIMIT lost 99999", "ERR too-low 100000")
  ask(edit team, "LIMIT lost 100000", "OK 1")
  ask(edit team, "UNSUBSCRIBE lost", "OK 100000")
}

// ## While a keeper is partway through a move

const slow_count = 3000  // how many events keep the keeper busy for a second or two

fn expect_abandoned(edit team: Connection, number: Int, event: Str) {
  expect_line(edit team, "NOTICE slow {number}")
  expect_line(edit team, "ABANDONED slow {number} {event}")
}

// Returns while the LIMIT is waiting for the keeper, which has 100 partial matches and room for one
// more. It's busy with `count` events at time 1, and then Q and R each try to start one.
fn ask_while_busy(edit feed: Connection, edit team: Connection, limit: Int, count: Int) {
  ask(edit team, "KEEP slow LIMIT 101 {slow_pattern}", "OK 0")
  broker.publish(
    edit feed,
    1,
    slow_count,
    id => "0 P {if id <= 101 { slow_start[..] } else { "b" }} k={id}",
  )

  first = slow_count + 1
  broker.publish(
    edit feed,
    first,
    count,
    id => "1 P {if id == first { slow_start[..] } else { "b" }} k={id}",
  )
  for at, parcel in ["Q", "R"] {
    ask(edit feed, "EVENT 1 {parcel} a k=1", "OK {first + count + at}")
  }

  ask(edit feed, "CLOCK 1", "OK 1")
  expect_abandoned(edit team, 1, "101 0 P {slow_start} k=101")
  send_now(edit team, "LIMIT slow {limit}")
  ask(edit feed, "SYNC", "OK 1")  // The LIMIT is read meanwhile.
  ask(edit feed, "CLOCK 2", "OK 2")
  expect_abandoned(edit team, 2, "{first} 1 P {slow_start} k={first}")
}

const r_id = 2 * slow_count + 2

fn check_busy(edit feed: Connection, edit team: Connection, limit: Int, reply: Str) {
  ask_while_busy(edit feed, edit team, limit, slow_count)
  expect_abandoned(edit team, 3, "{r_id} 1 R a k=1")
  expect_line(edit team, reply)
  ask(edit team, "UNSUBSCRIBE slow", "OK 101")
}

fn check_resumed_meanwhile(edit feed: Connection, edit team: Connection) {
  ask_while_busy(edit feed, edit team, 200, slow_count)
  var sockets = List<net.Conn>()
  var other = broker.connect(edit sockets)

  // This doesn't wait for the LIMIT.
  send_now(edit team, "ACK slow 2")
  ask(edit other, "SYNC", "OK 2")
  ask(edit other, "RESUME slow 1", "ERR number 2")

  ask(edit other, "RESUME slow 2", "OK 2")
  for line in ["DETACHED slow", "ERR unknown-name", "OK 2"] { expect_line(edit team, line) }

  ask(edit feed, "EVENT 2 S a k=1", "OK {r_id + 1}")
  ask(edit feed, "CLOCK 3", "OK 3")
  expect_abandoned(edit other, 3, "{r_id} 1 R a k=1")
  expect_abandoned(edit other, 4, "{r_id + 1} 2 S a k=1")
}

// The wait mustn't leave the connection's other subscription behind too.
fn check_ended_meanwhile(edit feed: Connection, edit team: Connection) {
  ask(edit team, "SUBSCRIBE mine damaged", "OK 0")
  ask_while_busy(edit feed, edit team, 200, 240_000)
  broker.publish(edit feed, slow_count + 240_003, 60_000, id => "2 P{id} weighed")
  for _ in 0..2 { ask(edit feed, "CLOCK 3", "OK 3") }

  for line in ["NOTICE slow 3", "ENDED slow behind", "OK 3"] { expect_line(edit team, line) }

  ask(edit team, "UNSUBSCRIBE mine", "OK 0")
}

fn main() {
  for verb in ["SUBSCRIBE", "KEEP"] {
    broker.with_server((edit _feed, edit team) => check_race(edit team, verb))
    broker.with_server((edit feed, edit team) => check_most_partials(edit feed, edit team, verb))
  }

  for (limit, reply) in [(200, "OK 2"), (100, "ERR too-low 101")] {
    broker.with_server((edit feed, edit team) => check_busy(edit feed, edit team, limit, reply))
  }

  broker.with_server(check_resumed_meanwhile)
  broker.with_server(check_ended_meanwhile)
}
