// Fills a server that has the least memory that it can be given. It refuses new events, loses none
// that it accepted, and has room again once the clock has moved.
import net
import server/listener { Connection }
import ./broker { ask, expect_line, largest_scan }

// Nothing should be kept for this subscriber once its connection has closed.
fn visit_and_leave() {
  var sockets = List<net.Conn>()
  var visitor = broker.connect(edit sockets)
  ask(edit visitor, "SUBSCRIBE all loaded", "OK 0")
}

fn check_held_events(edit feed: Connection, edit team: Connection) {
  ask(edit team, "SUBSCRIBE all loaded", "OK 0")
  visit_and_leave()
  ask(edit feed, "CLOCK 5", "OK 5")
  accepted = broker.fill(edit feed, 1, largest_scan)
  if accepted < 2000 { panic("only {accepted} events were accepted") }

  // These need no room, so they get their usual replies.
  ask(edit feed, "EVENT {largest_scan(1)}", "OK 1")
  ask(edit feed, "EVENT 4 Q loaded", "ERR late 5")

  ask(edit feed, "CLOCK 11", "OK 11")
  for id in 1..=accepted {
    expect_line(edit team, "MATCH all P{id} 1")
    expect_line(edit team, "SEEN {id} {largest_scan(id)}")
  }

  ask(edit team, "SYNC", "OK 11")

  // This move frees the events that have been read.
  ask(edit feed, "CLOCK 12", "OK 12")
  broker.publish(edit feed, accepted + 1, 2000, id => "12{largest_scan(id)[2..]}")
}

// Here memory is full of small events that the subscriber hasn't read. It has to give way, and
// one move frees them all.
fn check_unread_events(edit feed: Connection, edit team: Connection) {
  ask(edit team, "SUBSCRIBE all loaded", "OK 0")

  // Their matches are more than a socket holds, so the subscriber gets no further.
  for i in 0..31 { ask(edit team, "SUBSCRIBE s{i} loaded", "OK 0") }

  // An event takes less room in the log than while it's held, so each move makes a little room,
  // and it's the third that ends the subscriber.
  var last_id = 0
  for time in 0..3 {
    last_id = broker.fill(edit feed, last_id + 1, id => "{time} P{id} loaded")
    ask(edit feed, "CLOCK {time + 1}", "OK {time + 1}")
  }

  var last_matched = Map<Text, Int>()  // by subscription
  loop {
    line = broker.next_line(edit team)
    if line == "BYE memory" { break }
    name = line.words().get(1) else ""
    id = (last_matched.get(name) else 0) + 1
    if line != "MATCH {name} P{id} 1" { panic("expected match {id}, and got {line}") }
    _ = broker.next_line(edit team)
    last_matched[name] = id
  }

  broker.publish(edit feed, last_id + 1, 20_000, id => "3 P{id} weighed")
}

// Once partial matches have ended, whichever way, the scanners have their room.
fn check_ended_partials(edit feed: Connection, edit team: Connection, ending_kind: Str) {
  for i in 0..32 {
    ask(edit team, "SUBSCRIBE s{i} loaded THEN unloaded WITHIN 1s UNLESS canceled", "OK 0")
  }

  broker.publish(edit feed, 1, 3000, id => "0 P{id} loaded")
  broker.publish(edit feed, 3001, 3000, id => "1 P{id - 3000} {ending_kind}")
  ask(edit team, "CLOCK 2", "OK 2")
  ask(edit team, "CLOCK 3", "OK 3")

  // A new server holds about 13,000.
  accepted = broker.fill(edit feed, 6001, largest_scan) - 6000
  if accepted < 10_000 { panic("only {accepted} events were accepted") }
}

fn main() {
  broker.with_memory("16M", check_held_events)
  broker.with_memory("16M", check_unread_events)
  for kind in ["canceled", "weighed"] {
    broker.with_memory(
      "64M",
      (edit feed, edit team) => check_ended_partials(edit feed, edit team, kind),
    )
  }
}
