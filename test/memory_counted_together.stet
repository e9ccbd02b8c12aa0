// The held events are compared with what all the subscribers keep together, in which an event
// counts once.
import net
import server/listener { Connection }
import ./broker { ask, padding }

// Returns how many of the events were accepted.
fn offer_padded(edit feed: Connection, count: Int, scan: fn(Int) -> Text) -> Int {
  broker.offer(edit feed, 0, count, i => "{scan(i)} {padding}").count(id => id is not none)
}

// Each depot's subscriber keeps less than the events that are dated ahead.
fn check_depots(edit feed: Connection, edit modest: Connection, are_kept: Bool) {
  ask(edit feed, "CLOCK 1", "OK 1")
  broker.publish(edit feed, 1, 3000, id => "2000000 W{id} weighed {padding}")
  var sockets = List<net.Conn>()
  for depot in 0..20 {
    var team = broker.connect(edit sockets)
    if are_kept {
      ask(edit team, "KEEP d{depot} loaded depot={depot}", "OK 1")
      sockets.clear()
    } else {
      ask(edit team, "SUBSCRIBE d loaded depot={depot} THEN NO unloaded WITHIN 2h", "OK 1")
    }
  }

  ask(edit modest, "SUBSCRIBE harm damaged THEN NO repaired WITHIN 2h", "OK 1")
  ask(edit feed, "EVENT 1 Q damaged", "OK 3001")
  var accepted = 0
  for time in 1..=200 {
    accepted += offer_padded(edit feed, 1000, i => "{time} P{time}.{i} loaded depot={i % 20}")
    ask(edit feed, "CLOCK {time + 1}", "OK {time + 1}")
  }

  if accepted < 150_000 { panic("only {accepted} loadings were accepted") }
  ask(edit modest, "UNSUBSCRIBE harm", "OK 1")
}

// The ten shares add up to more than the held events, but they're all of the same events.
fn check_shared_events(edit feed: Connection, verb: Str) {
  var sockets = List<net.Conn>(), teams = List<Connection>()
  for at in 0..10 {
    teams.push(broker.connect(edit sockets))
    ask(edit teams[at], "{verb} lost{at} loaded THEN NO unloaded WITHIN 2h", "OK 0")
  }

  broker.publish(edit feed, 1, 3000, id => "0 P{id} loaded {padding}")
  move_and_sync(edit feed, edit teams, 1)
  accepted = offer_padded(edit feed, 60_000, i => "1 W{i} weighed")
  if accepted >= 30_000 { panic("{accepted} events were accepted") }
  for time in 2..=3 { move_and_sync(edit feed, edit teams, time) }

  ask(edit feed, "EVENT 3 G weighed", "OK {3001 + accepted}")
  for at, edit team in teams { ask(edit team, "UNSUBSCRIBE lost{at}", "OK 3000") }
}

fn move_and_sync(edit feed: Connection, edit teams: List<Connection>, time: Int) {
  ask(edit feed, "CLOCK {time}", "OK {time}")
  for edit team in teams { ask(edit team, "SYNC", "OK {time}") }
}

fn main() {
  for verb in ["KEEP", "SUBSCRIBE"] {
    broker.with_memory("64M", (edit feed, edit _team) => check_shared_events(edit feed, verb))
    broker.with_memory(
      "64M",
      (edit feed, edit modest) => check_depots(edit feed, edit modest, verb == "KEEP"),
    )
  }
}
