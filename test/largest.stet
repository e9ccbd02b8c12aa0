// Runs the built server at its limits: as many of the longest events as it holds, one move of the
// clock past all of them, a subscription with the most partial matches, and a subscriber who
// stalls.
import net
import server/listener { Connection }
import ./broker { ask, expect_line, largest_scan, max_line_size, publish }

const max_held = 250_000
const max_partials = 100_000

fn check_limit_and_matches(edit team: Connection) {
  for total in 1..=max_held - max_partials {
    id = max_partials + total
    expect_line(edit team, "ABANDONED lost {total} {id} {largest_scan(id)}")
  }

  for id in 1..=max_partials {
    expect_line(edit team, "MATCH lost P{id} 2")
    expect_line(edit team, "SEEN {id} {largest_scan(id)}")
    expect_line(edit team, "MISSING unloaded 70")
  }

  ask(edit team, "UNSUBSCRIBE lost", "OK 0")
}

// It gets its matches without a gap, until it's told that there will be no more.
fn check_cut_off(edit stalled: Connection) {
  for id in 1..=max_held {
    line = stalled.read_line(max_line_size).utf8_lossy()
    if line == "BYE behind" { return }
    if line != "MATCH all P{id} 1" { panic("expected match {id}, and got {line}") }
    expect_line(edit stalled, "SEEN {id} {largest_scan(id)}")
  }

  panic("the stalled subscriber wasn't cut off")
}

fn check_largest(edit feed: Connection, edit team: Connection) {
  var sockets = List<net.Conn>()
  var stalled = broker.connect(edit sockets)
  ask(edit team, "SUBSCRIBE lost loaded THEN NO unloaded WITHIN 1m", "OK 0")
  ask(edit stalled, "SUBSCRIBE all loaded", "OK 0")

  publish(edit feed, 1, max_held, largest_scan)
  ask(edit feed, "EVENT 10 Q loaded", "ERR full")
  ask(edit feed, "CLOCK 71", "OK 71")
  check_limit_and_matches(edit team)

  publish(edit feed, max_held + 1, 100_000, id => "80 P{id} weighed")
  ask(edit feed, "CLOCK 81", "OK 81")
  ask(edit feed, "CLOCK 82", "OK 82")
  check_cut_off(edit stalled)
}

fn main() { broker.with_server(check_largest) }
