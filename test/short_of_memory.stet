// Fills a server that has the least memory that it can be given. It refuses new events, loses none
// that it accepted, and has room again once the clock has moved.
import exec
import net
import server/listener { Connection }
import ./broker { ask, expect_line, largest_scan }

// Returns how many events were accepted. Far fewer fit than may be held.
fn fill(edit feed: Connection) -> Int {
  for id in 1..100_000 {
    feed.send("EVENT {largest_scan(id)}\n")
    reply = broker.next_line(edit feed)
    if reply == "ERR full" { return id - 1 }
    if reply != "OK {id}" { panic("event {id} got {reply}") }
  }

  panic("the server never ran short")
}

fn main() {
  server = broker.start([exec.EnvVar { name: "STET_MEMORY", value: "16M" }])
  var sockets = List<net.Conn>()
  var feed = broker.connect(edit sockets), team = broker.connect(edit sockets)
  ask(edit team, "SUBSCRIBE all loaded", "OK 0")
  ask(edit feed, "CLOCK 5", "OK 5")

  accepted = fill(edit feed)
  if accepted < 2000 { panic("only {accepted} events were accepted") }

  // These need no room, so they get their usual replies.
  ask(edit feed, "EVENT {largest_scan(1)}", "OK 1")
  ask(edit feed, "EVENT 4 Q loaded", "ERR late 5")

  ask(edit feed, "CLOCK 11", "OK 11")
  for id in 1..=accepted {
    expect_line(edit team, "MATCH all P{id} 1")
    expect_line(edit team, "SEEN {id} {largest_scan(id)}")
  }

  ask(edit team, "SYNC", "OK 11")

  // This move frees the events that have been read.
  ask(edit feed, "CLOCK 12", "OK 12")
  broker.publish(edit feed, accepted + 1, 2000, id => "12{largest_scan(id)[2..]}")
  broker.stop(server)
}
