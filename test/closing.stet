// A connection that's closing is first sent its notices. A simulation can't close just one side of
// a connection, or read during a shutdown.
import net
import tasks
import server/listener { Connection }
import ./broker { ask, expect_line, largest_scan }

const count = 20_000

fn check_half_close(edit feed: Connection, edit team: Connection) {
  broker.keep_and_leave(["all loaded"])
  broker.publish(edit feed, 1, count, id => "1 P{id} loaded")
  ask(edit feed, "CLOCK 2", "OK 2")
  broker.wait_for_matching("all", 2)

  broker.send_now(edit team, "RESUME all 0")
  Net.shutdown(team.socket)
  expect_line(edit team, "OK 0")
  for id in 1..=count {
    for line in ["NOTICE all {id}", "MATCH all P{id} 1", "SEEN {id} 1 P{id} loaded"] {
      expect_line(edit team, line)
    }
  }

  broker.expect_closed(edit team)
  ask(edit feed, "RESUME all {count}", "OK {count}")
}

fn read_through_shutdown(edit team: Connection) {
  _ = tasks.sleep(100ms)  // The server is told to stop meanwhile.
  for id in 1..=10_000 {
    expect_line(edit team, "MATCH all P{id} 1")
    expect_line(edit team, "SEEN {id} {largest_scan(id)}")
  }

  expect_line(edit team, "BYE shutdown")
}

// The matches are more than a socket holds.
fn check_shutdown() {
  server = broker.start()
  var sockets = List<net.Conn>()
  var team = broker.connect(edit sockets)
  ask(edit team, "SUBSCRIBE all loaded", "OK 0")
  broker.publish(edit team, 1, 10_000, largest_scan)
  ask(edit team, "CLOCK 11", "OK 11")
  _ = tasks.all(() => read_through_shutdown(edit team), () => broker.stop(server))
}

fn main() {
  broker.with_server(check_half_close)
  check_shutdown()
}
