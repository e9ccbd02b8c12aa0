// Runs the built server at its limits: as many of the longest events as it holds, one move of the
// clock past all of them, a subscription with the most partial matches, and a subscriber who
// stalls. The program's path is in PROGRAM, and a free port is in PORT.
import exec
import net
import settings
import server/listener { Connection }

const max_held = 250_000
const max_partials = 100_000
const max_line_size = 1024
const batch_size = 500

fn expect_line(edit connection: Connection, expected: Str) {
  line = connection.read_line(2 * max_line_size).utf8_lossy()
  if line != expected { panic("expected {expected}, and got {line}") }
}

fn ask(edit connection: Connection, command: Str, reply: Str) {
  connection.send("{command}\n")
  expect_line(edit connection, reply)
}

const long_fields = List.filled_by(32, i => " f{i.zero_pad(2)}={"x".repeat(26)}").join("")

// With its verb, this is the longest line that's allowed, and has the most fields.
fn largest_scan(id: Int) -> Text {
  "10 P{id} loaded{long_fields}".pad_end(max_line_size - "EVENT ".size, 'x')
}

fn publish(edit feed: Connection, first_id: Int, count: Int, scan: fn(Int) -> Text) {
  for start in first_id..first_id + count by batch_size {
    feed.send(List.filled_by(batch_size, i => "EVENT {scan(start + i)}\n").join(""))
    for id in start..start + batch_size { expect_line(edit feed, "OK {id}") }
  }
}

fn check_limit_and_matches(edit team: Connection) {
  for total in 1..=max_held - max_partials {
    id = max_partials + total
    expect_line(edit team, "ABANDONED lost {total} {id} {largest_scan(id)}")
  }

  for id in 1..=max_partials {
    expect_line(edit team, "MATCH lost P{id} 2")
    expect_line(edit team, "SEEN {id} {largest_scan(id)}")
    expect_line(edit team, "MISSING unloaded 70")
  }

  ask(edit team, "UNSUBSCRIBE lost", "OK 0")
}

// It gets its matches without a gap, until it's told that there will be no more.
fn check_cut_off(edit stalled: Connection) {
  for id in 1..=max_held {
    line = stalled.read_line(max_line_size).utf8_lossy()
    if line == "BYE behind" { return }
    if line != "MATCH all P{id} 1" { panic("expected match {id}, and got {line}") }
    expect_line(edit stalled, "SEEN {id} {largest_scan(id)}")
  }

  panic("the stalled subscriber wasn't cut off")
}

fn main() {
  program = Env.get("PROGRAM") else panic("PROGRAM isn't set")
  port = settings.port("PORT") else panic("PORT isn't set")
  command = exec.any_program(program, ["--listen", "127.0.0.1:{port}"])
  :started(server) = exec.start(command, exec.Start { output: :pipe, error: :inherit })
    else panic("the server didn't start")
  if Exec.stream(server, :output)?.next() is none { panic("the server didn't start") }

  var sockets = List<net.Conn>()
  for _ in 0..3 { sockets.push(net.connect("127.0.0.1", port)) }

  var feed = listener.wrap_outgoing(sockets[0].id(), 60s)
  var team = listener.wrap_outgoing(sockets[1].id(), 60s)
  var stalled = listener.wrap_outgoing(sockets[2].id(), 60s)
  ask(edit team, "SUBSCRIBE lost loaded THEN NO unloaded WITHIN 1m", "OK 0")
  ask(edit stalled, "SUBSCRIBE all loaded", "OK 0")

  publish(edit feed, 1, max_held, largest_scan)
  ask(edit feed, "EVENT 10 Q loaded", "ERR full")
  ask(edit feed, "CLOCK 71", "OK 71")
  check_limit_and_matches(edit team)

  publish(edit feed, max_held + 1, 100_000, id => "80 P{id} weighed")
  ask(edit feed, "CLOCK 81", "OK 81")
  ask(edit feed, "CLOCK 82", "OK 82")
  check_cut_off(edit stalled)

  if exec.stop(server, :term, 10s) is not :exited(0) { panic("the server didn't stop cleanly") }
}
