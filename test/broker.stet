// What the scripts share. The program's path is in PROGRAM, and a free port is in PORT.
import exec
import net
import settings
import server/listener { Connection, EndReason }

pub const max_line_size = 1024
pub const batch_size = 500
pub const events_per_move = 1000

// A field that brings an event close to the longest line.
pub const padding = "note={"x".repeat(900)}"

// A scan of kind b is tried against 100 partial matches, and 160 conditions for each, which takes
// many times as long as publishing it.
pub const slow_pattern = "a k=$k THEN b{" k!=$k".repeat(159)} k=$k WITHIN 1d"

// What starts a partial match of that, apart from its k, which comes after 31 other fields.
pub const slow_start = "a" + List.filled_by(31, i => " f{i.zero_pad(2)}=1").join("")

// ## The server

// Servers that run at the same time each need an offset of their own.
fn port(offset: Int) -> net.Port {
  first = settings.port("PORT") else panic("PORT isn't set")
  net.Port.of(first.number() + offset) else panic("PORT is too high")
}

pub fn start(variables: List<exec.EnvVar> = [], port_offset: Int = 0) -> exec.Child {
  program = Env.get("PROGRAM") else panic("PROGRAM isn't set")
  command = exec.any_program(program, ["--listen", "127.0.0.1:{port(port_offset)}"])
  :started(server) = exec.start(command, exec.Start {
    output: :pipe,
    error: :inherit,
    settings: variables,
  }) else panic("the server didn't start")

  if Exec.stream(server, :output)?.next() is none { panic("the server didn't start") }
  server
}

pub fn stop(server: exec.Child) {
  if exec.stop(server, :term, 10s) is not :exited(0) { panic("the server didn't stop cleanly") }
}

// Runs the check on a new server, with two connections to it. The server may use all of the
// machine's memory.
pub fn with_server<T, E>(check: fn(edit Connection, edit Connection) -> T fails E) -> T {
  run_check(start(), check)
}

// The same, for a check that depends on how much memory the server has.
pub fn with_memory<E>(limit: Setting, check: fn(edit Connection, edit Connection) fails E) {
  run_check(start([exec.EnvVar { name: "STET_MEMORY", value: limit }]), check)
}

fn run_check<T, E>(
  take server: exec.Child,
  check: fn(edit Connection, edit Connection) -> T fails E,
) -> T {
  var sockets = List<net.Conn>()
  var feed = connect(edit sockets), team = connect(edit sockets)
  result = check(edit feed, edit team)
  stop(server)
  result
}

// ## Lines

// The connection stays open for as long as its socket is in `sockets`.
pub fn connect(edit sockets: List<net.Conn>, port_offset: Int = 0) -> Connection {
  sockets.push(net.connect("127.0.0.1", port(port_offset)))
  listener.wrap_outgoing(sockets[sockets.size - 1].id(), 60s)
}

pub fn send_now(edit connection: Connection, line: Str) {
  connection.send("{line}\n")
  connection.flush()
}

pub fn next_line(edit connection: Connection) -> Text {
  connection.read_line(2 * max_line_size).utf8_lossy()
}

pub fn next_unnumbered_line(edit team: Connection) -> Text {
  line = next_line(edit team)
  if line.starts_with("NOTICE") { next_line(edit team) } else { line }
}

pub fn expect_line(edit connection: Connection, expected: Str) {
  line = next_line(edit connection)
  if line != expected { panic("expected {expected}, and got {line}") }
}

pub fn expect_closed(edit connection: Connection) {
  line = next_line(edit connection) catch EndReason.closed { return }
  panic("expected the end, and got {line}")
}

pub fn ask(edit connection: Connection, command: Str, reply: Str) {
  connection.send("{command}\n")
  expect_line(edit connection, reply)
}

// Sends KEEP with each of these names and patterns, on a connection that then closes.
pub fn keep_and_leave(requests: [Text]) {
  for request in requests {
    var sockets = List<net.Conn>()
    var visitor = connect(edit sockets)
    ask(edit visitor, "KEEP {request}", "OK 0")
  }
}

// Returns once a kept subscription has matched everything up to the clock, which has this time. It
// resumes the subscription, on a connection that then closes.
pub fn wait_for_matching(name: Str, clock: Int) {
  var sockets = List<net.Conn>()
  var visitor = connect(edit sockets)
  ask(edit visitor, "RESUME {name} 0\nSYNC", "OK 0")
  while next_line(edit visitor) != "OK {clock}" {}
}

// ## Events

const long_fields = List.filled_by(32, i => " f{i.zero_pad(2)}={"x".repeat(26)}").join("")

// With its verb, this is the longest line that's allowed, and has the most fields.
pub fn largest_scan(id: Int) -> Text {
  "10 P{id} loaded{long_fields}".pad_end(max_line_size - "EVENT ".size, 'x')
}

// Sends a scan for each number from `first` on, in batches. Returns each one's id, or none if it
// was refused as full.
pub fn offer(edit feed: Connection, first: Int, count: Int, scan: fn(Int) -> Text) -> List<Int?> {
  var ids = List<Int?>()
  for sent in 0..count by batch_size {
    size = min(batch_size, count - sent)
    feed.send(List.filled_by(size, i => "EVENT {scan(first + sent + i)}\n").join(""))
    for _ in 0..size { ids.push(id_in(next_line(edit feed))) }
  }

  ids
}

fn id_in(reply: Str) -> Int? {
  if reply == "ERR full" { return none }
  id = reply.trim_prefix("OK ").to_int() else 0
  if reply != "OK {id}" { panic("an event got {reply}") }
  id
}

// Each event has to be accepted, with the id that its scan was made for.
pub fn publish(edit feed: Connection, first_id: Int, count: Int, scan: fn(Int) -> Text) {
  for at, id in offer(edit feed, first_id, count, scan) {
    if id != first_id + at {
      panic("event {first_id + at} was refused, or got another id")
    }
  }
}

// Publishes one event at a time until one is refused, and returns the last id that was given. Far
// fewer events fit than may be held.
pub fn fill(edit feed: Connection, first_id: Int, scan: fn(Int) -> Text) -> Int {
  for id in first_id..first_id + 100_000 {
    given = offer(edit feed, id, 1, scan)[0] else return id - 1
    if given != id { panic("event {id} got the id {given}") }
  }

  panic("the server never ran short")
}

// Publishes events at the clock's time, which starts at 0 and is moved a second after each
// thousand. Returns the numbers of those that were refused.
pub fn flood(edit feed: Connection, count: Int, after_time: fn(Int) -> Text) -> List<Int> {
  var refused = List<Int>()
  for first in 0..count by events_per_move {
    time = first / events_per_move
    ids = offer(edit feed, first, events_per_move, number => "{time} {after_time(number)}")
    for at, given in ids {
      number = first + at
      if given is some(id) {
        if id != number + 1 - refused.size { panic("event {number} got the id {id}") }
      } else {
        refused.push(number)
      }
    }

    ask(edit feed, "CLOCK {time + 1}", "OK {time + 1}")
  }

  refused
}
