// What the scripts share. The program's path is in PROGRAM, and a free port is in PORT.
import exec
import net
import settings
import server/listener { Connection }

pub const max_line_size = 1024
pub const batch_size = 500
pub const events_per_move = 1000

fn port() -> net.Port { settings.port("PORT") else panic("PORT isn't set") }

pub fn start(variables: List<exec.EnvVar> = []) -> exec.Child {
  program = Env.get("PROGRAM") else panic("PROGRAM isn't set")
  command = exec.any_program(program, ["--listen", "127.0.0.1:{port()}"])
  :started(server) = exec.start(command, exec.Start {
    output: :pipe,
    error: :inherit,
    settings: variables,
  }) else panic("the server didn't start")

  if Exec.stream(server, :output)?.next() is none { panic("the server didn't start") }
  server
}

pub fn stop(server: exec.Child) {
  if exec.stop(server, :term, 10s) is not :exited(0) { panic("the server didn't stop cleanly") }
}

// The connection stays open for as long as its socket is in `sockets`.
pub fn connect(edit sockets: List<net.Conn>) -> Connection {
  sockets.push(net.connect("127.0.0.1", port()))
  listener.wrap_outgoing(sockets[sockets.size - 1].id(), 60s)
}

pub fn next_line(edit connection: Connection) -> Text {
  connection.read_line(2 * max_line_size).utf8_lossy()
}

pub fn next_unnumbered_line(edit team: Connection) -> Text {
  line = next_line(edit team)
  if line.starts_with("NOTICE") { next_line(edit team) } else { line }
}

pub fn expect_line(edit connection: Connection, expected: Str) {
  line = next_line(edit connection)
  if line != expected { panic("expected {expected}, and got {line}") }
}

pub fn ask(edit connection: Connection, command: Str, reply: Str) {
  connection.send("{command}\n")
  expect_line(edit connection, reply)
}

// Sends KEEP with each of these names and patterns, on a connection that then closes.
pub fn keep_and_leave(requests: [Text]) {
  for request in requests {
    var sockets = List<net.Conn>()
    var visitor = connect(edit sockets)
    ask(edit visitor, "KEEP {request}", "OK 0")
  }
}

const long_fields = List.filled_by(32, i => " f{i.zero_pad(2)}={"x".repeat(26)}").join("")

// With its verb, this is the longest line that's allowed, and has the most fields.
pub fn largest_scan(id: Int) -> Text {
  "10 P{id} loaded{long_fields}".pad_end(max_line_size - "EVENT ".size, 'x')
}

pub fn publish(edit feed: Connection, first_id: Int, count: Int, scan: fn(Int) -> Text) {
  for first in first_id..first_id + count by batch_size {
    feed.send(List.filled_by(batch_size, i => "EVENT {scan(first + i)}\n").join(""))
    for id in first..first + batch_size { expect_line(edit feed, "OK {id}") }
  }
}

// Returns the last id that was given. Far fewer events fit than may be held.
pub fn fill(edit feed: Connection, first_id: Int, scan: fn(Int) -> Text) -> Int {
  for id in first_id..first_id + 100_000 {
    feed.send("EVENT {scan(id)}\n")
    reply = next_line(edit feed)
    if reply == "ERR full" { return id - 1 }
    if reply != "OK {id}" { panic("event {id} got {reply}") }
  }

  panic("the server never ran short")
}

// Publishes events at the clock's time, which starts at 0 and is moved a second after each
// thousand. Returns the numbers of those that were refused.
pub fn flood(edit feed: Connection, count: Int, after_time: fn(Int) -> Text) -> List<Int> {
  var refused = List<Int>()
  for first in 0..count by batch_size {
    (time, end) = (first / events_per_move, first + batch_size)
    feed.send(List.filled_by(batch_size, i => "EVENT {time} {after_time(first + i)}\n").join(""))
    for number in first..end {
      reply = next_line(edit feed)
      if reply == "ERR full" {
        refused.push(number)
      } else if reply != "OK {number + 1 - refused.size}" {
        panic("event {number} got {reply}")
      }
    }

    if end % events_per_move == 0 { ask(edit feed, "CLOCK {time + 1}", "OK {time + 1}") }
  }

  refused
}

// Runs the check on a new server that has this much memory, with two connections to it.
pub fn with_memory<E>(limit: Setting, check: fn(edit Connection, edit Connection) fails E) {
  server = start([exec.EnvVar { name: "STET_MEMORY", value: limit }])
  var sockets = List<net.Conn>()
  var feed = connect(edit sockets), team = connect(edit sockets)
  check(edit feed, edit team)
  stop(server)
}
