// Twenty scanners publish 10,000 arrivals a second, while one client moves the clock and a modest
// subscriber waits for a ping from each second. They all have to be served promptly.
import net
import tasks
import server/listener { Connection, EndReason }
import ./broker { ask, next_line }

pub const loop_pattern = "arrived depot=$d THEN arrived depot=$d WITHIN 7d"

const scanner_count = 20
const parcel_count = 500
const clock_lag = 3  // in seconds

// A connection that sends these commands, and then reads all that it's sent. It sends `repeated`
// after each read.
pub data Team { commands: List<Text>, repeated: Text = "" }

pub fn check_beside(teams: [Team], seconds: Int, modest_verb: Str = "SUBSCRIBE") {
  server = broker.start()
  var sockets = List<net.Conn>(), others = List<Connection>()
  for team in teams {
    var other = broker.connect(edit sockets)
    for command in team.commands { ask(edit other, command, "OK 0") }

    others.push(other)
  }

  var modest = broker.connect(edit sockets)
  ask(edit modest, "{modest_verb} ping ping", "OK 0")
  began = Clock.monotonic()
  _ = tasks.cancel_when_with(
    edit others,
    () => tasks.all(
      () => expect_pings(edit modest, began, seconds),
      () => tasks.each_index(scanner_count, scanner => scan(scanner, began, seconds)),
      () => move_clock(began, seconds),
    ),
    (edit readers) => tasks.each(
      edit readers,
      (at, edit reader) => read_all(edit reader, teams[at]),
    ),
  )
  sockets.clear()
  broker.stop(server)
}

fn wait_for_second(began: MonotonicTime, second: Int) {
  _ = tasks.sleep(began + 1s * second - Clock.monotonic())
}

fn scan(scanner: Int, began: MonotonicTime, seconds: Int) {
  var sockets = List<net.Conn>()
  var feed = broker.connect(edit sockets)
  for time in 0..seconds {
    wait_for_second(began, time)
    var lines =
      List.filled_by(parcel_count, i => "EVENT {time} P{i} arrived depot=d{time}.{scanner}\n")
    if scanner == 0 { lines.push("EVENT {time} X{time} ping\n") }
    feed.send(lines.join(""))
    for line in lines {
      reply = next_line(edit feed)
      if not reply.starts_with("OK ") { panic("{line.trim()} got {reply}") }
    }
  }
}

fn move_clock(began: MonotonicTime, seconds: Int) {
  var sockets = List<net.Conn>()
  var clock = broker.connect(edit sockets)
  for time in 1..=seconds {
    wait_for_second(began, time + clock_lag)
    asked = Clock.monotonic()
    ask(edit clock, "CLOCK {time}", "OK {time}")
    waited = Clock.monotonic() - asked
    if waited > 5s { panic("CLOCK {time} took {waited}") }
  }
}

fn expect_pings(edit modest: Connection, began: MonotonicTime, seconds: Int) {
  for time in 0..seconds {
    if broker.next_unnumbered_line(edit modest) != "MATCH ping X{time} 1" { panic("no match") }
    if not next_line(edit modest).ends_with(" {time} X{time} ping") { panic("no proof") }
    waited = Clock.monotonic() - (began + 1s * time)
    if waited > 10s + 1s * clock_lag { panic("ping {time} took {waited}") }
  }
}

fn read_all(edit connection: Connection, team: Team) {
  loop {
    _ = connection.read_some(1 << 20) catch EndReason(_) { return }
    connection.send(team.repeated) catch EndReason(_) { return }
  }
}
