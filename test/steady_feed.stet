// Twenty scanners publish 10,000 arrivals a second, while one client moves the clock and a modest
// subscriber waits for a ping from each second. They all have to be served promptly.
import net
import tasks
import server/listener { Connection, EndReason }
import ./broker { ask, expect_line, next_line }

pub const loop_pattern = "arrived depot=$d THEN arrived depot=$d WITHIN 7d"

const scanner_count = 20
const parcel_count = 500
const clock_lag = 3  // in seconds

// Runs the feed beside a connection for each list of commands, which reads all that it's sent.
pub fn check_beside(commands: [List<Text>], seconds: Int) {
  server = broker.start()
  var sockets = List<net.Conn>(), others = List<Connection>()
  for own in commands {
    var other = broker.connect(edit sockets)
    for command in own { ask(edit other, command, "OK 0") }

    others.push(other)
  }

  var modest = broker.connect(edit sockets)
  ask(edit modest, "SUBSCRIBE ping ping", "OK 0")
  began = Clock.monotonic()
  _ = tasks.cancel_when_with(
    edit others,
    () => tasks.all(
      () => expect_pings(edit modest, began, seconds),
      () => tasks.each_index(scanner_count, scanner => scan(scanner, began, seconds)),
      () => move_clock(began, seconds),
    ),
    (edit readers) => tasks.each(edit readers, (_, edit reader) => read_all(edit reader)),
  )
  sockets.clear()
  broker.stop(server)
}

fn wait_for_second(began: MonotonicTime, second: Int) {
  _ = tasks.sleep(began + 1s * second - Clock.monotonic())
}

fn scan(scanner: Int, began: MonotonicTime, seconds: Int) {
  var sockets = List<net.Conn>()
  var feed = broker.connect(edit sockets)
  for time in 0..seconds {
    wait_for_second(began, time)
    var lines =
      List.filled_by(parcel_count, i => "EVENT {time} P{i} arrived depot=d{time}.{scanner}\n")
    if scanner == 0 { lines.push("EVENT {time} X{time} ping\n") }
    feed.send(lines.join(""))
    for line in lines {
      reply = next_line(edit feed)
      if not reply.starts_with("OK ") { panic("{line.trim()} got {reply}") }
    }
  }
}

fn move_clock(began: MonotonicTime, seconds: Int) {
  var sockets = List<net.Conn>()
  var clock = broker.connect(edit sockets)
  for time in 1..=seconds {
    wait_for_second(began, time + clock_lag)
    asked = Clock.monotonic()
    ask(edit clock, "CLOCK {time}", "OK {time}")
    waited = Clock.monotonic() - asked
    if waited > 5s { panic("CLOCK {time} took {waited}") }
  }
}

fn expect_pings(edit modest: Connection, began: MonotonicTime, seconds: Int) {
  for time in 0..seconds {
    expect_line(edit modest, "MATCH ping X{time} 1")
    if not next_line(edit modest).ends_with(" {time} X{time} ping") { panic("no proof") }
    waited = Clock.monotonic() - (began + 1s * time)
    if waited > 10s + 1s * clock_lag { panic("ping {time} took {waited}") }
  }
}

fn read_all(edit connection: Connection) {
  loop {
    _ = connection.read_some(1 << 20) catch EndReason(_) { return }
  }
}
