// A subscriber that reads nothing for a minute is reset then, and one that pauses or is slow isn't.
// This waits out the real minute on the built server, and takes about 200 seconds:
//
//     stet build && PROGRAM=tmp/main PORT=7100 stet run slow/not_reading.stet
import net
import tasks
import server/listener { Connection }
import ../test/broker { ask, expect_line }

const count = 200_000

type Verb = subscribe | keep

// What happens while the matches are waiting.
type Behavior = silent | sends_sync | clock_moves | pauses | reads_slowly

data Case { verb: Verb, behavior: Behavior }

fn is_reset(team: Connection) -> Bool { Net.peek(team.socket) is :broken }

fn expect_matches(edit team: Connection, verb: Verb) {
  for id in 1..=count {
    if verb is :keep { expect_line(edit team, "NOTICE s {id}") }
    expect_line(edit team, "MATCH s P{id} 1")
    expect_line(edit team, "SEEN {id} 1 P{id} a")
  }
}

// Returns the last time that the clock was moved to.
fn wait_for_reset(case: Case, edit feed: Connection, team: Connection) -> Int {
  began = Clock.monotonic()
  var clock = 2
  while not is_reset(team) {
    if Clock.monotonic() - began > 70s { panic("{case} is still connected after 70 seconds") }
    if case.behavior is :sends_sync and Net.write(team.socket, "SYNC\n") is not :sent { break }
    if case.behavior is :clock_moves {
      ask(edit feed, "EVENT {clock} Q a", "OK {count + clock - 1}")
      clock += 1
      ask(edit feed, "CLOCK {clock}", "OK {clock}")
    }

    _ = tasks.sleep(1s)
  }

  lasted = Clock.monotonic() - began
  if lasted < 59s { panic("{case} was reset after only {lasted}") }
  clock
}

fn check(case: Case, port_offset: Int) {
  server = broker.start(port_offset: port_offset)
  var sockets = List<net.Conn>()
  var feed = broker.connect(edit sockets, port_offset)
  var team = broker.connect(edit sockets, port_offset)
  ask(edit team, "{case.verb.name.upper_ascii()} s a", "OK 0")
  broker.publish(edit feed, 1, count, id => "1 P{id} a")
  ask(edit feed, "CLOCK 2", "OK 2")

  match case.behavior {
    :silent | :sends_sync | :clock_moves => {
      clock = wait_for_reset(case, edit feed, team)
      if case.verb is :keep {
        var successor = broker.connect(edit sockets, port_offset)
        ask(edit successor, "RESUME s 0\nSYNC", "OK 0")
        expect_matches(edit successor, :keep)
        for time in 2..clock {
          id = count + time - 1
          for line in ["NOTICE s {id}", "MATCH s Q 1", "SEEN {id} {time} Q a"] {
            expect_line(edit successor, line)
          }
        }

        expect_line(edit successor, "OK {clock}")
      }
    }
    :pauses => {
      _ = tasks.sleep(50s)
      broker.send_now(edit team, "SYNC")
      expect_matches(edit team, case.verb)
      expect_line(edit team, "OK 2")
    }
    :reads_slowly => for second in 1..=200 {
      _ = tasks.sleep(1s)
      if is_reset(team) { panic("{case} was reset after {second} seconds") }
      _ = team.read_exact(10_000)
    }
  }

  sockets.clear()
  broker.stop(server)
}

fn main() {
  cases = Verb.all.flat_map(verb => Behavior.all.map(behavior => Case { verb, behavior }))
  _ = tasks.map_index(cases.size, at => check(cases[at], port_offset: at))
}
