// A link gives up on a client once it has read nothing for as long as is allowed, and not before.
// The sockets are real, since a simulated one only gains room when its client reads. The limit is
// shortened, so this drives a link by itself. slow/not_reading.stet tries the whole server.
import net
import random
import settings
import tasks
import server/listener { Connection, EndReason }
import ../src/link { Link }

const case_count = 100  // Only some sockets gain room by themselves, so it takes many.
const max_stall = 10s
const max_lateness = 4s
const max_pause_ms = 7000

// More than the buffers hold, so the server can't miss that it was read.
const large_read = 1 << 20

// What a client does before it stops reading for good. Each ends with a large read.
type Spell = pause(Duration) | read_slowly

data Case { spells: List<Spell>, sends_commands: Bool, piece_size: Int }

fn random_case(seed: Int) -> Case {
  var rng = random.new(seed), spells = List<Spell>()
  for _ in 0..rng.below(3) {
    pause = Duration.from_ms(rng.below(max_pause_ms))
    spells.push(if rng.below(3) == 0 { :read_slowly } else { :pause(pause) })
  }

  Case {
    spells,
    sends_commands: rng.below(2) == 0,
    piece_size: 1 + rng.below(2 * link.max_unsent_size),
  }
}

// Returns the time when the link gave up.
fn write_until_stalled(case: Case, socket: net.Conn) -> MonotonicTime {
  var connection = listener.wrap_outgoing(socket.id(), forever)
  var output = Link(edit connection, max_stall)
  loop {
    output.add("x".repeat(case.piece_size))
    while not output.write_some() {
      output.receive()
      output.wait_to_write(or_read: true) catch EndReason.aborted { return Clock.monotonic() }
    }
  }
}

fn wait(case: Case, edit client: Connection, duration: Duration) {
  until = Clock.monotonic() + duration
  while Clock.monotonic() < until {
    if case.sends_commands { _ = Net.write(client.socket, "SYNC\n") }
    if tasks.sleep(min(until - Clock.monotonic(), 1s)) is :canceled { return }
  }
}

// Returns when its last reading began and ended, and only once the link should have given up.
fn read_and_stop(case: Case, socket: net.Conn) -> (MonotonicTime, MonotonicTime) {
  var client = listener.wrap_outgoing(socket.id(), max_stall), began = Clock.monotonic()
  for spell in case.spells {
    match spell {
      :pause(duration) => wait(case, edit client, duration)
      :read_slowly => for _ in 0..max_stall.seconds() + 3 {
        wait(case, edit client, 1s)
        _ = client.read_exact(60_000)
      }
    }

    began = Clock.monotonic()
    _ = client.read_exact(large_read)
  }

  ended = Clock.monotonic()
  wait(case, edit client, max_stall + max_lateness)
  (began, ended)
}

fn check(case: Case, server: net.Conn, client: net.Conn) {
  (gave_up, (began, ended)) = tasks.all(
    () => write_until_stalled(case, server),
    () => read_and_stop(case, client),
  ) catch _ {
    panic("the output stopped while it was being read, in {case}")
  }

  if not (began + max_stall <= gave_up <= ended + max_stall + max_lateness) {
    panic("the link gave up {gave_up - ended} after the last read, in {case}")
  }
}

fn main() {
  port = settings.port("PORT") else panic("PORT isn't set")
  door = net.listen("127.0.0.1", port)
  var clients = List<net.Conn>(), servers = List<net.Conn>()
  for _ in 0..case_count {
    clients.push(net.connect("127.0.0.1", port))
    :ok(server) = door.next_client() else panic("the connection wasn't accepted")
    servers.push(server)
  }

  _ = tasks.map_index(case_count, seed => check(random_case(seed), servers[seed], clients[seed]))
}
