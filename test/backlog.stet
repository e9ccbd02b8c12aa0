// A client reads and acknowledges a large backlog, while another of its commands awaits its reply.
import server/listener { Connection }
import ./broker { ask, next_line, send_now }

const memory: Setting = "2G"  // The backlog has to fit, and this limits the ACKs that may wait.
const limit = 1000
const per_move = 200
const notices_per_move = 4500  // that the client reads
const move_count = 200

// Loads 10,000 parcels at each time before `clock`. Returns how many notices that stores.
fn store_notices(edit feed: Connection, clock: Int) -> Int {
  broker.keep_and_leave(["lost LIMIT {limit} loaded THEN NO unloaded WITHIN 2h", "other damaged"])
  for time in 0..clock { load(edit feed, time, time * 10_000 + 1, 10_000) }

  clock * 10_000 - limit
}

fn load(edit feed: Connection, time: Int, first_id: Int, count: Int) {
  broker.publish(edit feed, first_id, count, id => "{time} P{id} loaded")
  ask(edit feed, "CLOCK {time + 1}", "OK {time + 1}")
}

type Received { notices: Int = 0, replies: List<Text> = [], before_second_reply: Int = 0 }

// Reads a reply, or the notice that has to come next, and returns whether it was a notice.
fn Received.read_next(edit self, edit team: Connection) -> Bool {
  line = next_line(edit team)
  if not line.starts_with("NOTICE") {
    @replies.push(line)
    if @replies.size == 2 { @before_second_reply = @notices }
    return false
  }

  @notices += 1
  notice = "{line} {next_line(edit team)}"
  if not notice.starts_with("NOTICE lost {@notices} ABANDONED lost {@notices} ") {
    panic("got {notice}")
  }

  true
}

fn check_steady_feed(edit feed: Connection, edit team: Connection, command: Str) {
  first_time = 49
  stored = store_notices(edit feed, first_time)
  send_now(edit team, "RESUME lost 0\n{command}")

  var received = Received {}, ack_replies = List<Text>()
  for move in 0..move_count {
    while received.notices < min((move + 1) * notices_per_move, stored) {
      if received.read_next(edit team) and received.notices % 1000 == 0 {
        send_now(edit team, "ACK lost {received.notices}")
        ack_replies.push("OK {received.notices}")
      }
    }

    load(edit feed, first_time + move, stored + limit + move * per_move + 1, per_move)
  }

  send_now(edit team, "UNSUBSCRIBE lost")
  while received.replies.size < ack_replies.size + 3 { _ = received.read_next(edit team) }

  var reply = "OK 0", spared = 0
  if command == "KEPT" { reply = "OK lost other" }
  if command == "SYNC" or command.starts_with("LIMIT") {
    // The clock may have moved before its turn, but all the notices up to its time come first.
    reply = received.replies[1]
    moves = (reply.trim_prefix("OK ").to_int() else panic("{command} got {reply}")) - first_time
    if moves < 0 or received.before_second_reply < stored + moves * per_move {
      panic("{command} got {reply} after {received.before_second_reply} notices")
    }

    // The loadings from a new limit's time on aren't abandoned.
    if command != "SYNC" { spared = (move_count - moves) * per_move }
  }

  expected: List<Text> = ["OK 0", reply] + ack_replies + ["OK {limit + spared}"]
  if received.replies != expected { panic("wrong replies beside {command}") }
  if received.notices != stored + move_count * per_move - spared { panic("wrong count") }
}

fn check_ack_for_each(edit feed: Connection, edit team: Connection) {
  stored = store_notices(edit feed, 30)
  send_now(edit team, "RESUME lost 0\nRESUME other 0")
  var received = Received {}
  while received.replies.size < stored + 2 {
    if received.read_next(edit team) { send_now(edit team, "ACK lost {received.notices}") }
  }

  for at, reply in received.replies {
    if reply != "OK {max(at - 1, 0)}" { panic("reply {at} was {reply}") }
  }
}

fn main() {
  for command in ["RESUME other 0", "SYNC", "KEPT", "LIMIT lost 100000"] {
    broker.with_memory(
      memory,
      (edit feed, edit team) => check_steady_feed(edit feed, edit team, command),
    )
  }

  broker.with_memory(memory, check_ack_for_each)
}
