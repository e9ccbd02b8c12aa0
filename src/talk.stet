// Handles one connection: it reads each line, runs the command, and sends the reply.
import net
import shared_state
import tasks
import server/listener
import ./client { Client }
import ./feed { Cutoff, Mark, Refusal, SharedFeed }
import ./keeper
import ./matcher { LimitTooLow }
import ./outbox { BadNumber }
import ./protocol { Command }
import ./registry { Kept }
import ./room
import ./subscriber { SubscriptionError }

const release_batch_size = 128

// Once the process is short of memory, a batch and the connection's buffers have to fit in 64 KB.
const small_batch_size = 32

pub const options: listener.Options = listener.Options {
  shutdown_timeout: 4s,
  read_timeout: 60s,
  files_per_connection: 0,
  limits: tasks.Limits { cpu: :per_slice(10s), memory: 2 << 30 },  // for its partial matches
}

pub fn handle_connection(edit connection: listener.Connection) {
  interrupt = tasks.Notify.new().core_local()
  tasks.cancel_on_wake(interrupt, () => converse(edit connection, interrupt)) catch Cutoff(reason) {
    connection.send("BYE {reason.name}\n")
  }
}

fn converse(edit connection: listener.Connection, interrupt: tasks.Notify) {
  var client = Client(interrupt), was_prompt = false
  loop {
    // All the ACKs that have arrived are answered before more notices are sent.
    if not (replace(edit was_prompt, false) and poll_for_line(edit connection)) {
      client.send_news(edit connection)
    }

    line = next_line(edit connection, client) else continue
    parsed = protocol.parse_command(line) catch error {
      connection.send("ERR syntax {error.reason}\n")
      continue
    }

    // This closes the connection, since the client may be speaking some other protocol.
    command = parsed else return connection.send("BYE not-a-command\n")

    // The clock may have moved while the line was arriving, and a reply comes after all earlier
    // news. But if ACKs waited for that, a steady backlog would end up as too many unacknowledged.
    was_prompt = command is :acknowledge(name, number) and client.has_sent(name, number)
    if not was_prompt { client.catch_up(edit connection) }

    reply = run(command, edit client, edit connection) catch error {
      match error {
        Refusal(refusal) => "ERR {describe_refusal(refusal)}"
        SubscriptionError(reason) => "ERR {reason.name.replace("_", "-")}"
        BadNumber(bad) => "ERR number {bad.acknowledged}"
        LimitTooLow(low) => "ERR too-low {low.partial_count}"
        Cutoff(reason) => fail reason
        listener.EndReason(reason) => fail reason
      }
    }

    connection.send("{reply}\n")

    // Even an ACK's reply comes after the news of the connection's own CLOCK.
    if command is :move_clock(_) { client.catch_up(edit connection) }
  }
}

// Takes in what has arrived, without waiting, and returns whether that has a whole line.
fn poll_for_line(edit connection: listener.Connection) -> Bool {
  if connection.buffered().has('\n') { return true }
  _ = connection.wait_for(feed.news, 0s, () => false)
  connection.buffered().has('\n')
}

// Returns none if the client has to be sent news first.
fn next_line(edit connection: listener.Connection, client: Client) -> List<u8>? {
  connection.mark_idle()
  if not client.is_active() {
    connection.idle_timeout = options.idle_timeout
    return connection.read_line(protocol.max_line_size)
  }

  // So a client that has closed its sending side still gets all the stored notices.
  if client.has_kept_news() and not poll_for_line(edit connection) { return none }

  // A subscriber may only listen. TCP keepalive drops a dead one.
  connection.idle_timeout = forever
  connection.read_line_or(protocol.max_line_size, feed.news, () => client.has_news())
}

// Returns the reply.
fn run(command: Command, edit client: Client, edit connection: listener.Connection) -> Text {
  number = match command {
    :publish(scan) => {
      has_memory = room.has_spare_memory()
      shared_state.change(SharedFeed, (state, _) => state.publish(scan, has_memory))
    }
    :move_clock(time) => {
      has_memory = room.has_spare_memory()
      began = shared_state.change(SharedFeed, (state, _) => state.move_clock(time, has_memory))
      release_events()
      make_room(began)
      time
    }
    :subscribe(request) => client.subscribe(request)
    :keep(request) => client.keep(request)
    :list_kept => return "OK{Kept.names().map(name => " {name}").join("")}"
    :resume(name, acknowledged) => {
      client.resume(name, acknowledged)
      acknowledged
    }
    :acknowledge(name, acknowledged) => {
      client.acknowledge(name, acknowledged)
      acknowledged
    }
    :set_limit(name, limit) => client.set_limit(name, limit, edit connection)
    :unsubscribe(name) => client.unsubscribe(name)
    :sync => client.clock
  }

  "OK {number}"
}

// A large move of the clock takes seconds, so other connections get turns during it. It goes on
// even if this one is canceled, because the subscribers are waiting for it.
fn release_events() {
  loop {
    count = if room.has_spare_memory() { release_batch_size } else { small_batch_size }
    if shared_state.change(SharedFeed, (state, tx) => state.release(edit tx, count)) { return }
    _ = tasks.yield_now()
  }
}

// If memory is still short once the move has freed all that it can, a subscriber may have to give
// way.
fn make_room(began: Mark) {
  wanted = shared_state.read(SharedFeed, state => state.room_wanted(began))
  if room.has_spare_memory(wanted) { return }
  free_unneeded_events()

  // A connection leaves in its own time, so only a kept subscription can be followed by another.
  // Many of those may share their events, and then nothing comes free until the last has gone.
  while not room.has_spare_memory(wanted) {
    stored = Kept.stored_sizes()
    largest =
      shared_state.change(SharedFeed, (state, tx) => state.dismiss_largest(edit tx, began, stored))
    if largest is some(id) and stored.has(id) {
      Kept.end(id, :memory)
      keeper.wait_until_gone(id)
      free_unneeded_events()
    } else {
      return free_unneeded_events()
    }
  }
}

// Subscribers read on during a release, so this asks again after each. A change's removed rows are
// only freed by the next change, so that last call is needed before memory is measured, too.
fn free_unneeded_events() {
  while shared_state.change(SharedFeed, (state, _) => state.trim_log()) { release_events() }
}

fn describe_refusal(refusal: Refusal) -> Text {
  match refusal {
    :late(clock) => "late {clock}"
    :ahead(clock) => "ahead {clock}"
    :full => "full"
  }
}

// The listener calls this whenever a connection ends, unless handle_connection returned normally.
pub fn send_goodbye(socket: net.Conn, reason: listener.EndReason) {
  word = match reason {
    :full => "full"
    :idle => "idle"
    :draining => "shutdown"
    :too_long => "too-long"
    :stopped(_) | :closed | :aborted => return
  }

  _ = Net.write(socket, "BYE {word}\n")
}
