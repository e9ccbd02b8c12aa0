// Handles one connection: it reads each line, runs the command, and sends the reply.
import net
import shared_state
import tasks
import server/listener
import ./client { Client }
import ./events { Scan }
import ./feed { Cutoff, Refusal, SharedFeed }
import ./link { Farewell }
import ./matcher { LimitTooLow }
import ./outbox { BadNumber }
import ./protocol { Command }
import ./registry { Kept }
import ./room
import ./subscriber { SubscriptionError }
import ./syntax { Seconds }

const release_batch_size = 128

// Once the process is short of memory, a batch and the connection's buffers have to fit in 64 KB.
const small_batch_size = 32

pub const options: listener.Options = listener.Options {
  shutdown_timeout: 4s,
  idle_timeout: link.idle_timeout,
  read_timeout: 60s,
  write_timeout: link.write_timeout,
  files_per_connection: 0,
  limits: tasks.Limits { cpu: :per_slice(10s), memory: 2 << 30 },  // for its partial matches
}

pub fn handle_connection(edit connection: listener.Connection) {
  interrupt = tasks.Notify.new().core_local()
  var client = Client(edit connection, interrupt)
  farewell = tasks.cancel_on_wake(interrupt, () => converse(edit client)) catch error {
    match error {
      Cutoff(reason) => Farewell.goodbye(reason.name)
      listener.EndReason(reason) => Farewell.ended(reason)
    }
  }

  client.close(farewell, edit connection)
}

fn converse(edit client: Client) -> Farewell {
  loop {
    client.send_news()
    client.wait_for_input()
    answer_prompt_acks(edit client)
    match client.first_input() else continue {
      :command(command) => answer(command, edit client)
      :malformed(reason) => client.reply("ERR syntax {reason}")

      // This closes the connection, since the client may be speaking some other protocol.
      :not_a_command => return :goodbye("not-a-command")

      // A client that has closed its sending side still gets all the stored notices.
      :ended(:closed) if client.has_kept_news() => {}
      :ended(reason) => return :ended(reason)
    }
  }
}

// All the ACKs that have arrived are answered before more notices are sent.
fn answer_prompt_acks(edit client: Client) {
  loop {
    reply = {
      number = client.acknowledge_promptly() else return
      "OK {number}"
    } catch error {
      match error {
        BadNumber(bad) => bad_number_text(bad)
        SubscriptionError(_) => panic("it was found to be attached")
      }
    }

    client.reply(reply)
    client.check_for_input()
  }
}

fn answer(command: Command, edit client: Client) {
  run(command, edit client) catch error {
    client.reply(match error {
      Refusal(refusal) => refusal_text(refusal)
      SubscriptionError(reason) => "ERR {reason.name.replace("_", "-")}"
      BadNumber(bad) => bad_number_text(bad)
      LimitTooLow(low) => "ERR too-low {low.partial_count}"
      Cutoff(reason) => fail reason
      listener.EndReason(reason) => fail reason
    })
  }
}

// Carries out the command and replies, or else fails with the reason to refuse it.
fn run(command: Command, edit client: Client) {
  number = match command {
    :publish(scan) => publish(scan, edit client)
    :move_clock(time) => return answer_clock(time, edit client)
    :subscribe(request) => client.subscribe(request)
    :keep(request) => client.keep(request)
    :list_kept => return answer_kept(edit client)
    :resume(name, acknowledged) => {
      client.resume(name, acknowledged)
      acknowledged
    }
    :acknowledge(name, acknowledged) => {
      client.acknowledge(name, acknowledged)
      acknowledged
    }
    :set_limit(name, limit) => client.set_limit(name, limit)
    :unsubscribe(name) => client.unsubscribe(name)
    :sync => client.sync()
  }

  client.reply("OK {number}")
}

// Returns the event's id.
fn publish(scan: Frozen<Scan>, edit client: Client) -> Int {
  client.catch_up()
  has_memory = room.has_spare_memory()
  shared_state.change(SharedFeed, (state, _) => state.publish(scan, has_memory))
}

fn answer_kept(edit client: Client) {
  client.catch_up()
  client.reply("OK{Kept.names().map(name => " {name}").join("")}")
}

// The news that the move makes comes before any later reply, even an ACK's.
fn answer_clock(time: Seconds, edit client: Client) {
  client.catch_up()
  reply = move_clock(time, edit client) catch Refusal(refusal) { refusal_text(refusal) }
  client.reply(reply)
  client.catch_up()
}

// Returns the reply.
fn move_clock(time: Seconds, edit client: Client) -> Text {
  has_memory = room.has_spare_memory()
  began = shared_state.change(SharedFeed, (state, _) => state.move_clock(time, has_memory))
  release_events(edit client)
  room.give_way_after_move(began, () => release_events(edit client))
  "OK {time}"
}

// A large move of the clock takes seconds, so other connections get turns during it. It goes on
// even if this one is canceled, because the subscribers are waiting for it.
fn release_events(edit client: Client) {
  loop {
    client.read_ahead()
    count = if room.has_spare_memory() { release_batch_size } else { small_batch_size }
    if shared_state.change(SharedFeed, (state, tx) => state.release(edit tx, count)) { return }
    _ = tasks.yield_now()
  }
}

fn bad_number_text(bad: BadNumber) -> Text { "ERR number {bad.acknowledged}" }

fn refusal_text(refusal: Refusal) -> Text {
  match refusal {
    :late(clock) => "ERR late {clock}"
    :ahead(clock) => "ERR ahead {clock}"
    :full => "ERR full"
  }
}

// The listener calls this whenever a connection ends, unless handle_connection returned normally.
pub fn send_goodbye(socket: net.Conn, reason: listener.EndReason) {
  word = match reason {
    :full => "full"
    :idle => "idle"
    :draining => "shutdown"
    :too_long => "too-long"
    :stopped(_) | :closed | :aborted => return
  }

  _ = Net.write(socket, "BYE {word}\n")
}
