// Handles one connection: it reads each line, runs the command, and sends the reply.
import net
import shared_state
import server/config
import server/listener
import ./feed { Refusal, SharedFeed }
import ./protocol { Command }

pub const options: listener.Options = listener.Options {
  shutdown_timeout: 4s,
  files_per_connection: 0,
}

pub fn handle_connection(edit connection: listener.Connection) {
  loop {
    connection.mark_idle()
    line = connection.read_line(protocol.max_line_size)
    parsed = protocol.parse_command(line) catch error {
      connection.send("ERR syntax {error.reason}\n")
      continue
    }

    // This closes the connection, since the client may be speaking some other protocol.
    command = parsed else return connection.send("BYE not-a-command\n")
    reply = run(command) catch refusal { "ERR {describe(refusal)}" }
    connection.send("{reply}\n")
  }
}

// Returns the reply.
fn run(command: Command) -> Text {
  match command {
    :publish(scan) => {
      if not config.has_memory_for_growth() { fail Refusal.full }
      "OK {shared_state.change(SharedFeed, (state, _) => state.publish(scan))}"
    }
    :move_clock(time) => {
      shared_state.change(SharedFeed, (state, tx) => state.move_clock(edit tx, time))
      "OK {time}"
    }
  }
}

fn describe(refusal: Refusal) -> Text {
  match refusal {
    :late(clock) => "late {clock}"
    :full => "full"
  }
}

// The listener calls this whenever a connection ends, unless handle_connection returned normally.
pub fn send_goodbye(socket: net.Conn, reason: listener.EndReason) {
  word = match reason {
    :full => "full"
    :idle => "idle"
    :draining => "shutdown"
    :too_long => "too-long"
    :stopped(_) | :closed | :aborted => return
  }

  _ = Net.write(socket, "BYE {word}\n")
}
