// Acknowledging and unsubscribing while stored notices are waiting to be sent.
import random
import server/scenarios { wait, write_bytes }
import ../main {
  begin_lost, load_two, loadings, numbered, receive, send, stall_after_forty, with_server,
}

with scenarios

fn send_and_stall(connection: Str, text: Str) -> Text {
  received = write_bytes(connection, text, 0s).bytes().utf8_lossy()
  expect received.count("MATCH large") < 300  // The rest don't fit in the socket.
  wait(1s)
  received
}

// A RESUME that's refused changes nothing.
fn highest_acknowledged(name: Str) -> Int {
  reply = send("probe", "RESUME {name} 9999\n")
  reply.trim().trim_prefix("ERR number ").to_int() else panic("{reply}")
}

// The numbers mostly rise, and the last ones are of notices that don't exist.
fn random_commands(edit rng: random.Rng) -> List<Text> {
  var commands = List<Text>()
  for at in 0..80 {
    (name, number) = (["k", "l"][rng.below(2)], at / 2 + rng.below(4))
    commands.push(match rng.below(60) {
      0 => "UNSUBSCRIBE {name}\n"
      1..=2 => "RESUME {name} {number}\n"
      3..=4 => "ACK {name} 99\n"
      5..=7 => "KEEP {name} loaded\n"
      8..=10 => "LIMIT {name} 5\n"
      11..=20 => ["SYNC\n", "KEPT\n", "CLOCK 12\n", "EVENT 12 Q left\n", "ACK\n"][rng.below(5)]
      else => "ACK {name} {number}\n"
    })
  }

  commands
}

// ## Acknowledging

test "ACKs don't wait behind stored notices, though any other command does" {
  with_server(() => {
    _ = send("team", "KEEP all loaded\n")
    _ = send("feed", "{loadings(2500).0}CLOCK 11\n")
    acks = List.filled_by(500, i => "ACK all {i + 1}\n").join("")
    var received = write_bytes("team", "{acks}SYNC\n", 0s).bytes().utf8_lossy()
    wait(1s)
    received.add(receive("team"))

    before = received.cut_text("OK").0.count("NOTICE")
    replies = acks.replace("ACK all", "OK")
    expect before < 2500
    expect received == "{numbered(1, before)}{replies}{numbered(before + 1, 2500)}OK 11\n"
  })
}

test "ACKs that are sent with other commands get the replies that they would in turn" {
  with_server(() => {
    _ = send("a", "KEEP all loaded\n")
    _ = send("feed", load_two)
    expect receive("a").count("NOTICE") == 2
    lines = "SYNC\nACK all 1\nRESUME all 1\nACK all 2\nACK all 1\nUNSUBSCRIBE all\nACK all 2\n"
    expect send("a", lines).lines() == [
      "OK 3",
      "OK 1",
      "OK 1",
      "NOTICE all 2",
      "MATCH all P2 1",
      "SEEN 2 2 P2 loaded",
      "OK 2",
      "ERR number 2",
      "OK 0",
      "ERR unknown-name",
    ]
  })
}

test "whatever awaits its reply, ACKs free their notices, and no reply is any different" {
  set_time_limit(120s)
  var rng = random.new(each(0..30))
  (commands, verb) = (random_commands(edit rng), ["KEEP", "SUBSCRIBE"][rng.below(2)])

  // First they're sent one at a time. `freed` stops where the ACKs of a name may begin to wait.
  var in_turn = "", freed = Map<Text, Int>()
  with_server(() => {
    stall_after_forty(verb)
    in_turn = receive("team")
    for command in commands {
      if command.words().list() is ["RESUME" | "UNSUBSCRIBE", name, ..] and not freed.has(name) {
        freed[name] = highest_acknowledged(name)
      }

      in_turn.add(send("team", command))
    }

    for name in ["k", "l"] {
      if not freed.has(name) { freed[name] = highest_acknowledged(name) }
    }
  })

  with_server(() => {
    stall_after_forty(verb)
    received = send_and_stall("team", "SYNC\n{commands.join("")}")
    for name, number in freed { expect highest_acknowledged(name) >= number }

    (backlog, replies) = (received + receive("team")).cut_text("OK 12\n")
    expect replies is some(rest) and backlog + rest == in_turn
  })
}

test "an ACK takes effect behind 128 other commands, and any more are answered too" {
  with_server(() => {
    stall_after_forty("KEEP")
    lines = "{"SYNC\n".repeat(128)}ACK k 5\n{"SYNC\n".repeat(500)}ACK k 6\n"
    received = send_and_stall("team", lines)
    expect highest_acknowledged("k") == 5
    replies = "{"OK 12\n".repeat(128)}OK 5\n{"OK 12\n".repeat(500)}OK 6\n"
    expect (received + receive("team")).ends_with("x\n{replies}")
  })
}

test "an ACK waits for a RESUME of its own name, but not for the commands after that" {
  with_server(() => {
    stall_after_forty("KEEP")
    _ = send_and_stall("team", "RESUME k 0\nACK k 5\n")
    expect highest_acknowledged("k") == 0
    _ = send_and_stall("b", "RESUME k 0\nRESUME large 0\nSYNC\nACK k 9\n")
    expect highest_acknowledged("k") == 9
  })
}

test "an ACK that has taken effect gets its OK, even if the subscription is then resumed elsewhere" {
  with_server(() => {
    stall_after_forty("KEEP")
    var received = send_and_stall("team", "SYNC\nACK k 5\n")
    expect send("b", "RESUME k 4\nRESUME k 40\n") == "ERR number 5\nOK 40\n"
    received.add(send("team", "ACK k 6\n"))
    expect received.contains("DETACHED k\n")
    expect received.ends_with("OK 12\nOK 5\nERR unknown-name\n")
  })
}

test "a line that closes the connection does so in its turn, and no ACK after it takes effect" {
  (size, reason) = each((1024, "not-a-command"), (1025, "too-long"))
  line = "x".repeat(size)
  with_server(() => {
    stall_after_forty("KEEP")
    received = send_and_stall("team", "SYNC\nACK k 5\n{line}\nACK k 6\n")
    expect (received + receive("team")).ends_with("x\nOK 12\nOK 5\nBYE {reason}\n")
    expect highest_acknowledged("k") == 5
  })
}

// ## Unsubscribing

test "a waiting UNSUBSCRIBE sends no match that it counts, and costs nothing if it's overtaken" {
  is_overtaken = each(false, true)
  with_server(() => {
    begin_lost("team", "KEEP")
    stall_after_forty("KEEP")

    // The second write reads just enough for the first to have its turn.
    for line in ["UNSUBSCRIBE lost\n", "ACK k 7\n"] { _ = send_and_stall("team", line) }

    _ = send("feed", "EVENT 8000 Q loaded\nCLOCK 9000\n")
    if is_overtaken {
      received = send("c", "RESUME lost 0\nUNSUBSCRIBE lost\n")
      expect received.count("MATCH lost") == 40 and received.ends_with("\nOK 1\n")
      expect receive("team").ends_with("ERR unknown-name\nOK 7\n")
    } else {
      received = receive("team")
      expect received.count("MATCH lost") == 0 and received.ends_with("\nOK 40\nOK 7\n")
    }
  })
}
