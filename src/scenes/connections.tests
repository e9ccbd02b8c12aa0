// Lines, silence and the ways in which a connection ends.
import server/scenarios { checkpoint, send_sigterm, wait, write_bytes }
import ../main { begin_lost, loadings, receive, send, stall_after_forty, with_server }

with scenarios

// ## Lines

test "a malformed command is explained, and any other line closes the connection" {
  with_server(() => {
    expect send("a", "EVENT 5 P1\n") == "ERR syntax an event needs a time, a parcel and a kind\n"

    reply = write_bytes("a", "HELLO\nEVENT 5 P1 loaded\n", 1s)
    expect reply.bytes() == "BYE not-a-command\n" and reply.is_closed()
  })
}

test "a line that isn't a command undoes nothing before it, and nothing after it is carried out" {
  line = each(concat([""]), concat(["EVENT 1 P\t1 a"]), concat(["EVENT 1 P", [u8(0xFF)], " a"]))
  with_server(() => {
    reply = write_bytes("a", concat(["KEEP k a\n", line, "\nEVENT 1 P a\n"]), 1s)
    expect reply.bytes() == "OK 0\nBYE not-a-command\n" and reply.is_closed()
    expect send("b", "KEPT\nEVENT 1 Q a\n") == "OK k\nOK 1\n"
  })
}

test "a line that's too long closes the connection only after the replies before it" {
  first = each("SYNC", "SUBSCRIBE s a", "KEEP k a")
  with_server(() => {
    expect send("a", "{first}\nSYNC\n{"x".repeat(1025)}\nSYNC\n") == "OK 0\nOK 0\nBYE too-long\n"
  })
}

test "a line has up to 1,024 bytes" {
  with_server(() => {
    line = "EVENT 5 P1 loaded note=".pad_end(1024, 'x')
    expect send("a", "{line}\n") == "OK 1\n"
    expect send("a", "{line}x\n") == "BYE too-long\n"
  })
}

test "a reply isn't held back for a line that has only partly arrived" {
  first = each("SYNC", "SUBSCRIBE s a", "KEEP k a")
  with_server(() => { expect send("a", "{first}\nSYNC\nSY") == "OK 0\nOK 0\n" })
}

// ## Silence and shutdown

test "a silent scanner is disconnected after a minute" {
  with_server(() => {
    expect send("a", "EVENT 5 P1 loaded\n") == "OK 1\n"
    wait(61s)
    expect receive("a") == "BYE idle\n"
  })
}

test "a subscriber that stops partway through a line is disconnected after a minute" {
  with_server(() => {
    expect send("a", "SUBSCRIBE s a\n") == "OK 0\n" and send("b", "KEEP k a\n") == "OK 0\n"
    for team in ["a", "b"] { expect send(team, "SY") == "" }

    wait(50s)
    for team in ["a", "b"] { expect receive(team) == "" }

    wait(8s)
    for team in ["a", "b"] {
      reply = write_bytes(team, "", 1s)
      expect reply.bytes() == "BYE idle\n" and reply.is_closed()
    }

    expect send("c", "RESUME k 0\n") == "OK 0\n"
  })
}

test "a subscriber may stay silent, or stop partway through a line, and still gets matches" {
  with_server(() => {
    _ = send("team", "SUBSCRIBE all loaded\n")
    wait(5m)
    expect send("team", "SY") == ""
    _ = send("feed", "EVENT 1 P1 loaded\nCLOCK 2\n")
    expect receive("team") == "MATCH all P1 1\nSEEN 1 1 P1 loaded\n"
    expect send("team", "NC\n") == "OK 2\n"

    send_sigterm()
    expect receive("team") == "BYE shutdown\n"
  })
}

test "a connection that's left with no subscription is closed for silence" {
  with_server(() => {
    begin_lost("a", "KEEP")
    _ = send("b", "RESUME lost 0\n")
    wait(61s)
    expect receive("a") == "DETACHED lost\nBYE idle\n" and receive("b") == ""
  })
}

test "a subscriber that reads none of its matches for a minute is reset" {
  (pause, is_reset) = each((55s, false), (62s, false), (65s, true))
  with_server(() => {
    _ = send("team", "SUBSCRIBE all loaded\n")
    _ = send("feed", "{loadings(2500).0}CLOCK 11\n")
    wait(pause)
    expect send("team", "SYNC\n").ends_with("OK 11\n") != is_reset
  })
}

test "a connection that reads none of its stored notices for a minute is reset" {
  (pause, is_reset) = each((55s, false), (62s, false), (65s, true))
  with_server(() => {
    stall_after_forty("KEEP")
    wait(pause)
    expect send("team", "SYNC\n").ends_with("OK 12\n") != is_reset
  })
}

test "short pauses don't add up, however long a subscriber has had nothing to read" {
  (verb, gap) = (each("SUBSCRIBE", "KEEP"), each(0s, 5m))
  with_server(() => {
    _ = send("team", "{verb} all loaded\n")
    for time in 1..=3 {
      _ = send("feed{time}", "{loadings(2500, time).0}CLOCK {time + 1}\n")
      wait(55s)
      reply = send("team", "SYNC\n")
      expect reply.count("MATCH") == 2500 and reply.ends_with("OK {time + 1}\n")
      wait(gap)
    }
  })
}

test "a shutdown doesn't wait for an idle client" {
  with_server(() => {
    expect send("a", "EVENT 5 P1 loaded\n") == "OK 1\n"
    since = checkpoint()
    send_sigterm()
    expect since.exit_codes() == [0]
    expect checkpoint().at - since.at < 1000
  })
}
