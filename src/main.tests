// These tests run the real main on a simulated network and clock, so a wait takes no time and a
// race can be repeated.
import random
import runtime
import tasks
import server/scenarios { checkpoint, close, send_sigterm, wait, write_bytes }
import ./model

with scenarios

fn with_server(scenario: fn()) {
  scenarios.run(main, settings: ["--listen", "127.0.0.1:8090"], scenario)
}

// Sends text on the named connection, which stays open, and returns what arrives within a second.
fn send(connection: Str, text: Str) -> Text {
  write_bytes(connection, text, 1s).bytes().utf8_lossy()
}

fn receive(connection: Str) -> Text { send(connection, "") }

// Asks for the parcels that aren't unloaded within two hours of being loaded.
fn lost_command(verb: Str = "SUBSCRIBE", limit: Int? = none) -> Text {
  limit_words = if limit is some(count) { "LIMIT {count} " } else { "" }
  "{verb} lost {limit_words}loaded THEN NO unloaded WITHIN 2h\n"
}

// Sends that while the clock is 0.
fn begin_lost(connection: Str, verb: Str = "SUBSCRIBE", limit: Int? = none) {
  expect send(connection, lost_command(verb, limit)) == "OK 0\n"
}

test "each event gets an id, and a repeat gets the same one" {
  with_server(() => {
    expect send("a", "EVENT 5 P1 loaded a=1 b=2\nEVENT 5 P2 loaded\r\n") == "OK 1\nOK 2\n"
    expect send("b", "EVENT 5 P1 loaded b=2 a=1\nEVENT 5 P1 loaded a=1\n") == "OK 1\nOK 3\n"
  })
}

test "scanners that publish at once each get a different id" {
  with_server(() => {
    replies =
      simulate(only: [], () => tasks.map_index(3, i => send("{i}", "EVENT 5 P{i} loaded\n")))
    expect replies.sorted() == ["OK 1\n", "OK 2\n", "OK 3\n"]
  })
}

test "the clock never goes back, and an event from before it is late" {
  with_server(() => {
    expect send("a", "CLOCK 10\nCLOCK 10\nCLOCK 9\n") == "OK 10\nOK 10\nERR late 10\n"
    expect send("b", "EVENT 9 P1 loaded\nEVENT 10 P1 loaded\n") == "ERR late 10\nOK 1\n"
    expect send("a", "CLOCK\n") == "ERR syntax CLOCK takes one word\n"
  })
}

test "a malformed command is explained, and any other line closes the connection" {
  with_server(() => {
    expect send("a", "EVENT 5 P1\n") == "ERR syntax an event needs a time, a parcel and a kind\n"

    reply = write_bytes("a", "HELLO\nEVENT 5 P1 loaded\n", 1s)
    expect reply.bytes() == "BYE not-a-command\n" and reply.is_closed()
  })
}

test "a line that isn't a command undoes nothing before it, and nothing after it is carried out" {
  line = each(concat([""]), concat(["EVENT 1 P\t1 a"]), concat(["EVENT 1 P", [u8(0xFF)], " a"]))
  with_server(() => {
    reply = write_bytes("a", concat(["KEEP k a\n", line, "\nEVENT 1 P a\n"]), 1s)
    expect reply.bytes() == "OK 0\nBYE not-a-command\n" and reply.is_closed()
    expect send("b", "KEPT\nEVENT 1 Q a\n") == "OK k\nOK 1\n"
  })
}

test "a line that's too long closes the connection only after the replies before it" {
  first = each("SYNC", "SUBSCRIBE s a", "KEEP k a")
  with_server(() => {
    expect send("a", "{first}\nSYNC\n{"x".repeat(1025)}\nSYNC\n") == "OK 0\nOK 0\nBYE too-long\n"
  })
}

test "a line has up to 1,024 bytes" {
  with_server(() => {
    line = "EVENT 5 P1 loaded note=".pad_end(1024, 'x')
    expect send("a", "{line}\n") == "OK 1\n"
    expect send("a", "{line}x\n") == "BYE too-long\n"
  })
}

test "a silent scanner is disconnected after a minute" {
  with_server(() => {
    expect send("a", "EVENT 5 P1 loaded\n") == "OK 1\n"
    wait(61s)
    expect receive("a") == "BYE idle\n"
  })
}

test "a subscriber that stops partway through a line is disconnected after a minute" {
  with_server(() => {
    expect send("a", "SUBSCRIBE s a\n") == "OK 0\n" and send("b", "KEEP k a\n") == "OK 0\n"
    for team in ["a", "b"] { expect send(team, "SY") == "" }

    wait(50s)
    for team in ["a", "b"] { expect receive(team) == "" }

    wait(8s)
    for team in ["a", "b"] {
      reply = write_bytes(team, "", 1s)
      expect reply.bytes() == "BYE idle\n" and reply.is_closed()
    }

    expect send("c", "RESUME k 0\n") == "OK 0\n"
  })
}

test "a reply isn't held back for a line that has only partly arrived" {
  first = each("SYNC", "SUBSCRIBE s a", "KEEP k a")
  with_server(() => { expect send("a", "{first}\nSYNC\nSY") == "OK 0\nOK 0\n" })
}

test "a shutdown doesn't wait for an idle client" {
  with_server(() => {
    expect send("a", "EVENT 5 P1 loaded\n") == "OK 1\n"
    since = checkpoint()
    send_sigterm()
    expect since.exit_codes() == [0]
    expect checkpoint().at - since.at < 1000
  })
}

// ## Subscriptions

const subscribe_to_trips = "SUBSCRIBE trip loaded THEN unloaded WITHIN 1m\n"

test "a subscriber is sent a match with its events, once the clock has passed them" {
  with_server(() => {
    expect send("team", subscribe_to_trips) == "OK 0\n"
    _ = send("dock", "EVENT 30 P1 unloaded depot=bergen\n")
    _ = send("truck", "EVENT 10 P1 loaded\nEVENT 10 P2 loaded\nCLOCK 30\n")
    expect receive("team") == ""

    _ = send("truck", "CLOCK 31\n")
    expect receive("team")
      == "MATCH trip P1 2\nSEEN 2 10 P1 loaded\nSEEN 1 30 P1 unloaded depot=bergen\n"
    expect send("team", "SYNC\n") == "OK 31\n"
  })
}

test "a subscription sees the events from the clock in its reply on, until it's ended" {
  with_server(() => {
    _ = send("feed", "EVENT 1 P1 loaded\nEVENT 2 P2 loaded\nEVENT 3 P3 loaded\nCLOCK 2\n")
    expect send("team", "SUBSCRIBE all loaded\n{subscribe_to_trips}") == "OK 2\nOK 2\n"
    expect send("team", "CLOCK 3\nUNSUBSCRIBE all\n")
      == "OK 3\nMATCH all P2 1\nSEEN 2 2 P2 loaded\nOK 0\n"
    expect send("team", "CLOCK 4\nUNSUBSCRIBE trip\n") == "OK 4\nOK 2\n"

    _ = send("feed", "EVENT 4 P4 loaded\nEVENT 5 P5 loaded\nCLOCK 5\n")
    expect send("team", "SUBSCRIBE all loaded\nCLOCK 6\n")
      == "OK 5\nOK 6\nMATCH all P5 1\nSEEN 5 5 P5 loaded\n"
  })
}

test "a connection has up to 32 subscriptions, whose names are its own" {
  with_server(() => {
    expect send("a", List.filled_by(32, i => "SUBSCRIBE s{i} loaded\n").join(""))
      == "OK 0\n".repeat(32)
    expect send("a", "SUBSCRIBE s0 lost\nSUBSCRIBE more lost\n") == "ERR name-taken\nERR too-many\n"
    expect send("b", "UNSUBSCRIBE s0\nSUBSCRIBE s0 lost\n") == "ERR unknown-name\nOK 0\n"
  })
}

test "a subscriber may stay silent, or stop partway through a line, and still gets matches" {
  with_server(() => {
    _ = send("team", "SUBSCRIBE all loaded\n")
    wait(5m)
    expect send("team", "SY") == ""
    _ = send("feed", "EVENT 1 P1 loaded\nCLOCK 2\n")
    expect receive("team") == "MATCH all P1 1\nSEEN 1 1 P1 loaded\n"
    expect send("team", "NC\n") == "OK 2\n"

    send_sigterm()
    expect receive("team") == "BYE shutdown\n"
  })
}

test "a pattern that compares with == is refused" {
  line = each(
    "SUBSCRIBE lost loaded THEN NO unloaded depot==oslo WITHIN 2h",
    "KEEP k a t==$t THEN NO b t==$t WITHIN 2h",
    "SUBSCRIBE s a x!==1",
    "SUBSCRIBE s a x==",
  )
  with_server(() => {
    expect send("a", "{line}\n").starts_with("ERR syntax '")
    expect send("a", "KEPT\n") == "OK\n"
  })
}

test "a pattern's value may have = later on, and an event's anywhere" {
  with_server(() => {
    expect send("a", "SUBSCRIBE s a code=QQ== x=$x THEN b x=$x WITHIN 1h\n") == "OK 0\n"
    _ = send("feed", "EVENT 1 P a code=QQ== x==1\nEVENT 2 P b x==1\nCLOCK 3\n")
    expect receive("a") == "MATCH s P 2\nSEEN 1 1 P a code=QQ== x==1\nSEEN 2 2 P b x==1\n"
  })
}

const loop_pattern = "arrived depot=$d THEN arrived depot=$d WITHIN 7d"

test "a double scan looks like a return, unless a step comes between" {
  with_server(() => {
    _ = send("a", "SUBSCRIBE loop {loop_pattern}\n")
    _ = send(
      "b",
      "SUBSCRIBE loop arrived depot=$d THEN loaded WITHIN 1d THEN arrived depot=$d WITHIN 7d\n",
    )
    _ = send("feed", "EVENT 1 P1 arrived depot=oslo\nEVENT 3 P1 arrived depot=oslo\n")
    _ = send("feed", "EVENT 10 P2 arrived depot=oslo\nEVENT 20 P2 loaded\n")
    _ = send("feed", "EVENT 30 P2 arrived depot=oslo\nCLOCK 31\n")
    expect receive("a").lines() == [
      "MATCH loop P1 2",
      "SEEN 1 1 P1 arrived depot=oslo",
      "SEEN 2 3 P1 arrived depot=oslo",
      "MATCH loop P2 2",
      "SEEN 3 10 P2 arrived depot=oslo",
      "SEEN 5 30 P2 arrived depot=oslo",
    ]
    expect receive("b").lines() == [
      "MATCH loop P2 3",
      "SEEN 3 10 P2 arrived depot=oslo",
      "SEEN 4 20 P2 loaded",
      "SEEN 5 30 P2 arrived depot=oslo",
    ]
  })
}

test "a step never reconsiders" {
  with_server(() => {
    _ = send("a", "SUBSCRIBE s a THEN b WITHIN 10s THEN c WITHIN 10s\n")
    _ = send("feed", "EVENT 0 P a\nEVENT 1 P b\nEVENT 9 P b\nEVENT 15 P c\nCLOCK 16\n")
    expect send("a", "UNSUBSCRIBE s\n") == "OK 0\n"
  })
}

// ## Missing steps

const p1_is_lost = "MATCH lost P1 2\nSEEN 1 10 P1 loaded\nMISSING unloaded 7210\n"

test "a step goes missing by the feed's clock, and is reported once" {
  with_server(() => {
    begin_lost("team")
    _ = send("feed", "EVENT 10 P1 loaded\nEVENT 10 P2 loaded\nEVENT 10 P1 loaded\nCLOCK 7210\n")
    wait(4h)
    expect send("team", "SYNC\n") == "OK 7210\n"

    expect send("dock", "EVENT 7210 P2 unloaded\nCLOCK 7211\n") == "OK 3\nOK 7211\n"
    expect receive("team") == p1_is_lost
    expect send("team", "CLOCK 7211\nCLOCK 9999\nSYNC\n") == "OK 7211\nOK 9999\nOK 9999\n"
  })
}

test "when a scan races with the clock, its parcel is lost exactly if the scan was refused" {
  with_server(() => {
    for team in ["a", "b"] { begin_lost(team) }

    _ = send("feed", "EVENT 10 P1 loaded\n")
    lines = ["EVENT 7210 P1 unloaded\n", "CLOCK 7211\n", "CLOCK 7211\n", "EVENT 10 P1 loaded\n"]
    replies = simulate(only: [], () => tasks.map_index(4, i => send("scanner-{i}", lines[i])))

    expect replies[0] == "OK 2\n" or replies[0] == "ERR late 7211\n"
    news = if replies[0] == "OK 2\n" { "" } else { p1_is_lost }
    for team in ["a", "b"] { expect send(team, "SYNC\n") == "{news}OK 7211\n" }
  })
}

// ## Times that are far ahead

test "a time may be up to 30 days after the clock" {
  with_server(() => {
    expect send("a", "CLOCK 100\nEVENT 2592100 P1 loaded\n") == "OK 100\nOK 1\n"
    expect send("a", "EVENT 2592101 P2 loaded\nCLOCK 2592101\nSYNC\n")
      == "ERR ahead 100\nERR ahead 100\nOK 100\n"
    expect send("a", "CLOCK 2592100\nEVENT 2592101 P2 loaded\n") == "OK 2592100\nOK 2\n"
  })
}

test "no time is too far ahead while the clock is 0, and a repeat of it still gets its id" {
  with_server(() => {
    expect send("a", "EVENT 1831536000 P1 loaded\nCLOCK 1800000000\n") == "OK 1\nOK 1800000000\n"
    expect send("a", "EVENT 1831536000 P1 loaded\nEVENT 1831536000 P2 loaded\n")
      == "OK 1\nERR ahead 1800000000\n"
  })
}

test "a CLOCK with a digit too many loses no parcel" {
  with_server(() => {
    _ = send("a", "CLOCK 1800000000\n{lost_command()}")
    expect send("a", "EVENT 1800000000 P1 loaded\nCLOCK 18000000000\n")
      == "OK 1\nERR ahead 1800000000\n"
    expect send("a", "EVENT 1800000600 P1 unloaded\nCLOCK 1800008000\nSYNC\n")
      == "OK 2\nOK 1800008000\nOK 1800008000\n"
  })
}

// ## The limit on partial matches

test "a subscriber at its limit is told of each one that's abandoned, and others are unaffected" {
  with_server(() => {
    begin_lost("small", limit: 1)
    begin_lost("large")
    _ = send("feed", "EVENT 10 P1 loaded\nEVENT 20 P2 loaded\nEVENT 30 P3 loaded\nCLOCK 7211\n")
    expect receive("small")
      == "ABANDONED lost 1 2 20 P2 loaded\nABANDONED lost 2 3 30 P3 loaded\n{p1_is_lost}"
    expect send("large", "UNSUBSCRIBE lost\n") == "{p1_is_lost}OK 2\n"
  })
}

test "one parcel has at most 100 partial matches, and can use the room that its event frees" {
  with_server(() => {
    _ = send("team", "SUBSCRIBE loop arrived depot=$d THEN arrived depot=$d WITHIN 7d\n")
    _ = send("feed", List.filled_by(101, i => "EVENT 10 NOREAD arrived depot={i + 1}\n").join(""))
    _ = send("feed", "EVENT 11 P1 arrived depot=1\nEVENT 12 NOREAD arrived depot=1\nCLOCK 13\n")
    expect receive("team").lines() == [
      "ABANDONED loop 1 101 10 NOREAD arrived depot=101",
      "MATCH loop NOREAD 2",
      "SEEN 1 10 NOREAD arrived depot=1",
      "SEEN 103 12 NOREAD arrived depot=1",
    ]
    expect send("team", "UNSUBSCRIBE loop\n") == "OK 101\n"
  })
}

test "a delivered parcel takes up room until its deadline, unless the pattern rules it out" {
  with_server(() => {
    _ = send("a", "SUBSCRIBE loop LIMIT 1 {loop_pattern}\n")
    _ = send("b", "SUBSCRIBE loop LIMIT 1 {loop_pattern} UNLESS delivered\n")
    _ = send("feed", "EVENT 1 P1 arrived depot=oslo\nEVENT 2 P1 delivered\n")
    _ = send("feed", "EVENT 3 P2 arrived depot=oslo\nCLOCK 4\n")
    expect send("a", "UNSUBSCRIBE loop\n") == "ABANDONED loop 1 3 3 P2 arrived depot=oslo\nOK 1\n"
    expect send("b", "UNSUBSCRIBE loop\n") == "OK 1\n"
  })
}

test "a limit has to be in range" {
  with_server(() => {
    expect send("a", "SUBSCRIBE s LIMIT 100000 loaded\n") == "OK 0\n"
    for limit in ["0", "100001", "-1", "many"] {
      expect send("a", "SUBSCRIBE t LIMIT {limit} loaded\n")
        == "ERR syntax a limit is a number from 1 to 100000\n"
    }
  })
}

// ## Everything together

// Sends the lines, and expects what the model does.
fn check_exchange(connection: Str, exchange: (Text, Text)) {
  (lines, expected) = exchange
  expect model.grouped_by_subscription(send(connection, lines)) == expected
}

// Each connection publishes, moves the clock, and begins and ends subscriptions among held events.
test "the broker agrees with a plain model, on random patterns and feeds" {
  set_time_limit(120s)
  var rng = random.new(each(0..300))
  connections = ["a", "b", "c"]
  with_server(() => {
    var expected = model.Model.new()
    for _ in 0..12 {
      connection = connections[rng.below(connections.size)]
      var turn = List<(Text, Text)>()
      for _ in 0..20 { turn.push(expected.random_command(connection, edit rng)) }

      turn.push(expected.sync(connection))
      lines = turn.map(each => each.0).join("")
      check_exchange(connection, (lines, turn.map(each => each.1).join("")))
      if rng.below(10) == 0 {
        close(connection)
        expected.disconnect(connection)
      }
    }

    for connection in connections { check_exchange(connection, expected.leave(connection)) }
  })
}

test "the broker agrees with the model when a few parcels have a great many events" {
  set_time_limit(120s)
  var rng = random.new(each(0..40))
  with_server(() => {
    var expected = model.Model.new()
    (lines, replies) = expected.random_crowd("a", edit rng)
    (last_lines, last_replies) = expected.leave("a")
    check_exchange("a", (lines + last_lines, replies + last_replies))
  })
}

// There are more events than are released at once, so a subscription may begin partway through.
test "a subscription that races with two moves of the clock gets just the events from its reply on" {
  set_time_limit(120s)
  count = 300
  with_server(() => {
    _ = send("early", "SUBSCRIBE all a\n")
    _ = send(
      "feed",
      List.filled_by(count, i => "EVENT {i} P1 {if i % 50 == 0 { "a" } else { "b" }}\n").join(""),
    )
    lines = ["CLOCK 140\n", "CLOCK {count}\n", "SUBSCRIBE all a\n"]
    replies = simulate(only: [], () => tasks.map_index(3, i => send("racer-{i}", lines[i])))
    expect replies[0] == "OK 140\n" or replies[0] == "ERR late {count}\n"
    expect replies[1] == "OK {count}\n"

    received = replies[2] + send("racer-2", "SYNC\n")
    began_at = [0, 140, count].first_where(time => received.starts_with("OK {time}\n"))
      else panic("{received}")
    expect received == "OK {began_at}\n{every_fiftieth(began_at, count)}OK {count}\n"
    expect send("early", "SYNC\n") == "{every_fiftieth(0, count)}OK {count}\n"
  })
}

fn every_fiftieth(from: Int, to: Int) -> Text {
  var news = ""
  for time in from.round_up(50)..to by 50 {
    news.add("MATCH all P1 1\nSEEN {time + 1} {time} P1 a\n")
  }

  news
}

test "a subscriber who stops reading holds up nobody, and later gets every match" {
  with_server(() => {
    for team in ["stalled", "reading"] { begin_lost(team) }

    // There are more events than one batch holds, and more news than a socket does.
    var lines = "", news = ""
    for id in 1..=2500 {
      lines.add("EVENT 10 P{id} loaded\n")
      news.add("MATCH lost P{id} 2\nSEEN {id} 10 P{id} loaded\nMISSING unloaded 7210\n")
    }

    expect send("feed", "{lines}CLOCK 7211\n").ends_with("OK 2500\nOK 7211\n")
    expect receive("reading") == news
    expect send("feed", "EVENT 7220 Q loaded\nCLOCK 14421\n") == "OK 2501\nOK 14421\n"

    more = "MATCH lost Q 2\nSEEN 2501 7220 Q loaded\nMISSING unloaded 14420\n"
    expect receive("reading") == more
    expect receive("stalled") == news + more
  })
}

// Returns lines that load this many parcels, and what a subscription to all loadings is then sent.
fn loadings(count: Int, time: Int = 10) -> (Text, Text) {
  var lines = "", news = ""
  for id in 1..=count {
    lines.add("EVENT {time} P{id} loaded\n")
    news.add("MATCH all P{id} 1\nSEEN {id} {time} P{id} loaded\n")
  }

  (lines, news)
}

test "a silent subscriber is woken by a move that ends at the edge of a batch" {
  (lines, news) = loadings(each(127, 128, 129, 511, 512, 513))
  with_server(() => {
    _ = send("team", "SUBSCRIBE all loaded\n")
    _ = send("feed", "{lines}CLOCK 11\n")
    expect receive("team") == news
  })
}

test "a command that waits behind unread news is answered after the news that came meanwhile" {
  (lines, news) = loadings(2500)
  with_server(() => {
    _ = send("team", "SUBSCRIBE all loaded\n")
    _ = send("feed", "{lines}EVENT 11 Q loaded\nCLOCK 11\n")
    _ = send("feed", "CLOCK 12\n")
    expect send("team", "SYNC\n") == "{news}MATCH all Q 1\nSEEN 2501 11 Q loaded\nOK 12\n"
  })
}

test "every command's reply comes after the stored notices that are due" {
  (line, reply) = each(
    ("EVENT 11 Q left", "OK 2501"),
    ("CLOCK 12", "OK 12"),
    ("CLOCK 1", "ERR late 11"),
    ("SUBSCRIBE s left", "OK 11"),
    ("KEEP k left", "OK 11"),
    ("KEPT", "OK all"),
    ("RESUME k 0", "ERR unknown-name"),
    ("ACK all 2500", "OK 2500"),
    ("LIMIT k 5", "ERR unknown-name"),
    ("UNSUBSCRIBE k", "ERR unknown-name"),
    ("SYNC", "OK 11"),
  )
  with_server(() => {
    _ = send("team", "KEEP all loaded\n")
    _ = send("feed", "{loadings(2500).0}CLOCK 11\n")
    var received = write_bytes("team", "{line}\n", 0s).bytes().utf8_lossy()
    wait(1s)
    received.add(receive("team"))
    expect received == "{numbered(1, 2500)}{reply}\n"
  })
}

test "an ACK's reply comes after the news of the connection's own CLOCK" {
  with_server(() => {
    _ = send("team", "KEEP all loaded\n")
    _ = send("feed", loadings(2500).0)
    expect send("team", "CLOCK 11\nACK all 0\n") == "OK 11\n{numbered(1, 2500)}OK 0\n"
  })
}

test "a subscriber that reads none of its matches for a minute is reset" {
  (pause, is_reset) = each((55s, false), (65s, true))
  with_server(() => {
    _ = send("team", "SUBSCRIBE all loaded\n")
    _ = send("feed", "{loadings(2500).0}CLOCK 11\n")
    wait(pause)
    expect send("team", "SYNC\n").ends_with("OK 11\n") != is_reset
  })
}

// ## Giving way when memory is short

test "a subscriber who gives way for its unread events gets whole matches, and then the reason" {
  (lines, news) = loadings(2500)
  with_server(() => {
    for team in ["stalled", "reading"] { _ = send(team, "SUBSCRIBE all loaded\n") }

    _ = send("feed", "{lines}{lines.replace("loaded", "sorted")}CLOCK 11\n")
    expect receive("reading") == news

    runtime.simulate_memory_shortage(true)
    expect send("feed", "EVENT 11 Q loaded\nCLOCK 12\n") == "ERR full\nOK 12\n"
    expect send("reading", "SYNC\n") == "OK 12\n"

    matches = receive("stalled").strip_suffix("BYE memory\n") else panic("no goodbye")
    expect news.starts_with(matches) and matches.ends_with("loaded\n")
  })
}

// The subscription has a partial match for each event of this kind, for two hours.
fn await_unloading(connection: Str, kind: Str, name: Str = "s") {
  expect send(connection, "SUBSCRIBE {name} {kind} THEN NO unloaded WITHIN 2h\n") == "OK 0\n"
}

// Publishes a large event of each kind, moves the clock to 1, and then makes memory short.
fn run_short_after(kinds: [Str]) {
  for at, kind in kinds {
    _ = send("feed", "EVENT 0 P{at} {kind} note={"x".repeat(900)}\n")
  }

  _ = send("feed", "CLOCK 1\n")
  runtime.simulate_memory_shortage(true)
}

test "the connection that keeps the most gives way, and a shared event counts once" {
  with_server(() => {
    for name in ["r", "s", "t", "u"] { await_unloading("small", "weighed", name) }

    await_unloading("large", "loaded")
    run_short_after(["weighed", "loaded", "loaded"])
    expect send("feed", "CLOCK 0\nCLOCK 9999999\n") == "ERR late 1\nERR ahead 1\n"
    expect receive("large") == ""

    time = each(1, 2)
    expect send("feed", "CLOCK {time}\n") == "OK {time}\n"
    reply = write_bytes("large", "", 1s)
    expect reply.bytes() == "BYE memory\n" and reply.is_closed()
    expect send("small", "UNSUBSCRIBE s\n") == "OK 1\n"
  })
}

test "a subscription that has ended doesn't count, and a CLOCK can end its own connection" {
  with_server(() => {
    await_unloading("a", "damaged")
    await_unloading("a", "loaded", "t")
    await_unloading("b", "weighed")
    run_short_after(["weighed", "loaded", "loaded"])
    expect send("a", "UNSUBSCRIBE t\n") == "OK 2\n"
    expect send("b", "CLOCK 2\nSYNC\n") == "OK 2\nBYE memory\n"
    expect send("a", "CLOCK 3\nSYNC\n") == "OK 3\nOK 3\n"
  })
}

test "a subscriber who is stuck in a write is reset by the next CLOCK, before another is ended" {
  (lines, news) = loadings(2500, time: 0)
  with_server(() => {
    await_unloading("stalled", "loaded")
    await_unloading("small", "weighed")
    _ = send("stalled", "SUBSCRIBE all loaded\n")
    _ = send("feed", lines)
    run_short_after(["weighed"])
    for time in 2..=3 { _ = send("feed", "CLOCK {time}\n") }

    expect send("small", "SYNC\n") == "OK 3\n"

    // It has left without reading, so the other is now the largest.
    _ = send("feed", "CLOCK 4\n")
    expect receive("small") == "BYE memory\n"
    expect news.starts_with(receive("stalled"))
  })
}

test "a subscriber is told why it gave way, however many CLOCKs come at once" {
  with_server(() => {
    await_unloading("large", "loaded")
    await_unloading("empty", "damaged")
    run_short_after(["loaded"])
    replies = simulate(only: [], () => tasks.map_index(3, i => send("{i}", "CLOCK 2\nCLOCK 2\n")))
    expect replies.all(reply => reply == "OK 2\nOK 2\n")
    expect receive("large") == "BYE memory\n"
    expect send("empty", "SYNC\n") == "OK 2\n"
  })
}

// ## Kept subscriptions

test "a kept subscription's notices are numbered, and come before a later reply" {
  with_server(() => {
    _ = send("feed", "EVENT 1 P1 loaded\nEVENT 2 P2 loaded\nEVENT 3 P3 loaded\nCLOCK 2\n")
    expect send("a", "KEEP all loaded\n{lost_command("KEEP")}CLOCK 3\nSYNC\n")
      == "OK 2\nOK 2\nOK 3\nNOTICE all 1\nMATCH all P2 1\nSEEN 2 2 P2 loaded\nOK 3\n"

    wait(5m)
    _ = send("clock", "CLOCK 4\n")
    expect receive("a") == "NOTICE all 2\nMATCH all P3 1\nSEEN 3 3 P3 loaded\n"
    expect send("a", "UNSUBSCRIBE lost\nKEPT\n{lost_command("KEEP")}") == "OK 2\nOK all\nOK 4\n"

    since = checkpoint()
    send_sigterm()
    expect receive("a") == "BYE shutdown\n" and since.exit_codes() == [0]
  })
}

fn keep_many(connection: Str, count: Int) {
  lines = List.filled_by(count, i => "KEEP {connection}{i} loaded\n").join("")
  expect send(connection, lines) == "OK 0\n".repeat(count)
}

test "kept names are the server's, which has up to 100, and count toward a connection's 32" {
  with_server(() => {
    expect send("a", "KEEP b loaded\nKEEP a loaded\nSUBSCRIBE a loaded\n")
      == "OK 0\nOK 0\nERR name-taken\n"
    expect send("b", "KEPT\nKEEP a damaged\nSUBSCRIBE a damaged\nRESUME a 0\n")
      == "OK a b\nERR name-taken\nOK 0\nERR name-taken\n"
    expect send("b", "SUBSCRIBE c damaged\nKEEP c damaged\nUNSUBSCRIBE b\n")
      == "OK 0\nERR name-taken\nERR unknown-name\n"

    keep_many("a", 30)
    expect send("a", "KEEP z loaded\nSUBSCRIBE z loaded\n") == "ERR too-many\nERR too-many\n"
    for other in ["d", "e", "f", "g"] {
      keep_many(other, 17)
      close(other)
    }

    expect send("a", "KEEP d0 loaded\n") == "ERR name-taken\n"
    expect send("b", "KEEP c loaded\n") == "ERR name-taken\n"
    expect send("c", "KEEP z loaded\nRESUME b 0\n") == "ERR too-many\nOK 0\n"
  })
}

// ## Resuming

test "a kept subscription goes on matching while nobody is attached" {
  first = "NOTICE lost 1\nMATCH lost P1 2\nSEEN 1 10 P1 loaded\nMISSING unloaded 7210\n"
  second = "NOTICE lost 2\nMATCH lost P3 2\nSEEN 4 50 P3 loaded\nMISSING unloaded 7250\n"
  with_server(() => {
    begin_lost("a", "KEEP")
    _ = send("feed", "EVENT 10 P1 loaded\nEVENT 20 P2 loaded\nCLOCK 30\n")
    close("a")
    _ = send("feed", "EVENT 40 P2 unloaded\nEVENT 50 P3 loaded\nCLOCK 8000\n")
    expect send("b", "RESUME lost 0\nSYNC\n") == "OK 0\n{first}{second}OK 8000\n"

    close("b")
    expect send("c", "RESUME lost 3\nACK lost 1\n") == "ERR number 0\nERR unknown-name\n"
    expect send("c", "RESUME lost 1\n") == "OK 1\n{second}"
    expect send("c", "ACK lost 2\nACK lost 2\n") == "OK 2\nOK 2\n"
    expect send("c", "ACK lost 1\nRESUME lost 1\n") == "ERR number 2\nERR number 2\n"
    expect send("c", "UNSUBSCRIBE lost\nRESUME lost 2\nKEPT\n") == "OK 0\nERR unknown-name\nOK\n"
  })
}

test "the latest RESUME wins, and the old connection's other subscriptions carry on" {
  hurt = "NOTICE hurt 1\nMATCH hurt P1 1\nSEEN 1 1 P1 damaged\n"
  mine = "MATCH mine P1 1\nSEEN 1 1 P1 damaged\n"
  with_server(() => {
    _ = send("a", "KEEP hurt damaged\nSUBSCRIBE mine damaged\n")
    _ = send("feed", "EVENT 1 P1 damaged\nCLOCK 2\n")
    expect [hurt + mine, mine + hurt].has(receive("a"))
    expect send("a", "RESUME hurt 0\n") == "OK 0\n{hurt}"

    expect send("b", "RESUME hurt 1\n") == "OK 1\n"
    expect receive("a") == "DETACHED hurt\n"
    _ = send("feed", "EVENT 2 P2 damaged\nCLOCK 3\n")
    expect receive("b") == "NOTICE hurt 2\nMATCH hurt P2 1\nSEEN 2 2 P2 damaged\n"
    expect send("a", "UNSUBSCRIBE hurt\n")
      == "MATCH mine P2 1\nSEEN 2 2 P2 damaged\nERR unknown-name\n"
  })
}

test "the total of abandoned partial matches goes on across connections" {
  with_server(() => {
    begin_lost("a", "KEEP", limit: 1)
    _ = send("feed", "EVENT 1 P1 loaded\nEVENT 2 P2 loaded\nCLOCK 3\n")
    expect receive("a") == "NOTICE lost 1\nABANDONED lost 1 2 2 P2 loaded\n"
    close("a")
    _ = send("feed", "EVENT 3 P3 loaded\nCLOCK 4\n")
    expect send("b", "RESUME lost 1\nUNSUBSCRIBE lost\n")
      == "OK 1\nNOTICE lost 2\nABANDONED lost 2 3 3 P3 loaded\nOK 1\n"
  })
}

test "a refused RESUME detaches nobody, and gets the first reason that applies" {
  with_server(() => {
    _ = send("a", "KEEP s0 loaded\nKEEP other loaded\n")
    _ = send("b", List.filled_by(31, i => "SUBSCRIBE s{i} loaded\n").join("") + "KEEP own loaded\n")
    for (line, reply) in [
      ("RESUME nobody", "ERR syntax RESUME takes a name and a number"),
      ("ACK nobody -1", "ERR syntax a notice's number has only digits"),
      ("KEPT all", "ERR syntax KEPT takes no words"),
      ("RESUME s1 9", "ERR unknown-name"),
      ("ACK s0 9", "ERR unknown-name"),
      ("RESUME s0 9", "ERR name-taken"),
      ("RESUME other 9", "ERR too-many"),
      ("RESUME own 9", "ERR number 0"),
      ("ACK own {"9".repeat(30)}", "ERR number 0"),
      ("RESUME own 0", "OK 0"),
    ] {
      expect send("b", "{line}\n") == "{reply}\n"
    }

    expect send("c", "RESUME other 1\n") == "ERR number 0\n"
    expect receive("a") == ""
  })
}

test "a connection that's left with no subscription is closed for silence" {
  with_server(() => {
    begin_lost("a", "KEEP")
    _ = send("b", "RESUME lost 0\n")
    wait(61s)
    expect receive("a") == "DETACHED lost\nBYE idle\n" and receive("b") == ""
  })
}

// What a kept subscription to all loadings is sent for these of `loadings`.
fn numbered(first: Int, last: Int) -> Text {
  var news = ""
  for id in first..=last {
    news.add("NOTICE all {id}\nMATCH all P{id} 1\nSEEN {id} 10 P{id} loaded\n")
  }

  news
}

test "a stalled connection holds up no RESUME, and gets nothing of a new subscription by that name" {
  with_server(() => {
    _ = send("stalled", "KEEP all loaded\n")
    _ = send("feed", "{loadings(2500).0}CLOCK 11\n")
    expect send("b", "RESUME all 2500\n") == "ERR number 0\n"
    expect send("b", "RESUME all 0\nACK all 2500\n") == "OK 0\n{numbered(1, 2500)}OK 2500\n"
    expect send("b", "UNSUBSCRIBE all\nKEEP all damaged\nEVENT 11 Q damaged\nCLOCK 12\n")
      == "OK 0\nOK 11\nOK 2501\nOK 12\nNOTICE all 1\nMATCH all Q 1\nSEEN 2501 11 Q damaged\n"

    received = send("stalled", "ACK all 1\n")
    expect received == "{numbered(1, received.count("NOTICE"))}DETACHED all\nERR unknown-name\n"
  })
}

test "when several connections resume as the clock moves, one ends up with every notice" {
  with_server(() => {
    _ = send("first", "KEEP all loaded\n{loadings(3).0}")
    lines = ["RESUME all 0\n", "RESUME all 0\n", "RESUME all 0\n", "CLOCK 11\n"]
    replies = simulate(only: [], () => tasks.map_index(4, i => send("{i}", lines[i])))
    received = List.filled_by(3, i => replies[i] + send("{i}", "SYNC\n"))

    expect received.count(text => text == "OK 0\n{numbered(1, 3)}OK 11\n") == 1
    expect received.count(
      text => text == "OK 0\n{numbered(1, text.count("NOTICE"))}DETACHED all\nOK 11\n"
    ) == 2
  })
}

test "the broker agrees with the model when kept subscriptions move among connections that close" {
  set_time_limit(120s)
  var rng = random.new(each(0..150))
  connections = ["a", "b", "c"]
  with_server(() => {
    var expected = model.Model.new()
    for _ in 0..16 {
      connection = connections[rng.below(connections.size)]
      var lines = "", replies = "", received = ""
      for _ in 0..15 {
        (line, reply) = expected.random_kept_command(connection, edit rng)

        // Its reply depends on what other connections have been sent, so they're given time.
        if line.starts_with("RESUME") { received.add(send(connection, replace(edit lines, ""))) }
        lines.add(line)
        replies.add(reply)
      }

      (line, reply) = expected.sync(connection)
      received.add(send(connection, lines + line))
      expect model.grouped_by_subscription(received)
        == model.grouped_by_subscription(replies + reply)
      if rng.below(3) == 0 {
        close(connection)
        wait(1s)
        expected.disconnect(connection)
      }
    }

    for connection in connections {
      (lines, replies) = expected.leave(connection)
      check_exchange(connection, (lines, model.grouped_by_subscription(replies)))
    }
  })
}

// ## When a kept subscription has to end

test "a kept subscription and its connection give way separately, the largest first" {
  with_server(() => {
    _ = send("a", "KEEP hurt damaged\n{lost_command("KEEP")}KEEP empty sorted\n")
    await_unloading("a", "weighed")
    run_short_after(["damaged", "damaged", "damaged", "loaded", "loaded", "weighed"])
    expect receive("a").count("NOTICE hurt") == 3

    // Memory stays short here, whatever is freed.
    expect send("feed", "CLOCK 2\n") == "OK 2\n"
    expect receive("a")
      == "NOTICE hurt 4\nENDED hurt memory\nNOTICE lost 1\nENDED lost memory\nBYE memory\n"
    expect send("b", "CLOCK 9000\nRESUME empty 0\nKEPT\n") == "OK 9000\nOK 0\nOK empty hurt lost\n"
    expect send("b", "RESUME hurt 1\n") == "OK 1\nNOTICE hurt 4\nENDED hurt memory\n"
    expect send("b", "RESUME lost 1\nSYNC\nUNSUBSCRIBE lost\n") == "OK 1\nOK 9000\nOK 0\n"
  })
}

test "what's been acknowledged or unsubscribed doesn't count toward giving way" {
  with_server(() => {
    _ = send("a", "KEEP all loaded\n{lost_command("KEEP")}")
    await_unloading("b", "weighed")
    run_short_after(["loaded", "loaded", "weighed"])
    _ = receive("a")
    expect send("a", "ACK all 2\nUNSUBSCRIBE lost\nCLOCK 2\n") == "OK 2\nOK 2\nOK 2\n"
    expect receive("b") == "BYE memory\n"
  })
}

// Subscribers of both kinds keep the loadings at random depots, in partial matches or in notices.
test "someone gives way just if they all keep more than is held, with each event counted once" {
  set_time_limit(120s)
  var rng = random.new(each(0..15))
  (held_percent, gives_way) = each((65, true), (150, false))
  padding = "note={"x".repeat(900)}"
  with_server(() => {
    var depots = Set<Int>()
    (team_count, depot_count) = (2 + rng.below(7), 1 + rng.below(6))
    var overhead = 0
    for team in 0..team_count {
      (verb, ending, each_takes) = [
        ("SUBSCRIBE", " THEN NO unloaded WITHIN 2h", 300),
        ("KEEP", " THEN NO unloaded WITHIN 2h", 300),
        ("KEEP", "", 100),
      ][rng.below(3)]
      depot = rng.below(depot_count)
      depots.add(depot)
      overhead += 50 * each_takes
      expect send("{team}", "{verb} s{team} loaded depot={depot}{ending}\n") == "OK 0\n"
    }

    // These two have let go of theirs by the time that memory is short.
    _ = send("gone", "SUBSCRIBE all loaded THEN NO unloaded WITHIN 2h\n")
    _ = send("done", "KEEP all loaded THEN NO unloaded WITHIN 1s\n")
    lines = List.filled_by(300, i => "EVENT 0 P{i} loaded depot={i / 50} {padding}\n")
    _ = send("feed", "{lines.join("")}CLOCK 1\n")
    _ = send("feed", "CLOCK 2\n")
    close("gone")
    expect send("done", "ACK all 300\n").ends_with("OK 300\n")

    held_count = (50 * depots.size + overhead / 1200) * held_percent / 100
    _ = send("feed", List.filled_by(held_count, i => "EVENT 9 W{i} weighed {padding}\n").join(""))
    runtime.simulate_memory_shortage(true)
    expect send("feed", "CLOCK 3\n") == "OK 3\n"
    received = List.filled_by(team_count, team => receive("{team}"))
    expect received.any(text => text.ends_with(" memory\n")) == gives_way
  })
}

// ## Acknowledging during a backlog

test "ACKs don't wait behind stored notices, though any other command does" {
  with_server(() => {
    _ = send("team", "KEEP all loaded\n")
    _ = send("feed", "{loadings(2500).0}CLOCK 11\n")
    acks = List.filled_by(500, i => "ACK all {i + 1}\n").join("")
    var received = write_bytes("team", "{acks}SYNC\n", 0s).bytes().utf8_lossy()
    wait(1s)
    received.add(receive("team"))

    before = received.cut_text("OK").0.count("NOTICE")
    replies = acks.replace("ACK all", "OK")
    expect before < 2500
    expect received == "{numbered(1, before)}{replies}{numbered(before + 1, 2500)}OK 11\n"
  })
}

test "ACKs that are sent with other commands get the replies that they would in turn" {
  with_server(() => {
    _ = send("a", "KEEP all loaded\n")
    _ = send("feed", load_two)
    expect receive("a").count("NOTICE") == 2
    lines = "SYNC\nACK all 1\nRESUME all 1\nACK all 2\nACK all 1\nUNSUBSCRIBE all\nACK all 2\n"
    expect send("a", lines).lines() == [
      "OK 3",
      "OK 1",
      "OK 1",
      "NOTICE all 2",
      "MATCH all P2 1",
      "SEEN 2 2 P2 loaded",
      "OK 2",
      "ERR number 2",
      "OK 0",
      "ERR unknown-name",
    ]
  })
}

// Leaves "team" with 40 notices of each of k and l read, and more of another than a socket holds.
fn stall_after_forty(verb: Str) {
  _ = send("team", "KEEP k loaded\nKEEP l loaded\n{verb} large sorted\n")
  _ = send("feed", "{loadings(40).0}CLOCK 11\n")
  expect receive("team").count("NOTICE") == 80
  lines = loadings(400, time: 11).0.replace("loaded", "sorted note={"x".repeat(900)}")
  _ = send("feed", "{lines}CLOCK 12\n")
}

fn send_and_stall(connection: Str, text: Str) -> Text {
  received = write_bytes(connection, text, 0s).bytes().utf8_lossy()
  expect received.count("MATCH large") < 300  // The rest don't fit in the socket.
  wait(1s)
  received
}

// A RESUME that's refused changes nothing.
fn highest_acknowledged(name: Str) -> Int {
  reply = send("probe", "RESUME {name} 9999\n")
  reply.trim().trim_prefix("ERR number ").to_int() else panic("{reply}")
}

// The numbers mostly rise, and the last ones are of notices that don't exist.
fn random_commands(edit rng: random.Rng) -> List<Text> {
  var commands = List<Text>()
  for at in 0..80 {
    (name, number) = (["k", "l"][rng.below(2)], at / 2 + rng.below(4))
    commands.push(match rng.below(60) {
      0 => "UNSUBSCRIBE {name}\n"
      1..=2 => "RESUME {name} {number}\n"
      3..=4 => "ACK {name} 99\n"
      5..=7 => "KEEP {name} loaded\n"
      8..=10 => "LIMIT {name} 5\n"
      11..=20 => ["SYNC\n", "KEPT\n", "CLOCK 12\n", "EVENT 12 Q left\n", "ACK\n"][rng.below(5)]
      else => "ACK {name} {number}\n"
    })
  }

  commands
}

test "whatever awaits its reply, ACKs free their notices, and no reply is any different" {
  set_time_limit(120s)
  var rng = random.new(each(0..30))
  (commands, verb) = (random_commands(edit rng), ["KEEP", "SUBSCRIBE"][rng.below(2)])

  // First they're sent one at a time. `freed` stops where the ACKs of a name may begin to wait.
  var in_turn = "", freed = Map<Text, Int>()
  with_server(() => {
    stall_after_forty(verb)
    in_turn = receive("team")
    for command in commands {
      if command.words().list() is ["RESUME" | "UNSUBSCRIBE", name, ..] and not freed.has(name) {
        freed[name] = highest_acknowledged(name)
      }

      in_turn.add(send("team", command))
    }

    for name in ["k", "l"] {
      if not freed.has(name) { freed[name] = highest_acknowledged(name) }
    }
  })

  with_server(() => {
    stall_after_forty(verb)
    received = send_and_stall("team", "SYNC\n{commands.join("")}")
    for name, number in freed { expect highest_acknowledged(name) >= number }

    (backlog, replies) = (received + receive("team")).cut_text("OK 12\n")
    expect replies is some(rest) and backlog + rest == in_turn
  })
}

test "an ACK takes effect behind 128 other commands, and any more are answered too" {
  with_server(() => {
    stall_after_forty("KEEP")
    lines = "{"SYNC\n".repeat(128)}ACK k 5\n{"SYNC\n".repeat(500)}ACK k 6\n"
    received = send_and_stall("team", lines)
    expect highest_acknowledged("k") == 5
    replies = "{"OK 12\n".repeat(128)}OK 5\n{"OK 12\n".repeat(500)}OK 6\n"
    expect (received + receive("team")).ends_with("x\n{replies}")
  })
}

test "an ACK waits for a RESUME of its own name, but not for the commands after that" {
  with_server(() => {
    stall_after_forty("KEEP")
    _ = send_and_stall("team", "RESUME k 0\nACK k 5\n")
    expect highest_acknowledged("k") == 0
    _ = send_and_stall("b", "RESUME k 0\nRESUME large 0\nSYNC\nACK k 9\n")
    expect highest_acknowledged("k") == 9
  })
}

test "an ACK that has taken effect gets its OK, even if the subscription is then resumed elsewhere" {
  with_server(() => {
    stall_after_forty("KEEP")
    var received = send_and_stall("team", "SYNC\nACK k 5\n")
    expect send("b", "RESUME k 4\nRESUME k 40\n") == "ERR number 5\nOK 40\n"
    received.add(send("team", "ACK k 6\n"))
    expect received.contains("DETACHED k\n")
    expect received.ends_with("OK 12\nOK 5\nERR unknown-name\n")
  })
}

test "a line that closes the connection does so in its turn, and no ACK after it takes effect" {
  (size, reason) = each((1024, "not-a-command"), (1025, "too-long"))
  line = "x".repeat(size)
  with_server(() => {
    stall_after_forty("KEEP")
    received = send_and_stall("team", "SYNC\nACK k 5\n{line}\nACK k 6\n")
    expect (received + receive("team")).ends_with("x\nOK 12\nOK 5\nBYE {reason}\n")
    expect highest_acknowledged("k") == 5
  })
}

test "a connection that reads none of its stored notices for a minute is reset" {
  (pause, is_reset) = each((55s, false), (65s, true))
  with_server(() => {
    stall_after_forty("KEEP")
    wait(pause)
    expect send("team", "SYNC\n").ends_with("OK 12\n") != is_reset
  })
}

// ## Unsubscribing during a backlog

test "a waiting UNSUBSCRIBE sends no match that it counts, and costs nothing if it's overtaken" {
  is_overtaken = each(false, true)
  with_server(() => {
    begin_lost("team", "KEEP")
    stall_after_forty("KEEP")

    // The second write reads just enough for the first to have its turn.
    for line in ["UNSUBSCRIBE lost\n", "ACK k 7\n"] { _ = send_and_stall("team", line) }

    _ = send("feed", "EVENT 8000 Q loaded\nCLOCK 9000\n")
    if is_overtaken {
      received = send("c", "RESUME lost 0\nUNSUBSCRIBE lost\n")
      expect received.count("MATCH lost") == 40 and received.ends_with("\nOK 1\n")
      expect receive("team").ends_with("ERR unknown-name\nOK 7\n")
    } else {
      received = receive("team")
      expect received.count("MATCH lost") == 0 and received.ends_with("\nOK 40\nOK 7\n")
    }
  })
}

// ## Changing a limit

const load_two = "EVENT 1 P1 loaded\nEVENT 2 P2 loaded\nCLOCK 3\n"
const p2_is_abandoned = "ABANDONED lost 1 2 2 P2 loaded\n"

test "a subscription has its partial matches and its total under a new limit" {
  with_server(() => {
    begin_lost("a", limit: 1)
    _ = send("feed", load_two)
    expect send("a", "LIMIT lost 2\n") == "{p2_is_abandoned}OK 3\n"
    _ = send("feed", "EVENT 3 P3 loaded\nEVENT 4 P4 loaded\nCLOCK 8000\n")
    expect send("a", "SYNC\n").lines() == [
      "ABANDONED lost 2 4 4 P4 loaded",
      "MATCH lost P1 2",
      "SEEN 1 1 P1 loaded",
      "MISSING unloaded 7201",
      "MATCH lost P3 2",
      "SEEN 3 3 P3 loaded",
      "MISSING unloaded 7203",
      "OK 8000",
    ]
  })
}

test "a new limit covers the events that are held, and no other connection's subscription" {
  with_server(() => {
    for team in ["a", "b"] { begin_lost(team, limit: 1) }

    _ = send("feed", "EVENT 1 P1 loaded\nEVENT 5 P2 loaded\nCLOCK 5\n")
    expect send("a", "LIMIT lost 100000\nLIMIT lost 100000\n") == "OK 5\nOK 5\n"
    _ = send("feed", "CLOCK 6\n")
    expect send("a", "UNSUBSCRIBE lost\n") == "OK 2\n"
    expect send("b", "UNSUBSCRIBE lost\n") == "ABANDONED lost 1 2 5 P2 loaded\nOK 1\n"
  })
}

test "a limit can be lowered, and a partial match that ends makes room under it" {
  with_server(() => {
    begin_lost("a")
    _ = send("feed", "EVENT 1 P1 loaded\nCLOCK 2\n")
    expect send("a", "LIMIT lost 2\n") == "OK 2\n"
    _ = send("feed", "EVENT 2 P2 loaded\nEVENT 3 P3 loaded\nEVENT 4 P1 unloaded\n")
    _ = send("feed", "EVENT 5 P4 loaded\nCLOCK 6\n")
    expect send("a", "UNSUBSCRIBE lost\n") == "ABANDONED lost 1 3 3 P3 loaded\nOK 2\n"
  })
}

test "a limit is refused while there are more partial matches than that" {
  with_server(() => {
    begin_lost("a", each("SUBSCRIBE", "KEEP"), limit: 5)
    _ = send("feed", load_two)
    expect send("a", "LIMIT lost 1\n") == "ERR too-low 2\n"
    _ = send("feed", "EVENT 3 P3 loaded\nEVENT 4 P1 unloaded\nCLOCK 4\n")
    expect send("a", "LIMIT lost 2\nLIMIT lost 3\n") == "ERR too-low 3\nOK 4\n"
    _ = send("feed", "CLOCK 5\n")
    expect send("a", "LIMIT lost 2\nUNSUBSCRIBE lost\n") == "OK 5\nOK 2\n"
  })
}

test "a refused LIMIT changes nothing, and gets the first reason that applies" {
  with_server(() => {
    begin_lost("a", limit: 1)
    for words in ["", " lost", " lost 2 3"] {
      expect send("a", "LIMIT{words}\n") == "ERR syntax LIMIT takes a name and a limit\n"
    }

    for words in ["lost 0", "lost 100001", "lost many", "other 0"] {
      expect send("a", "LIMIT {words}\n") == "ERR syntax a limit is a number from 1 to 100000\n"
    }

    expect send("a", "LIMIT Lost 2\n").starts_with("ERR syntax 'Lost' isn't a name")
    expect send("a", "LIMIT other 2\n") == "ERR unknown-name\n"
    _ = send("feed", load_two)
    expect receive("a") == p2_is_abandoned
  })
}

test "a higher limit leaves the most for one parcel as it was" {
  with_server(() => {
    begin_lost("a", limit: 50)
    expect send("a", "LIMIT lost 500\n") == "OK 0\n"
    _ = send("feed", List.filled_by(101, i => "EVENT {i + 1} P1 loaded\n").join("") + "CLOCK 102\n")
    expect send("a", "UNSUBSCRIBE lost\n") == "ABANDONED lost 1 101 101 P1 loaded\nOK 100\n"
  })
}

test "a kept subscription has its stored notices and its new limit wherever it's resumed" {
  with_server(() => {
    begin_lost("a", "KEEP", limit: 1)
    _ = send("feed", load_two)
    expect send("b", "LIMIT lost 9\n") == "ERR unknown-name\n"
    expect send("a", "LIMIT lost 2\n") == "NOTICE lost 1\n{p2_is_abandoned}OK 3\n"
    close("a")
    _ = send("feed", "EVENT 3 P3 loaded\nEVENT 4 P4 loaded\nCLOCK 5\n")
    expect send("b", "RESUME lost 0\nUNSUBSCRIBE lost\n").lines() == [
      "OK 0",
      "NOTICE lost 1",
      "ABANDONED lost 1 2 2 P2 loaded",
      "NOTICE lost 2",
      "ABANDONED lost 2 4 4 P4 loaded",
      "OK 2",
    ]
  })
}

test "a kept subscription that has ended takes any limit, and stays ended" {
  with_server(() => {
    begin_lost("a", "KEEP")
    run_short_after(["loaded", "loaded"])
    _ = send("feed", "CLOCK 2\n")
    runtime.simulate_memory_shortage(false)
    expect send("a", "LIMIT lost 1\n") == "NOTICE lost 1\nENDED lost memory\nOK 2\n"
    expect send("feed", "EVENT 2 P2 loaded\nCLOCK 9000\n") == "OK 3\nOK 9000\n"
    expect send("a", "LIMIT lost 9\nUNSUBSCRIBE lost\n") == "OK 9000\nOK 0\n"
  })
}

// Loads a new parcel at each time from 1 to `count`, and moves the clock past each.
fn steady_loadings(count: Int) -> Text {
  List.filled_by(count, i => "EVENT {i + 1} P{i + 1} loaded\nCLOCK {i + 2}\n").join("")
}

// What `lost` is sent for those, if its limit is 1 until this time.
fn abandoned_before(end: Int, verb: Str) -> Text {
  var news = ""
  for time in 2..end {
    if verb == "KEEP" { news.add("NOTICE lost {time - 1}\n") }
    news.add("ABANDONED lost {time - 1} {time} {time} P{time} loaded\n")
  }

  news
}

fn time_in_reply(received: Str) -> Int? { (try received.cut_text("OK ").1).cut('\n').0.to_int() }

test "a limit that races with the clock applies from just the time in its reply" {
  set_time_limit(120s)
  verb = each("SUBSCRIBE", "KEEP")
  with_server(() => {
    begin_lost("0", verb, limit: 1)
    lines = ["LIMIT lost 100000\n", steady_loadings(12)]
    replies = simulate(only: [], () => tasks.map_index(2, i => send("{i}", lines[i])))
    received = replies[0] + send("0", "SYNC\n")
    time = time_in_reply(received) else panic("{received}")
    expect received == "{abandoned_before(time, verb)}OK {time}\nOK 13\n"
  })
}

test "a limit that races with a RESUME changes exactly if its reply says so" {
  set_time_limit(120s)
  with_server(() => {
    begin_lost("0", "KEEP", limit: 1)
    _ = send("1", "SYNC\n")
    lines = ["LIMIT lost 2\n", "RESUME lost 0\n"]
    replies = simulate(only: [], () => tasks.map_index(2, i => send("{i}", lines[i])))
    expect replies[1] == "OK 0\n"

    _ = send("feed", load_two)
    expect send("1", "UNSUBSCRIBE lost\n") == match replies[0][..] {
      "OK 0\nDETACHED lost\n" | "DETACHED lost\nOK 0\n" => "OK 2\n"
      "DETACHED lost\nERR unknown-name\n" => "NOTICE lost 1\n{p2_is_abandoned}OK 1\n"
      else => panic("{replies[0]}")
    }
  })
}
