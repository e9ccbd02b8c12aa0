// Who gives way when memory is short.
import random
import runtime
import tasks
import server/scenarios { close, write_bytes }
import ../main {
  await_unloading, loadings, lost_command, receive, run_short_after, send, with_server,
}

with scenarios

// ## Connections

test "a subscriber who gives way for its unread events gets whole matches, and then the reason" {
  (lines, news) = loadings(2500)
  with_server(() => {
    for team in ["stalled", "reading"] { _ = send(team, "SUBSCRIBE all loaded\n") }

    _ = send("feed", "{lines}{lines.replace("loaded", "sorted")}CLOCK 11\n")
    expect receive("reading") == news

    runtime.simulate_memory_shortage(true)
    expect send("feed", "EVENT 11 Q loaded\nCLOCK 12\n") == "ERR full\nOK 12\n"
    expect send("reading", "SYNC\n") == "OK 12\n"

    matches = receive("stalled").strip_suffix("BYE memory\n") else panic("no goodbye")
    expect news.starts_with(matches) and matches.ends_with("loaded\n")
  })
}

test "the connection that keeps the most gives way, and a shared event counts once" {
  with_server(() => {
    for name in ["r", "s", "t", "u"] { await_unloading("small", "weighed", name) }

    await_unloading("large", "loaded")
    run_short_after(["weighed", "loaded", "loaded"])
    expect send("feed", "CLOCK 0\nCLOCK 9999999\n") == "ERR late 1\nERR ahead 1\n"
    expect receive("large") == ""

    time = each(1, 2)
    expect send("feed", "CLOCK {time}\n") == "OK {time}\n"
    reply = write_bytes("large", "", 1s)
    expect reply.bytes() == "BYE memory\n" and reply.is_closed()
    expect send("small", "UNSUBSCRIBE s\n") == "OK 1\n"
  })
}

test "a subscription that has ended doesn't count, and a CLOCK can end its own connection" {
  with_server(() => {
    await_unloading("a", "damaged")
    await_unloading("a", "loaded", "t")
    await_unloading("b", "weighed")
    run_short_after(["weighed", "loaded", "loaded"])
    expect send("a", "UNSUBSCRIBE t\n") == "OK 2\n"
    expect send("b", "CLOCK 2\nSYNC\n") == "OK 2\nBYE memory\n"
    expect send("a", "CLOCK 3\nSYNC\n") == "OK 3\nOK 3\n"
  })
}

test "a subscriber who is stuck in a write is reset by the next CLOCK, before another is ended" {
  (lines, news) = loadings(2500, time: 0)
  with_server(() => {
    await_unloading("stalled", "loaded")
    await_unloading("small", "weighed")
    _ = send("stalled", "SUBSCRIBE all loaded\n")
    _ = send("feed", lines)
    run_short_after(["weighed"])
    for time in 2..=3 { _ = send("feed", "CLOCK {time}\n") }

    expect send("small", "SYNC\n") == "OK 3\n"

    // It has left without reading, so the other is now the largest.
    _ = send("feed", "CLOCK 4\n")
    expect receive("small") == "BYE memory\n"
    expect news.starts_with(receive("stalled"))
  })
}

test "a subscriber is told why it gave way, however many CLOCKs come at once" {
  with_server(() => {
    await_unloading("large", "loaded")
    await_unloading("empty", "damaged")
    run_short_after(["loaded"])
    replies = simulate(only: [], () => tasks.map_index(3, i => send("{i}", "CLOCK 2\nCLOCK 2\n")))
    expect replies.all(reply => reply == "OK 2\nOK 2\n")
    expect receive("large") == "BYE memory\n"
    expect send("empty", "SYNC\n") == "OK 2\n"
  })
}

// ## Kept subscriptions

test "a kept subscription and its connection give way separately, the largest first" {
  with_server(() => {
    _ = send("a", "KEEP hurt damaged\n{lost_command("KEEP")}KEEP empty sorted\n")
    await_unloading("a", "weighed")
    run_short_after(["damaged", "damaged", "damaged", "loaded", "loaded", "weighed"])
    expect receive("a").count("NOTICE hurt") == 3

    // Memory stays short here, whatever is freed.
    expect send("feed", "CLOCK 2\n") == "OK 2\n"
    expect receive("a")
      == "NOTICE hurt 4\nENDED hurt memory\nNOTICE lost 1\nENDED lost memory\nBYE memory\n"
    expect send("b", "CLOCK 9000\nRESUME empty 0\nKEPT\n") == "OK 9000\nOK 0\nOK empty hurt lost\n"
    expect send("b", "RESUME hurt 1\n") == "OK 1\nNOTICE hurt 4\nENDED hurt memory\n"
    expect send("b", "RESUME lost 1\nSYNC\nUNSUBSCRIBE lost\n") == "OK 1\nOK 9000\nOK 0\n"
  })
}

test "what's been acknowledged or unsubscribed doesn't count toward giving way" {
  with_server(() => {
    _ = send("a", "KEEP all loaded\n{lost_command("KEEP")}")
    await_unloading("b", "weighed")
    run_short_after(["loaded", "loaded", "weighed"])
    _ = receive("a")
    expect send("a", "ACK all 2\nUNSUBSCRIBE lost\nCLOCK 2\n") == "OK 2\nOK 2\nOK 2\n"
    expect receive("b") == "BYE memory\n"
  })
}

// Subscribers of both kinds keep the loadings at random depots, in partial matches or in notices.
test "someone gives way just if they all keep more than is held, with each event counted once" {
  set_time_limit(120s)
  var rng = random.new(each(0..15))
  (held_percent, gives_way) = each((65, true), (150, false))
  padding = "note={"x".repeat(900)}"
  with_server(() => {
    var depots = Set<Int>()
    (team_count, depot_count) = (2 + rng.below(7), 1 + rng.below(6))
    var overhead = 0
    for team in 0..team_count {
      (verb, ending, each_takes) = [
        ("SUBSCRIBE", " THEN NO unloaded WITHIN 2h", 300),
        ("KEEP", " THEN NO unloaded WITHIN 2h", 300),
        ("KEEP", "", 100),
      ][rng.below(3)]
      depot = rng.below(depot_count)
      depots.add(depot)
      overhead += 50 * each_takes
      expect send("{team}", "{verb} s{team} loaded depot={depot}{ending}\n") == "OK 0\n"
    }

    // These two have let go of theirs by the time that memory is short.
    _ = send("gone", "SUBSCRIBE all loaded THEN NO unloaded WITHIN 2h\n")
    _ = send("done", "KEEP all loaded THEN NO unloaded WITHIN 1s\n")
    lines = List.filled_by(300, i => "EVENT 0 P{i} loaded depot={i / 50} {padding}\n")
    _ = send("feed", "{lines.join("")}CLOCK 1\n")
    _ = send("feed", "CLOCK 2\n")
    close("gone")
    expect send("done", "ACK all 300\n").ends_with("OK 300\n")

    held_count = (50 * depots.size + overhead / 1200) * held_percent / 100
    _ = send("feed", List.filled_by(held_count, i => "EVENT 9 W{i} weighed {padding}\n").join(""))
    runtime.simulate_memory_shortage(true)
    expect send("feed", "CLOCK 3\n") == "OK 3\n"
    received = List.filled_by(team_count, team => receive("{team}"))
    expect received.any(text => text.ends_with(" memory\n")) == gives_way
  })
}
