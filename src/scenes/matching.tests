// Subscribing, and what a pattern matches.
import tasks
import server/scenarios { wait }
import ../main { begin_lost, loop_pattern, p1_is_lost, receive, send, with_server }

with scenarios

const subscribe_to_trips = "SUBSCRIBE trip loaded THEN unloaded WITHIN 1m\n"

fn every_fiftieth(from: Int, to: Int) -> Text {
  var news = ""
  for time in from.round_up(50)..to by 50 {
    news.add("MATCH all P1 1\nSEEN {time + 1} {time} P1 a\n")
  }

  news
}

// ## Subscriptions

test "a subscriber is sent a match with its events, once the clock has passed them" {
  with_server(() => {
    expect send("team", subscribe_to_trips) == "OK 0\n"
    _ = send("dock", "EVENT 30 P1 unloaded depot=bergen\n")
    _ = send("truck", "EVENT 10 P1 loaded\nEVENT 10 P2 loaded\nCLOCK 30\n")
    expect receive("team") == ""

    _ = send("truck", "CLOCK 31\n")
    expect receive("team")
      == "MATCH trip P1 2\nSEEN 2 10 P1 loaded\nSEEN 1 30 P1 unloaded depot=bergen\n"
    expect send("team", "SYNC\n") == "OK 31\n"
  })
}

test "a subscription sees the events from the clock in its reply on, until it's ended" {
  with_server(() => {
    _ = send("feed", "EVENT 1 P1 loaded\nEVENT 2 P2 loaded\nEVENT 3 P3 loaded\nCLOCK 2\n")
    expect send("team", "SUBSCRIBE all loaded\n{subscribe_to_trips}") == "OK 2\nOK 2\n"
    expect send("team", "CLOCK 3\nUNSUBSCRIBE all\n")
      == "OK 3\nMATCH all P2 1\nSEEN 2 2 P2 loaded\nOK 0\n"
    expect send("team", "CLOCK 4\nUNSUBSCRIBE trip\n") == "OK 4\nOK 2\n"

    _ = send("feed", "EVENT 4 P4 loaded\nEVENT 5 P5 loaded\nCLOCK 5\n")
    expect send("team", "SUBSCRIBE all loaded\nCLOCK 6\n")
      == "OK 5\nOK 6\nMATCH all P5 1\nSEEN 5 5 P5 loaded\n"
  })
}

test "a connection has up to 32 subscriptions, whose names are its own" {
  with_server(() => {
    expect send("a", List.filled_by(32, i => "SUBSCRIBE s{i} loaded\n").join(""))
      == "OK 0\n".repeat(32)
    expect send("a", "SUBSCRIBE s0 lost\nSUBSCRIBE more lost\n") == "ERR name-taken\nERR too-many\n"
    expect send("b", "UNSUBSCRIBE s0\nSUBSCRIBE s0 lost\n") == "ERR unknown-name\nOK 0\n"
  })
}

// There are more events than are released at once, so a subscription may begin partway through.
test "a subscription that races with two moves of the clock gets just the events from its reply on" {
  set_time_limit(120s)
  count = 300
  with_server(() => {
    _ = send("early", "SUBSCRIBE all a\n")
    _ = send(
      "feed",
      List.filled_by(count, i => "EVENT {i} P1 {if i % 50 == 0 { "a" } else { "b" }}\n").join(""),
    )
    lines = ["CLOCK 140\n", "CLOCK {count}\n", "SUBSCRIBE all a\n"]
    replies = simulate(only: [], () => tasks.map_index(3, i => send("racer-{i}", lines[i])))
    expect replies[0] == "OK 140\n" or replies[0] == "ERR late {count}\n"
    expect replies[1] == "OK {count}\n"

    received = replies[2] + send("racer-2", "SYNC\n")
    began_at = [0, 140, count].first_where(time => received.starts_with("OK {time}\n"))
      else panic("{received}")
    expect received == "OK {began_at}\n{every_fiftieth(began_at, count)}OK {count}\n"
    expect send("early", "SYNC\n") == "{every_fiftieth(0, count)}OK {count}\n"
  })
}

// ## Patterns

test "a pattern that compares with == is refused" {
  line = each(
    "SUBSCRIBE lost loaded THEN NO unloaded depot==oslo WITHIN 2h",
    "KEEP k a t==$t THEN NO b t==$t WITHIN 2h",
    "SUBSCRIBE s a x!==1",
    "SUBSCRIBE s a x==",
  )
  with_server(() => {
    expect send("a", "{line}\n").starts_with("ERR syntax '")
    expect send("a", "KEPT\n") == "OK\n"
  })
}

test "a pattern's value may have = later on, and an event's anywhere" {
  with_server(() => {
    expect send("a", "SUBSCRIBE s a code=QQ== x=$x THEN b x=$x WITHIN 1h\n") == "OK 0\n"
    _ = send("feed", "EVENT 1 P a code=QQ== x==1\nEVENT 2 P b x==1\nCLOCK 3\n")
    expect receive("a") == "MATCH s P 2\nSEEN 1 1 P a code=QQ== x==1\nSEEN 2 2 P b x==1\n"
  })
}

test "a double scan looks like a return, unless a step comes between" {
  with_server(() => {
    _ = send("a", "SUBSCRIBE loop {loop_pattern}\n")
    _ = send(
      "b",
      "SUBSCRIBE loop arrived depot=$d THEN loaded WITHIN 1d THEN arrived depot=$d WITHIN 7d\n",
    )
    _ = send("feed", "EVENT 1 P1 arrived depot=oslo\nEVENT 3 P1 arrived depot=oslo\n")
    _ = send("feed", "EVENT 10 P2 arrived depot=oslo\nEVENT 20 P2 loaded\n")
    _ = send("feed", "EVENT 30 P2 arrived depot=oslo\nCLOCK 31\n")
    expect receive("a").lines() == [
      "MATCH loop P1 2",
      "SEEN 1 1 P1 arrived depot=oslo",
      "SEEN 2 3 P1 arrived depot=oslo",
      "MATCH loop P2 2",
      "SEEN 3 10 P2 arrived depot=oslo",
      "SEEN 5 30 P2 arrived depot=oslo",
    ]
    expect receive("b").lines() == [
      "MATCH loop P2 3",
      "SEEN 3 10 P2 arrived depot=oslo",
      "SEEN 4 20 P2 loaded",
      "SEEN 5 30 P2 arrived depot=oslo",
    ]
  })
}

test "a step never reconsiders" {
  with_server(() => {
    _ = send("a", "SUBSCRIBE s a THEN b WITHIN 10s THEN c WITHIN 10s\n")
    _ = send("feed", "EVENT 0 P a\nEVENT 1 P b\nEVENT 9 P b\nEVENT 15 P c\nCLOCK 16\n")
    expect send("a", "UNSUBSCRIBE s\n") == "OK 0\n"
  })
}

// ## Missing steps

test "a step goes missing by the feed's clock, and is reported once" {
  with_server(() => {
    begin_lost("team")
    _ = send("feed", "EVENT 10 P1 loaded\nEVENT 10 P2 loaded\nEVENT 10 P1 loaded\nCLOCK 7210\n")
    wait(4h)
    expect send("team", "SYNC\n") == "OK 7210\n"

    expect send("dock", "EVENT 7210 P2 unloaded\nCLOCK 7211\n") == "OK 3\nOK 7211\n"
    expect receive("team") == p1_is_lost
    expect send("team", "CLOCK 7211\nCLOCK 9999\nSYNC\n") == "OK 7211\nOK 9999\nOK 9999\n"
  })
}

test "when a scan races with the clock, its parcel is lost exactly if the scan was refused" {
  with_server(() => {
    for team in ["a", "b"] { begin_lost(team) }

    _ = send("feed", "EVENT 10 P1 loaded\n")
    lines = ["EVENT 7210 P1 unloaded\n", "CLOCK 7211\n", "CLOCK 7211\n", "EVENT 10 P1 loaded\n"]
    replies = simulate(only: [], () => tasks.map_index(4, i => send("scanner-{i}", lines[i])))

    expect replies[0] == "OK 2\n" or replies[0] == "ERR late 7211\n"
    news = if replies[0] == "OK 2\n" { "" } else { p1_is_lost }
    for team in ["a", "b"] { expect send(team, "SYNC\n") == "{news}OK 7211\n" }
  })
}
