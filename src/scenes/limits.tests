// The limit on partial matches, and changing it.
import runtime
import tasks
import server/scenarios { close }
import ../main {
  begin_lost, load_two, loop_pattern, p1_is_lost, receive, run_short_after, send, with_server,
}

with scenarios

const p2_is_abandoned = "ABANDONED lost 1 2 2 P2 loaded\n"

// Loads a new parcel at each time from 1 to `count`, and moves the clock past each.
fn steady_loadings(count: Int) -> Text {
  List.filled_by(count, i => "EVENT {i + 1} P{i + 1} loaded\nCLOCK {i + 2}\n").join("")
}

// What `lost` is sent for those, if its limit is 1 until this time.
fn abandoned_before(end: Int, verb: Str) -> Text {
  var news = ""
  for time in 2..end {
    if verb == "KEEP" { news.add("NOTICE lost {time - 1}\n") }
    news.add("ABANDONED lost {time - 1} {time} {time} P{time} loaded\n")
  }

  news
}

fn time_in_reply(received: Str) -> Int? { (try received.cut_text("OK ").1).cut('\n').0.to_int() }

// ## Reaching a limit

test "a subscriber at its limit is told of each one that's abandoned, and others are unaffected" {
  with_server(() => {
    begin_lost("small", limit: 1)
    begin_lost("large")
    _ = send("feed", "EVENT 10 P1 loaded\nEVENT 20 P2 loaded\nEVENT 30 P3 loaded\nCLOCK 7211\n")
    expect receive("small")
      == "ABANDONED lost 1 2 20 P2 loaded\nABANDONED lost 2 3 30 P3 loaded\n{p1_is_lost}"
    expect send("large", "UNSUBSCRIBE lost\n") == "{p1_is_lost}OK 2\n"
  })
}

test "one parcel has at most 100 partial matches, and can use the room that its event frees" {
  with_server(() => {
    _ = send("team", "SUBSCRIBE loop arrived depot=$d THEN arrived depot=$d WITHIN 7d\n")
    _ = send("feed", List.filled_by(101, i => "EVENT 10 NOREAD arrived depot={i + 1}\n").join(""))
    _ = send("feed", "EVENT 11 P1 arrived depot=1\nEVENT 12 NOREAD arrived depot=1\nCLOCK 13\n")
    expect receive("team").lines() == [
      "ABANDONED loop 1 101 10 NOREAD arrived depot=101",
      "MATCH loop NOREAD 2",
      "SEEN 1 10 NOREAD arrived depot=1",
      "SEEN 103 12 NOREAD arrived depot=1",
    ]
    expect send("team", "UNSUBSCRIBE loop\n") == "OK 101\n"
  })
}

test "a delivered parcel takes up room until its deadline, unless the pattern rules it out" {
  with_server(() => {
    _ = send("a", "SUBSCRIBE loop LIMIT 1 {loop_pattern}\n")
    _ = send("b", "SUBSCRIBE loop LIMIT 1 {loop_pattern} UNLESS delivered\n")
    _ = send("feed", "EVENT 1 P1 arrived depot=oslo\nEVENT 2 P1 delivered\n")
    _ = send("feed", "EVENT 3 P2 arrived depot=oslo\nCLOCK 4\n")
    expect send("a", "UNSUBSCRIBE loop\n") == "ABANDONED loop 1 3 3 P2 arrived depot=oslo\nOK 1\n"
    expect send("b", "UNSUBSCRIBE loop\n") == "OK 1\n"
  })
}

test "a limit has to be in range" {
  with_server(() => {
    expect send("a", "SUBSCRIBE s LIMIT 100000 loaded\n") == "OK 0\n"
    for limit in ["0", "100001", "-1", "many"] {
      expect send("a", "SUBSCRIBE t LIMIT {limit} loaded\n")
        == "ERR syntax a limit is a number from 1 to 100000\n"
    }
  })
}

test "the total of abandoned partial matches goes on across connections" {
  with_server(() => {
    begin_lost("a", "KEEP", limit: 1)
    _ = send("feed", "EVENT 1 P1 loaded\nEVENT 2 P2 loaded\nCLOCK 3\n")
    expect receive("a") == "NOTICE lost 1\nABANDONED lost 1 2 2 P2 loaded\n"
    close("a")
    _ = send("feed", "EVENT 3 P3 loaded\nCLOCK 4\n")
    expect send("b", "RESUME lost 1\nUNSUBSCRIBE lost\n")
      == "OK 1\nNOTICE lost 2\nABANDONED lost 2 3 3 P3 loaded\nOK 1\n"
  })
}

// ## Changing a limit

test "a subscription has its partial matches and its total under a new limit" {
  with_server(() => {
    begin_lost("a", limit: 1)
    _ = send("feed", load_two)
    expect send("a", "LIMIT lost 2\n") == "{p2_is_abandoned}OK 3\n"
    _ = send("feed", "EVENT 3 P3 loaded\nEVENT 4 P4 loaded\nCLOCK 8000\n")
    expect send("a", "SYNC\n").lines() == [
      "ABANDONED lost 2 4 4 P4 loaded",
      "MATCH lost P1 2",
      "SEEN 1 1 P1 loaded",
      "MISSING unloaded 7201",
      "MATCH lost P3 2",
      "SEEN 3 3 P3 loaded",
      "MISSING unloaded 7203",
      "OK 8000",
    ]
  })
}

test "a new limit covers the events that are held, and no other connection's subscription" {
  with_server(() => {
    for team in ["a", "b"] { begin_lost(team, limit: 1) }

    _ = send("feed", "EVENT 1 P1 loaded\nEVENT 5 P2 loaded\nCLOCK 5\n")
    expect send("a", "LIMIT lost 100000\nLIMIT lost 100000\n") == "OK 5\nOK 5\n"
    _ = send("feed", "CLOCK 6\n")
    expect send("a", "UNSUBSCRIBE lost\n") == "OK 2\n"
    expect send("b", "UNSUBSCRIBE lost\n") == "ABANDONED lost 1 2 5 P2 loaded\nOK 1\n"
  })
}

test "a limit can be lowered, and a partial match that ends makes room under it" {
  with_server(() => {
    begin_lost("a")
    _ = send("feed", "EVENT 1 P1 loaded\nCLOCK 2\n")
    expect send("a", "LIMIT lost 2\n") == "OK 2\n"
    _ = send("feed", "EVENT 2 P2 loaded\nEVENT 3 P3 loaded\nEVENT 4 P1 unloaded\n")
    _ = send("feed", "EVENT 5 P4 loaded\nCLOCK 6\n")
    expect send("a", "UNSUBSCRIBE lost\n") == "ABANDONED lost 1 3 3 P3 loaded\nOK 2\n"
  })
}

test "a limit is refused while there are more partial matches than that" {
  with_server(() => {
    begin_lost("a", each("SUBSCRIBE", "KEEP"), limit: 5)
    _ = send("feed", load_two)
    expect send("a", "LIMIT lost 1\n") == "ERR too-low 2\n"
    _ = send("feed", "EVENT 3 P3 loaded\nEVENT 4 P1 unloaded\nCLOCK 4\n")
    expect send("a", "LIMIT lost 2\nLIMIT lost 3\n") == "ERR too-low 3\nOK 4\n"
    _ = send("feed", "CLOCK 5\n")
    expect send("a", "LIMIT lost 2\nUNSUBSCRIBE lost\n") == "OK 5\nOK 2\n"
  })
}

test "a refused LIMIT changes nothing, and gets the first reason that applies" {
  with_server(() => {
    begin_lost("a", limit: 1)
    for words in ["", " lost", " lost 2 3"] {
      expect send("a", "LIMIT{words}\n") == "ERR syntax LIMIT takes a name and a limit\n"
    }

    for words in ["lost 0", "lost 100001", "lost many", "other 0"] {
      expect send("a", "LIMIT {words}\n") == "ERR syntax a limit is a number from 1 to 100000\n"
    }

    expect send("a", "LIMIT Lost 2\n").starts_with("ERR syntax 'Lost' isn't a name")
    expect send("a", "LIMIT other 2\n") == "ERR unknown-name\n"
    _ = send("feed", load_two)
    expect receive("a") == p2_is_abandoned
  })
}

test "a higher limit leaves the most for one parcel as it was" {
  with_server(() => {
    begin_lost("a", limit: 50)
    expect send("a", "LIMIT lost 500\n") == "OK 0\n"
    _ = send("feed", List.filled_by(101, i => "EVENT {i + 1} P1 loaded\n").join("") + "CLOCK 102\n")
    expect send("a", "UNSUBSCRIBE lost\n") == "ABANDONED lost 1 101 101 P1 loaded\nOK 100\n"
  })
}

test "a kept subscription has its stored notices and its new limit wherever it's resumed" {
  with_server(() => {
    begin_lost("a", "KEEP", limit: 1)
    _ = send("feed", load_two)
    expect send("b", "LIMIT lost 9\n") == "ERR unknown-name\n"
    expect send("a", "LIMIT lost 2\n") == "NOTICE lost 1\n{p2_is_abandoned}OK 3\n"
    close("a")
    _ = send("feed", "EVENT 3 P3 loaded\nEVENT 4 P4 loaded\nCLOCK 5\n")
    expect send("b", "RESUME lost 0\nUNSUBSCRIBE lost\n").lines() == [
      "OK 0",
      "NOTICE lost 1",
      "ABANDONED lost 1 2 2 P2 loaded",
      "NOTICE lost 2",
      "ABANDONED lost 2 4 4 P4 loaded",
      "OK 2",
    ]
  })
}

test "a kept subscription that has ended takes any limit, and stays ended" {
  with_server(() => {
    begin_lost("a", "KEEP")
    run_short_after(["loaded", "loaded"])
    _ = send("feed", "CLOCK 2\n")
    runtime.simulate_memory_shortage(false)
    expect send("a", "LIMIT lost 1\n") == "NOTICE lost 1\nENDED lost memory\nOK 2\n"
    expect send("feed", "EVENT 2 P2 loaded\nCLOCK 9000\n") == "OK 3\nOK 9000\n"
    expect send("a", "LIMIT lost 9\nUNSUBSCRIBE lost\n") == "OK 9000\nOK 0\n"
  })
}

test "a limit that races with the clock applies from just the time in its reply" {
  set_time_limit(120s)
  verb = each("SUBSCRIBE", "KEEP")
  with_server(() => {
    begin_lost("0", verb, limit: 1)
    lines = ["LIMIT lost 100000\n", steady_loadings(12)]
    replies = simulate(only: [], () => tasks.map_index(2, i => send("{i}", lines[i])))
    received = replies[0] + send("0", "SYNC\n")
    time = time_in_reply(received) else panic("{received}")
    expect received == "{abandoned_before(time, verb)}OK {time}\nOK 13\n"
  })
}

test "a limit that races with a RESUME changes exactly if its reply says so" {
  set_time_limit(120s)
  with_server(() => {
    begin_lost("0", "KEEP", limit: 1)
    _ = send("1", "SYNC\n")
    lines = ["LIMIT lost 2\n", "RESUME lost 0\n"]
    replies = simulate(only: [], () => tasks.map_index(2, i => send("{i}", lines[i])))
    expect replies[1] == "OK 0\n"

    _ = send("feed", load_two)
    expect send("1", "UNSUBSCRIBE lost\n") == match replies[0][..] {
      "OK 0\nDETACHED lost\n" | "DETACHED lost\nOK 0\n" => "OK 2\n"
      "DETACHED lost\nERR unknown-name\n" => "NOTICE lost 1\n{p2_is_abandoned}OK 1\n"
      else => panic("{replies[0]}")
    }
  })
}
