// What the tests in scenes/ share. Those run the real main on a simulated network and clock, so a
// wait takes no time and a race can be repeated.
import runtime
import server/scenarios { write_bytes }

// ## Talking to the server

pub fn with_server(scenario: fn()) {
  scenarios.run(main, settings: ["--listen", "127.0.0.1:8090"], scenario)
}

// Sends text on the named connection, which stays open, and returns what arrives within a second.
pub fn send(connection: Str, text: Str) -> Text {
  write_bytes(connection, text, 1s).bytes().utf8_lossy()
}

pub fn receive(connection: Str) -> Text { send(connection, "") }

// ## Subscriptions and events that several files use

// Asks for the parcels that aren't unloaded within two hours of being loaded.
pub fn lost_command(verb: Str = "SUBSCRIBE", limit: Int? = none) -> Text {
  limit_words = if limit is some(count) { "LIMIT {count} " } else { "" }
  "{verb} lost {limit_words}loaded THEN NO unloaded WITHIN 2h\n"
}

// Sends that while the clock is 0.
pub fn begin_lost(connection: Str, verb: Str = "SUBSCRIBE", limit: Int? = none) {
  expect send(connection, lost_command(verb, limit)) == "OK 0\n"
}

pub const p1_is_lost = "MATCH lost P1 2\nSEEN 1 10 P1 loaded\nMISSING unloaded 7210\n"

pub const loop_pattern = "arrived depot=$d THEN arrived depot=$d WITHIN 7d"

pub const load_two = "EVENT 1 P1 loaded\nEVENT 2 P2 loaded\nCLOCK 3\n"

// Returns lines that load this many parcels, and what a subscription to all loadings is then sent.
pub fn loadings(count: Int, time: Int = 10) -> (Text, Text) {
  var lines = "", news = ""
  for id in 1..=count {
    lines.add("EVENT {time} P{id} loaded\n")
    news.add("MATCH all P{id} 1\nSEEN {id} {time} P{id} loaded\n")
  }

  (lines, news)
}

// What a kept subscription to all loadings is sent for these of `loadings`.
pub fn numbered(first: Int, last: Int) -> Text {
  var news = ""
  for id in first..=last {
    news.add("NOTICE all {id}\nMATCH all P{id} 1\nSEEN {id} 10 P{id} loaded\n")
  }

  news
}

// The subscription has a partial match for each event of this kind, for two hours.
pub fn await_unloading(connection: Str, kind: Str, name: Str = "s") {
  expect send(connection, "SUBSCRIBE {name} {kind} THEN NO unloaded WITHIN 2h\n") == "OK 0\n"
}

// Publishes a large event of each kind, moves the clock to 1, and then makes memory short.
pub fn run_short_after(kinds: [Str]) {
  for at, kind in kinds {
    _ = send("feed", "EVENT 0 P{at} {kind} note={"x".repeat(900)}\n")
  }

  _ = send("feed", "CLOCK 1\n")
  runtime.simulate_memory_shortage(true)
}

// Leaves "team" with 40 notices of each of k and l read, and more of another than a socket holds.
pub fn stall_after_forty(verb: Str) {
  _ = send("team", "KEEP k loaded\nKEEP l loaded\n{verb} large sorted\n")
  _ = send("feed", "{loadings(40).0}CLOCK 11\n")
  expect receive("team").count("NOTICE") == 80
  lines = loadings(400, time: 11).0.replace("loaded", "sorted note={"x".repeat(900)}")
  _ = send("feed", "{lines}CLOCK 12\n")
}
