// No kept subscription can keep the scanners refused while the clock goes on moving, even among as
// many like it as the server allows.
import server/listener { Connection }
import ./broker { ask, expect_line, padding }

const hoarder_count = 99

// The modest subscription has one partial match, which it must still have at the end.
fn with_hoarders<E>(memory: Setting, pattern: Str, check: fn(edit Connection) fails E) {
  broker.with_memory(memory, (edit feed, edit modest) => {
    broker.keep_and_leave(List.filled_by(hoarder_count, i => "s{i} {pattern}"))
    ask(edit modest, "KEEP first loaded number=0 THEN NO unloaded WITHIN 2h", "OK 0")
    check(edit feed)

    ask(edit feed, "CLOCK 7201", "OK 7201")
    expect_line(edit modest, "NOTICE first 1")
    expect_line(edit modest, "MATCH first P0 2")
  })
}

fn loading(number: Int) -> Text { "P{number} loaded number={number} {padding}" }

// The notices of this one move would take several times the memory that there is.
fn check_one_large_move(edit feed: Connection) {
  broker.publish(edit feed, 1, 25_000, id => "0 {loading(id - 1)}")
  ask(edit feed, "CLOCK 1", "OK 1")
  for i in 0..hoarder_count { broker.wait_for_matching("s{i}", 1) }

  for time in 2..=5 { ask(edit feed, "CLOCK {time}", "OK {time}") }

  ask(edit feed, "EVENT 5 Q weighed", "OK 25001")
}

// The scanner keeps the memory full while all the keepers are at work. It's refused, and not reset.
fn check_full_process(edit feed: Connection) {
  _ = broker.fill(edit feed, 1, id => "0 {loading(id - 1)}")
  ask(edit feed, "CLOCK 1", "OK 1")
  _ = broker.offer(edit feed, 0, 30_000, number => "1 Q{number} weighed {padding}")
}

// Making room takes far less than a move for each of them.
fn check_steady_feed(edit feed: Connection) {
  refused = broker.flood(edit feed, 100_000, loading)
  if refused.size >= 33_000 or refused.any(number => number >= 75_000) {
    panic("{refused.size} events were refused")
  }
}

fn main() {
  with_hoarders("16M", "loaded", check_full_process)
  with_hoarders("64M", "loaded", check_one_large_move)
  for ending in ["", " THEN NO unloaded WITHIN 2s", " THEN NO unloaded WITHIN 2h"] {
    with_hoarders("64M", "loaded{ending}", check_steady_feed)
  }
}
