// No subscriber can keep the scanners refused while the clock goes on moving. Each case draws some
// subscribers who never read, their patterns, and how much of the feed they want.
import net
import random
import server/listener { Connection }
import ./broker { ask, events_per_move }

const move_count = 120
const max_refused_moves = 5  // for each subscriber that has to give way

// These fill the socket at once, after a while or never. From then on its events go unread.
fn random_pattern(edit rng: random.Rng) -> Text {
  match rng.below(4) {
    0 => "loaded"
    1 => "loaded THEN NO unloaded WITHIN {rng.below(60)}s"
    2 => "loaded THEN unloaded WITHIN {rng.below(move_count)}s"
    else => "loaded THEN loaded WITHIN 2h THEN NO unloaded WITHIN 2h"
  }
}

fn check_case(seed: Int, edit feed: Connection, edit modest: Connection) {
  var rng = random.new(seed), sockets = List<net.Conn>()
  hoarder_count = 1 + rng.below(3)
  for _ in 0..hoarder_count {
    var hoarder = broker.connect(edit sockets)
    for i in 0..=rng.below(2) {
      ask(edit hoarder, "SUBSCRIBE s{i} {random_pattern(edit rng)}", "OK 0")
    }
  }

  ask(edit modest, "SUBSCRIBE first loaded number=0 THEN NO unloaded WITHIN 2h", "OK 0")

  loadings_per_move = [250, 500, events_per_move][rng.below(3)]
  padding = "x".repeat(600 + rng.below(300))
  refused = broker.flood(edit feed, move_count * events_per_move, number => {
    // The loadings come last in a move, so they're the first to be refused.
    is_loading = number == 0 or number % events_per_move >= events_per_move - loadings_per_move
    "P{number / 2} {if is_loading { "loaded" } else { "weighed" }} number={number} note={padding}"
  })

  refused_moves = Set.of(refused.map(number => number / events_per_move)).size
  if refused_moves > max_refused_moves * hoarder_count {
    panic("with seed {seed}, events were refused in {refused_moves} moves")
  }

  ask(edit modest, "UNSUBSCRIBE first", "OK 1")
}

fn main() {
  for seed in 0..16 {
    broker.with_memory("32M", (edit feed, edit modest) => check_case(seed, edit feed, edit modest))
  }
}
