// When memory is short, and who gives way. There are two occasions for that:
// - A CLOCK has freed what it can, and memory is still short. Then whoever keeps the most gives
//   way, unless the scanners filled the memory.
// - The stored notices have gone on growing while memory was short. Then the largest kept
//   subscription gives way, whoever filled the memory.
import runtime
import shared_state
import tasks
import server/config
import server/listener { EndReason }
import ./census
import ./feed { Mark, ReaderId, SharedFeed }
import ./keeper
import ./registry { Kept }

// ## When memory is short

// The runtime's sample of the memory in use is up to 10 ms old.
const max_sample_error = 16 << 20

// The runtime takes about this much for a busy keeper, and holds it for a while after that ends.
const keeper_overhead = 32 << 10

// The first test counts only events and the feed, and partial matches are in their connections' own
// memory.
pub fn has_spare_memory(bytes: Size = 0) -> Bool {
  config.has_memory_for_growth(bytes + Kept.count() * keeper_overhead) and fits_in_process(bytes)
}

// At about 90% of its limit, the runtime resets any connection that changes the feed. This stays a
// tenth of the limit below that.
fn fits_in_process(bytes: Size) -> Bool {
  limit = runtime.read(:memory_limit) else return true

  // The exact test would slow every EVENT by a tenth, so it's skipped while there's plenty of room.
  if runtime.read(:memory) is some(sample) and sample + max_sample_error + bytes < limit / 2 {
    return true
  }

  runtime.reserve(bytes + limit / 10, is_lasting: false) is not none
}

// How many ACKs that free nothing a connection may have waiting. They take about a thousandth of
// the memory.
pub fn max_needless_acks() -> Int { (runtime.read(:memory_limit) else Int.max_value()) >> 16 }

// ## After a move of the clock

// `release` has to free the events that the feed no longer keeps.
pub fn give_way_after_move(began: Mark, release: fn()) {
  wanted = shared_state.read(SharedFeed, state => state.room_wanted(began))
  if has_spare_memory(wanted) { return }
  free_unneeded_events(release)

  // A connection leaves in its own time, so only a kept subscription can be followed by another.
  // Many of those may share their events, and then nothing comes free until the last has gone.
  while not has_spare_memory(wanted) {
    stored = Kept.stored_sizes()
    if dismiss_largest(began, stored) is some(id) and stored.has(id) {
      Kept.end(id, :memory)
      keeper.wait_until_gone(id)
      free_unneeded_events(release)
    } else {
      return free_unneeded_events(release)
    }
  }
}

// Returns who keeps the most, if the subscribers together keep no less than the held events. The
// feed makes that comparison, since it knows who has read what.
fn dismiss_largest(began: Mark, stored: Map<ReaderId, Int>) -> ReaderId? {
  (first_unread, held) =
    shared_state.read(SharedFeed, state => (state.first_unread(began), state.held_size(began)))
  census_size = census.size_before(first_unread, enough: held)
  shared_state.change(
    SharedFeed,
    (state, tx) => state.dismiss_largest(edit tx, began, stored, census_size),
  )
}

// Subscribers read on during a release, so this asks again after each. A change's removed rows are
// only freed by the next change, so that last call is needed before memory is measured, too.
fn free_unneeded_events(release: fn()) {
  while shared_state.change(SharedFeed, (state, _) => state.trim_log()) { release() }
}

// ## While notices are being stored
// One move of the clock can make more notices than fit, so this can't wait for the next.

pub shared port Overdraft = OverdraftMeter { measure, clear }

// It has the least that the stored notices have taken since memory became short, or none if it
// isn't short. That leaves out their events, which were in memory already.
pub type OverdraftMeter { least: Int? = none }

pub fn OverdraftMeter.new() -> OverdraftMeter { OverdraftMeter {} }

// Returns how many bytes have been added.
fn OverdraftMeter.measure(edit self, overhead: Int) -> Int {
  least = min(overhead, @least else overhead)
  @least = least
  overhead - least
}

fn OverdraftMeter.clear(edit self) { @least = none }

// A little may still be stored once memory is short. With much more, the runtime would refuse every
// change to the feed, even the CLOCK that would make room.
pub fn is_overdrawn() -> Bool {
  if has_spare_memory() {
    Overdraft.clear()
    return false
  }

  overdraft = Overdraft.measure(Kept.overhead())
  runtime.read(:memory_limit) is some(limit) and overdraft > limit / 64
}

// Ends kept subscriptions until the overdraft is within its limit, or the caller's own has ended.
pub fn give_way_for_overdraft(own: ReaderId) {
  while Kept.is_matching(own) and is_overdrawn() {
    Kept.end(largest_kept() else panic("the caller is one"), :memory)

    // Its keeper needs a turn to free its partial matches.
    if tasks.sleep(0s) is not :woke { fail EndReason.aborted }
  }
}

fn largest_kept() -> ReaderId? {
  stored = Kept.stored_sizes()
  shared_state.read(
    SharedFeed,
    state => copy stored.keys().max_by(id => stored[id] + state.partials_size(id)),
  )
}
