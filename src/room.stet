// How much room the process has left.
import runtime
import server/config
import ./registry { Kept }

// The runtime's sample of the memory in use is up to 10 ms old.
const max_sample_error = 16 << 20

// The runtime takes about this much for a busy keeper, and holds it for a while after that ends.
const keeper_overhead = 32 << 10

// The first test counts only events and the feed, and partial matches are in their connections' own
// memory.
pub fn has_spare_memory(bytes: Size = 0) -> Bool {
  config.has_memory_for_growth(bytes + Kept.count() * keeper_overhead) and fits_in_process(bytes)
}

// At about 90% of its limit, the runtime resets any connection that changes the feed. This stays a
// tenth of the limit below that.
fn fits_in_process(bytes: Size) -> Bool {
  limit = runtime.read(:memory_limit) else return true

  // The exact test would slow every EVENT by a tenth, so it's skipped while there's plenty of room.
  if runtime.read(:memory) is some(sample) and sample + max_sample_error + bytes < limit / 2 {
    return true
  }

  runtime.reserve(bytes + limit / 10, is_lasting: false) is not none
}

// How many bytes may still be stored once memory is short. With much more, the runtime would refuse
// every change to the feed, even the CLOCK that would make room.
pub fn max_overdraft() -> Int? { (try runtime.read(:memory_limit)) / 64 }

// How many ACKs that free nothing a connection may have waiting. They take about a thousandth of
// the memory.
pub fn max_needless_acks() -> Int { (runtime.read(:memory_limit) else Int.max_value()) >> 16 }
