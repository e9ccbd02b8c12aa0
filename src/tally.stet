// Roughly how much memory the partial matches of one subscriber keep, whether that's a connection
// or a keeper. They share their events, so one that's in several of them counts once.
import ./census { Census }
import ./events { Event }
import ./feed { ReaderId }
import ./peak { Peak }
import ./trails { Trail }
import ./turns { Turn }

const partial_overhead = 300  // in bytes, with its places in the indexes

pub type Tally {
  pub readonly size: Int = 0,
  use_counts: Map<Int, Int> = Map(),  // by the event's id
  peak: Peak = Peak(),
  partial_count: Int = 0,
  changed_samples: Map<Turn, Bool> = Map(),  // whether each is in use now
}

pub fn Tally.new() -> Tally { Tally {} }

pub fn Tally.add_partial(edit self, trail: Trail) {
  @size += partial_overhead
  @partial_count += 1
  for event in trail.events { @add_event(event) }
}

// Call this when a partial match takes another event.
pub fn Tally.add_event(edit self, event: Event) {
  edit count = @use_counts.get_or_insert(event.id, 0)
  count += 1
  if count == 1 {
    @size += event.scan.size
    if census.is_sample(event) { @changed_samples[event.turn()] = true }
  }
}

pub fn Tally.remove_partial(edit self, trail: Trail) {
  @size -= partial_overhead
  @partial_count -= 1
  for event in trail.events {
    edit count = @use_counts[event.id]
    count -= 1
    if count == 0 {
      @use_counts.swap_remove(event.id)
      @size -= event.scan.size
      if census.is_sample(event) { @changed_samples[event.turn()] = false }
    }
  }

  if @peak.has_passed(@use_counts.size) { @use_counts.shrink_to_fit() }
}

pub fn Tally.update_census(edit self, reader: ReaderId) {
  Census.set_overhead(reader, @partial_count * partial_overhead)
  for turn, is_in_use in replace(edit @changed_samples, Map()) {
    Census.set_sample(reader, turn, is_in_use)
  }
}
