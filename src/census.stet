// Roughly how much memory all the partial matches and stored notices keep together, in which an
// event counts once. A list of all their events would take time and memory of its own, so only a
// sample is followed, and it's the same one for every subscriber.
import ./events { Event }
import ./feed { ReaderId }
import ./peak { Peak }
import ./registry { Kept }
import ./turns { Turn }

const sample_bits = 13
const bytes_per_sample = 1 << sample_bits  // No event is as large.

// An event's chance goes by its size. This multiplier spreads any even run of ids evenly.
pub fn is_sample(event: Event) -> Bool {
  Int((u64.wrap(event.id) *% 0x9E37_79B9_7F4A_7C15) >> (64 - sample_bits)) < event.scan.size
}

// It leaves out the events from `end` on, and may stop counting once it has reached `enough`.
pub fn size_before(end: Turn, enough: Int) -> Int {
  overhead = Census.overhead() + Kept.overhead()
  if overhead >= enough { return overhead }  // So there's a limit to the notices that are searched.
  overhead + Census.sample_count(end, Kept.samples_before(end)) * bytes_per_sample
}

pub shared port Census = Holdings { set_overhead, set_sample, forget, overhead, sample_count }

pub type Holdings { by_reader: Map<ReaderId, Holding> = Map() }

// What a reader's partial matches take apart from their events, and the samples among those.
type Holding { overhead: Int = 0, samples: Set<Turn> = Set(), peak: Peak = Peak() }

pub fn Holdings.new() -> Holdings { Holdings {} }

fn Holdings.set_overhead(edit self, reader: ReaderId, overhead: Int) {
  @by_reader.get_or_insert(reader, Holding {}).overhead = overhead
}

// They come one at a time. To pass a Map, a caller would need as much memory to be free as it has.
fn Holdings.set_sample(edit self, reader: ReaderId, turn: Turn, is_in_use: Bool) {
  edit holding = @by_reader.get_or_insert(reader, Holding {})
  if is_in_use { holding.samples.add(turn) } else { holding.samples.swap_remove(turn) }
  if holding.peak.has_passed(holding.samples.size) { holding.samples.shrink_to_fit() }
}

fn Holdings.forget(edit self, reader: ReaderId) { @by_reader.swap_remove(reader) }

fn Holdings.overhead(self) -> Int { @by_reader.map((_, holding) => holding.overhead).sum() }

// Counts the samples that are either in a partial match or among these ids.
fn Holdings.sample_count(self, end: Turn, take ids: Set<Int>) -> Size {
  for _, holding in @by_reader {
    for turn in holding.samples {
      if turn < end { ids.add(turn.1) }
    }
  }

  ids.size
}

test "the samples stand for about as many bytes as any evenly spaced events have" {
  (note_size, stride) = (each(1, 900), each(1, 2, 7, 20, 100, 1000, 1024))
  scan = Frozen.of(events.parse_scan(["1", "P1", "loaded", "note={"x".repeat(note_size)}"]))
  samples = List.filled_by(5000, i => Event { id: 1 + i * stride, scan }).count(is_sample)
  expect 90 <= 100 * samples * bytes_per_sample / (5000 * scan.size) <= 110
}
