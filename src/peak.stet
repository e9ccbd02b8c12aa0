// A Map, a Set or a Deque keeps the room that it once needed. This says when to give that back,
// which is seldom enough that the removals pay for it.

const min_spare = 64

pub type Peak { size: Size = 0 }

pub fn Peak.new() -> Peak { Peak {} }

// Call this after adding, if the size may fall far before the next `has_passed`.
pub fn Peak.note(edit self, size: Size) { @size = max(@size, size) }

// Notes the present size. Returns true, and starts again, if it has fallen below half of the peak.
pub fn Peak.has_passed(edit self, size: Size) -> Bool {
  has_passed = @size > 2 * size + min_spare
  if has_passed or size > @size { @size = size }
  has_passed
}

test "a peak passes once" {
  var peak = Peak()
  expect [64, 0, 1000, 500, 400, 399, 100].filter(size => peak.has_passed(size)) == [400, 100]
}

test "a peak that was only noted passes too" {
  var peak = Peak()
  for size in [1000, 0] { peak.note(size) }

  expect peak.has_passed(0)
}
