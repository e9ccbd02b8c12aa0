fn scan_at(time: Int, parcel: Str = "P1") -> Frozen<Scan> {
  Frozen.of(events.parse_scan(["{time}", parcel, "loaded"]))
}

fn Feed.move_to(edit self, time: Seconds) {
  var tx = Tx.for_test()
  _ = @move_clock(time)
  while not @release(edit tx, 2) {}
}

fn Feed.join(edit self) -> ReaderId { @add_reader(tasks.Notify.new()) }

fn Feed.read_ids(edit self, reader: ReaderId, max_count: Size = 100) -> List<Int> {
  @read(reader, @mark, max_count).map(event => event.id)
}

test "a full feed refuses a new scan, and still recognizes a repeat" {
  var feed = Feed { max_held: 2 }
  expect feed.publish(scan_at(1)) == 1
  expect feed.publish(scan_at(2)) == 2
  expect feed.publish(scan_at(3)) fails :full
  expect feed.publish(scan_at(1)) == 1

  feed.move_to(2)
  expect feed.publish(scan_at(3)) == 3
}

test "want of memory refuses only a scan that would have been added" {
  var feed = Feed {}
  feed.move_to(1)
  expect feed.publish(scan_at(1)) == 1
  expect feed.publish(scan_at(2), has_memory: false) fails :full
  expect feed.publish(scan_at(1), has_memory: false) == 1
  expect feed.publish(scan_at(0), has_memory: false) fails :late(1)
}

test "a scan that's too far ahead is refused as that, even if there's no room for it" {
  var feed = Feed { max_held: each(0, 1) }
  feed.move_to(1)
  expect feed.publish(scan_at(2_592_002), has_memory: each(false, true)) fails :ahead(1)
}

test "events are read once the clock has passed them, by time and then by arrival" {
  var feed = Feed {}
  reader = feed.join()
  for scan in [scan_at(7, "P2"), scan_at(9), scan_at(5), scan_at(7, "P1")] {
    _ = feed.publish(scan)
  }

  expect feed.read_ids(reader) == []
  feed.move_to(9)
  expect feed.read_ids(reader, max_count: 2) == [3, 1]
  expect feed.read_ids(reader) == [4]
  feed.move_to(10)
  expect feed.read_ids(reader) == [2]
}

test "nothing from before the clock is accepted" {
  var feed = Feed {}
  _ = feed.publish(scan_at(8))
  feed.move_to(9)
  expect feed.publish(scan_at(8)) fails :late(9)
  expect feed.move_to(8) fails :late(9)
  feed.move_to(9)
  expect feed.publish(scan_at(9)) == 2
}

test "a read stops at its mark" {
  var feed = Feed {}
  reader = feed.join()
  for time in 0..2 { _ = feed.publish(scan_at(time)) }

  feed.move_to(1)
  mark = feed.mark
  feed.move_to(2)
  expect feed.read(reader, mark, 100).size == 1
}

test "readers see nothing of a move until all of its events are released" {
  var feed = Feed { max_backlog: 0 }, tx = Tx.for_test()
  early = feed.join()
  for time in 0..3 { _ = feed.publish(scan_at(time)) }

  _ = feed.move_clock(5)
  expect not feed.release(edit tx, 2)
  expect feed.publish(scan_at(4)) fails :late(5)
  expect feed.mark.clock == 0 and feed.read_ids(early) == []

  // Another subscriber joins, and another scanner moves the clock and finishes the work.
  late = feed.join()
  feed.move_to(6)
  expect feed.read_ids(early) == [1, 2, 3] and feed.read_ids(late) == [1, 2, 3]
}

test "only a reader who was already too far behind is cut off" {
  var feed = Feed { max_backlog: 2 }
  (slow, quick) = (feed.join(), feed.join())
  for time in 0..6 { _ = feed.publish(scan_at(time)) }

  feed.move_to(3)
  expect feed.read_ids(quick, max_count: 1) == [1]
  feed.move_to(6)
  expect feed.read_ids(quick) == [2, 3, 4, 5, 6]
  expect feed.read_ids(slow) fails :behind
}

test "the log isn't kept for a reader who has left" {
  var feed = Feed {}
  reader = feed.join()
  _ = feed.publish(scan_at(1))
  feed.move_to(2)
  feed.remove_reader(reader)
  feed.move_to(3)
  expect feed.log.is_empty()
}

// ## Making room

// These are all the same size.
fn Feed.publish_now(edit self, count: Size) {
  for i in 0..count { _ = @publish(scan_at(@clock, "P{i}")) }
}

// Moves the clock a second while memory is short, and returns the readers who are dismissed.
fn Feed.move_when_short(edit self) -> List<ReaderId> {
  var tx = Tx.for_test()
  began = @mark
  @move_to(@clock + 1)
  _ = @dismiss_largest(edit tx, began, Map(), census_size: 0)
  while @trim_log() { _ = @release(edit tx, 2) }

  @readers.keys_where((_, reader) => reader.is_dismissed)
}

test "the reader with the most unread is dismissed, and only its events are freed" {
  var feed = Feed {}
  (quick, slow) = (feed.join(), feed.join())
  feed.publish_now(3)
  expect feed.move_when_short() == []
  expect feed.read_ids(quick, max_count: 2) == [1, 2]
  expect feed.move_when_short() == [slow]
  expect feed.log.size() == 1
  expect feed.read_ids(slow) fails :memory

  // Nobody else is dismissed until it has left.
  expect feed.move_when_short() == [slow]
  expect feed.read_ids(quick) == [3]
}

test "a reader stays if it keeps less than the held events, or nothing" {
  (unread, held, is_dismissed) = each((2, 3, false), (2, 2, true), (1, 0, true), (0, 0, false))
  var feed = Feed {}
  reader = feed.join()
  feed.publish_now(unread)
  feed.move_to(1)
  feed.publish_now(held)
  expect feed.move_when_short().has(reader) == is_dismissed
}

test "unread events count once, and together with everyone's partial matches and notices" {
  (census_events, is_dismissed) = each((1, false), (2, true))
  var feed = Feed {}, tx = Tx.for_test()
  readers = List.filled_by(3, _ => feed.join())
  feed.publish_now(4)
  feed.move_to(1)
  for at, reader in readers { _ = feed.read_ids(reader, max_count: at + 1) }

  feed.publish_now(5)
  _ = feed.trim_log()
  expect feed.first_unread(feed.mark) == (0, 2)
  largest = feed.dismiss_largest(edit tx, feed.mark, Map(), census_events * scan_at(0).size)
  expect largest == if is_dismissed { readers[0] } else { none }
}

test "events that an overlapping move has begun to release still count as held" {
  var feed = Feed {}, tx = Tx.for_test()
  _ = feed.join()
  feed.publish_now(2)
  feed.move_to(1)
  feed.publish_now(3)
  _ = feed.move_clock(2)
  expect not feed.release(edit tx, 2)
  expect feed.move_when_short() == []
}

test "a reader who was cut off for being behind keeps no unread events" {
  var feed = Feed { max_backlog: 2 }
  _ = feed.join()
  feed.publish_now(3)
  feed.move_to(1)
  expect feed.move_when_short() == []
}

test "a reader's partial matches and unread events count together" {
  size = scan_at(0).size
  var feed = Feed {}
  (both, other) = (feed.join(), feed.join())
  feed.publish_now(2)
  feed.move_to(1)
  _ = feed.read_ids(other)
  feed.set_partials_size(both, 2 * size)

  (count, largest) = each((3, both), (5, other))
  feed.set_partials_size(other, count * size)
  expect feed.move_when_short() == [largest]
}

test "stored notices count with partial matches, and even once their reader has left" {
  var feed = Feed {}, tx = Tx.for_test()
  (keeper, other) = (feed.join(), feed.join())
  feed.set_partials_size(keeper, 20)
  feed.set_partials_size(other, 30)

  (has_left, size, largest) =
    each((false, 9, other), (false, 11, keeper), (true, 29, other), (true, 31, keeper))
  if has_left { feed.remove_reader(keeper) }
  expect feed.dismiss_largest(edit tx, feed.mark, Map.of_pairs([(keeper, size)]), census_size: 0)
    == largest
}

test "more room is wanted once three moves in a row have begun short of memory" {
  var feed = Feed {}
  feed.move_to(1)
  feed.publish_now(1)
  wanted = [false, false, true, false, false, false, true].map(has_memory => {
    began = feed.move_clock(1, has_memory)
    feed.room_wanted(began)
  })

  expect wanted == [0, 0, 0, 0, 0, 2 * scan_at(1).size, 0]
}
