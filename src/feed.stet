// The state that all connections share. Events are held until the clock passes them, and then go
// into a log in order of time. Each subscriber reads the log at its own pace, so the feed never
// waits for one.
import shared_state { SharedState, Table, Tx, Visitor }
import tasks
import ./events { Event, Scan }
import ./held { Held }
import ./syntax { Seconds }

const max_seconds_ahead = 2_592_000

pub const clock_moved = tasks.Notify.new()

pub shared port SharedFeed = SharedState<Feed>

pub type ReaderId = distinct Int

// A place in the log. The events before `position` are exactly those from before `clock`.
pub type Mark { position: Int, pub readonly clock: Seconds }

pub type Feed {
  max_held: Size = 250_000,
  // how many events a reader may still have to read when the clock moves
  max_backlog: Size = 250_000,

  pub readonly clock: Seconds = 0,  // No event from before this time is accepted.

  // How far readers may go. It trails the clock only while a move's events are being released.
  pub readonly mark: Mark = Mark { position: 0, clock: 0 },
  last_event_id: Int = 0,

  held: Held = Held(),

  // A position counts all the events that have ever been in the log.
  log: Table<Int, Frozen<Event>> = Table(),  // by position
  log_start: Int = 0,
  keep_from: Int = 0,  // The events before this are only waiting to be freed.
  log_end: Int = 0,
  positions: Table<ReaderId, Int> = Table(),
  last_reader_id: Int = 0,

  // every event that has been given an id, and every one that has been in the log
  accepted: ProofOnly<List<Frozen<Event>>> = proof_only([]),
  released: ProofOnly<List<Frozen<Event>>> = proof_only([]),
}
  // **The clock never goes back,** and readers are never told a time that's beyond it.
  claim every method { old @clock <= @clock and old @mark.clock <= @mark.clock }
  claim @mark.clock <= @clock

  // **Never far ahead.** Once the clock has left 0, nothing moves it, or adds an event, more than
  // 30 days ahead.
  claim every method {
    if old @clock > 0 {
      is_within_30_days(@clock, old @clock) and every at, event in @accepted {
        at < old @accepted.size or is_within_30_days(event.scan.time, old @clock)
      }
    }
  }

  // Nothing is taken back.
  claim every method {
    (old @accepted).is_prefix_of(@accepted) and (old @released).is_prefix_of(@released)
  }

  // Ids count up from 1, and no scan is accepted twice.
  claim @accepted.size == @last_event_id and every at, event in @accepted { event.id == at + 1 }
  claim every later in 0..@accepted.size {
    every at in 0..later { @accepted[at].scan != @accepted[later].scan }
  }

  // **Once and in order.** Each accepted event is either held or released, and no other event is.
  claim every event in @accepted { @held.by_id.has(event.id) or @released.count_of(event) > 0 }
  claim every id: Int {
    if @held.by_id.get(id) is some(event) { is_among(event, @accepted) }
  }
  claim every event in @released { is_among(event, @accepted) and event.scan.time < @clock }
  claim every later in 0..@released.size {
    every at in 0..later { @released[at].turn() < @released[later].turn() }
  }
  claim every id: Int {
    if @held.by_id.get(id) is some(event) {
      every earlier in @released { earlier.turn() < event.turn() }
    }
  }

  // All the events from before the mark's time have been released, and its position follows them.
  claim every id: Int {
    if @held.by_id.get(id) is some(event) { @mark.clock <= event.scan.time }
  }
  claim every at, event in @released { (event.scan.time < @mark.clock) == (at < @mark.position) }

  // The log has the latest of the released events.
  claim 0 <= @log_start <= @keep_from <= @mark.position <= @released.size
  claim @log_end == @released.size and is_tail_of(@released, @log, @log_start)

  claim every reader: ReaderId {
    if @positions.get(reader) is some(position) {
      Int(reader) <= @last_reader_id and 0 <= position <= @mark.position
    }
  }

  // A reader's position moves only when it reads.
  claim every method except [read] {
    every reader: ReaderId {
      if (old @positions).get(reader) is some(position) and @positions.has(reader) {
        @positions.get(reader) == position
      }
    }
  }

spec fn is_within_30_days(time: Int, clock: Int) -> Bool { time - clock <= 30 * 24 * 60 * 60 }

spec fn is_tail_of(released: [Frozen<Event>], log: Table<Int, Frozen<Event>>, start: Int) -> Bool {
  every at: Int {
    identical(log.get(at), if at >= start { released.get(at) } else { none })
  }
}

spec fn is_among(event: Frozen<Event>, accepted: [Frozen<Event>]) -> Bool {
  1 <= event.id <= accepted.size and identical(accepted[event.id - 1], event)
}

fn Feed.visit_tables(edit self, edit visitor: Visitor) {
  @held.visit(edit visitor)
  @log.visit(edit visitor)
  @positions.visit(edit visitor)
}

pub fn new() -> SharedState<Feed> { shared_state.new(Feed {}, Feed.visit_tables) }

// ## Writing

pub type Refusal = late(clock: Seconds) | ahead(clock: Seconds) | full

// A clock that's still at 0 hasn't been set, so there's nothing to measure from.
fn Feed.is_too_far_ahead(self, time: Seconds) -> Bool {
  @clock > 0 and time > @clock + max_seconds_ahead
}

// Returns the event's id. A scanner that lost the reply can send its scan again, and gets the same
// id. Once the first copy is no longer held, the second is late, so it's never logged twice.
pub fn Feed.publish(edit self, scan: Frozen<Scan>, has_memory: Bool = true) -> Int {
  spec is_new = every event in old @accepted { event.scan != scan }
  spec has_room = has_memory and (old @held).size() < old @max_held
  spec is_near = old @clock == 0 or is_within_30_days(scan.time, old @clock)
  claim (fails :late(_)) == (scan.time < old @clock)
  claim (fails :ahead(_)) == (is_new and not is_near)
  claim (fails :full) == (scan.time >= old @clock and is_new and is_near and not has_room)
  claim if fails { identical(self, old self) }
  claim if succeeds {
    @accepted.get(result - 1) is some(event) and event.scan == scan
  }

  claim @accepted.size == old @accepted.size + Int(succeeds and is_new)
  claim @clock == old @clock

  if scan.time < @clock { fail Refusal.late(@clock) }
  if @held.id_of(scan) is some(id) { return id }
  if @is_too_far_ahead(scan.time) { fail Refusal.ahead(@clock) }
  if @held.size() >= @max_held or not has_memory { fail Refusal.full }

  @last_event_id += 1
  event = Frozen.of(Event { id: @last_event_id, scan })
  @held.add(event)
  @accepted = proof_only(@accepted + [event])
  @last_event_id
}

// Follow this by calling `release` until it returns true.
pub fn Feed.move_clock(edit self, time: Seconds) {
  spec is_near = old @clock == 0 or is_within_30_days(time, old @clock)
  claim fails == (time < old @clock or not is_near)
  claim (fails :ahead(_)) == not is_near
  claim if succeeds { @clock == time } else { identical(self, old self) }

  if time < @clock { fail Refusal.late(@clock) }
  if @is_too_far_ahead(time) { fail Refusal.ahead(@clock) }
  @clock = time
  @keep_from = max(@keep_from, @first_needed())
}

// Frees the events that are no longer kept, and logs those that the clock has passed, `max_count`
// in all. If it runs out of them, it lets the readers go on, and returns true.
pub fn Feed.release(edit self, edit tx: Tx, max_count: Size) -> Bool {
  claim @clock == old @clock
  claim if result {
    @mark.clock == @clock
  } else {
    @work_left() == (old self).work_left() - max_count
  }

  for count in 0..max_count {
    invariant @work_left() == (old self).work_left() - count

    if not (@free_next() or @release_next()) {
      @mark = Mark { position: @log_end, clock: @clock }
      tx.wake_all(clock_moved)
      return true
    }
  }

  false
}

spec fn Feed.work_left(self) -> Int { @keep_from - @log_start + @held.size() }

fn Feed.free_next(edit self) -> Bool {
  if @log_start == @keep_from { return false }
  @log.remove(@log_start)
  @log_start += 1
  true
}

// Returns false if no held event is from before the clock.
fn Feed.release_next(edit self) -> Bool {
  event = @held.pop_before(@clock) else return false
  @released = proof_only(@released + [event])
  @log.put(@log_end, event)
  @log_end += 1
  true
}

// The first position that's needed by a reader who isn't too far behind. It measures from the mark,
// so a reader who has kept up can't be left behind by one large move.
fn Feed.first_needed(self) -> Int {
  end = @mark.position
  var first = end
  @positions.each((_, position) => {
    if end - position <= @max_backlog { first = min(first, position) }
  })

  first
}

// ## Reading

pub data FellBehind {}

// The reader starts at the mark.
pub fn Feed.add_reader(edit self) -> ReaderId {
  claim not (old @positions).has(result) and @positions.get(result) == @mark.position

  @last_reader_id += 1
  @positions.put(ReaderId(@last_reader_id), @mark.position)
  ReaderId(@last_reader_id)
}

pub fn Feed.remove_reader(edit self, reader: ReaderId) { @positions.remove(reader) }

// Returns the reader's next `max_count` events, or as many as it has left before the mark.
pub fn Feed.read(edit self, reader: ReaderId, mark: Mark, max_count: Size) -> List<Frozen<Event>> {
  require mark.clock <= @mark.clock

  // **No gaps.** A reader gets the released events from just where it left off, or else is cut off.
  spec start = (old @positions).get(reader) else 0
  claim fails == (start < old @keep_from)
  claim if succeeds {
    @positions.get(reader) == start + result.size
      and start + result.size <= @released.size
      and identical(result, @released[start..start + result.size])
  }

  claim every other: ReaderId {
    other == reader or @positions.get(other) == (old @positions).get(other)
  }

  // They're from before the mark, and if there are fewer than it asked for, no such event is still
  // to come.
  claim if succeeds {
    every event in result { event.scan.time < mark.clock }
  }

  claim if succeeds and result.size < max_count {
    every event in @accepted {
      if event.scan.time < mark.clock { @released[..start + result.size].count_of(event) > 0 }
    }
  }

  position = @positions.at(reader)
  if position < @keep_from { fail FellBehind {} }

  var batch = List<Frozen<Event>>()
  while batch.size < max_count
      and @log.get(position + batch.size) is some(event)
      and event.scan.time < mark.clock {
    invariant position + batch.size <= @mark.position
      and identical(batch, @released[position..position + batch.size])
    invariant every each in batch { each.scan.time < mark.clock }

    prove position + batch.size < @released.size
    prove identical(event, @released[position + batch.size])
    batch.push(event)
  }

  @positions.put(reader, position + batch.size)
  batch
}
