// The state that all connections share. Events are held until the clock passes them, and then go
// into a log in order of time. Each subscriber reads the log at its own pace, so the feed never
// waits for one.
import shared_state { SharedState, Table, Tx, Visitor }
import tasks
import ./events { Event, Scan }
import ./held { Held }
import ./syntax { Seconds }
import ./turns { Turn }

const max_seconds_ahead = 2_592_000
const max_short_moves = 2

// This is woken whenever a connection or a keeper may have more to do.
pub const news = tasks.Notify.new()

pub shared port SharedFeed = SharedState<Feed>

pub type ReaderId = distinct Int

// A place in the log. The events before `position` are exactly those from before `clock`, and
// `size` is their total size.
pub type Mark { position: Int, size: Int, pub readonly clock: Seconds }

// A connection that has ordinary subscriptions, or a kept one that's still matching.
type Reader {
  interrupt: tasks.Notify,  // Waking this cancels whatever the connection is waiting for.
  position: Int,
  size_before: Int,            // of the events before its position
  partials_size: Int = 0,      // what its partial matches keep
  is_dismissed: Bool = false,  // It has to give way for memory, and hasn't left yet.
}

pub type Feed {
  max_held: Size = 250_000,
  // how many events a reader may still have to read when the clock moves
  max_backlog: Size = 250_000,

  pub readonly clock: Seconds = 0,  // No event from before this time is accepted.

  // How far readers may go. It trails the clock only while a move's events are being released.
  pub readonly mark: Mark = Mark { position: 0, size: 0, clock: 0 },
  last_event_id: Int = 0,
  short_moves: Int = 0,  // how many moves of the clock in a row have begun short of memory

  held: Held = Held(),

  // These count every event so far, so the size of any run of them is a difference.
  accepted_size: Int = 0,
  released_size: Int = 0,

  // A position counts all the events that have ever been in the log.
  log: Table<Int, Frozen<Event>> = Table(),  // by position
  log_start: Int = 0,
  keep_from: Int = 0,  // The events before this are only waiting to be freed.
  log_end: Int = 0,
  readers: Table<ReaderId, Reader> = Table(),
  last_reader_id: Int = 0,

  // every event that has been given an id, and every one that has been in the log
  accepted: ProofOnly<List<Frozen<Event>>> = proof_only([]),
  released: ProofOnly<List<Frozen<Event>>> = proof_only([]),
}
  // **The clock never goes back,** and readers are never told a time that's beyond it.
  claim every method { old @clock <= @clock and old @mark.clock <= @mark.clock }
  claim @mark.clock <= @clock

  // **Never far ahead.** Once the clock has left 0, nothing moves it, or adds an event, more than
  // 30 days ahead.
  claim every method {
    if old @clock > 0 {
      is_within_30_days(@clock, old @clock) and every at, event in @accepted {
        at < old @accepted.size or is_within_30_days(event.scan.time, old @clock)
      }
    }
  }

  // Nothing is taken back.
  claim every method {
    (old @accepted).is_prefix_of(@accepted) and (old @released).is_prefix_of(@released)
  }

  // Ids count up from 1, and no scan is accepted twice.
  claim @accepted.size == @last_event_id and every at, event in @accepted { event.id == at + 1 }
  claim every later in 0..@accepted.size {
    every at in 0..later { @accepted[at].scan != @accepted[later].scan }
  }

  // **Once and in order.** Each accepted event is either held or released, and no other event is.
  claim every event in @accepted { @held.by_id.has(event.id) or @released.count_of(event) > 0 }
  claim every id: Int {
    if @held.by_id.get(id) is some(event) { is_among(event, @accepted) }
  }
  claim every event in @released { is_among(event, @accepted) and event.scan.time < @clock }
  claim every later in 0..@released.size {
    every at in 0..later { @released[at].turn() < @released[later].turn() }
  }
  claim every id: Int {
    if @held.by_id.get(id) is some(event) {
      every earlier in @released { earlier.turn() < event.turn() }
    }
  }

  // All the events from before the mark's time have been released, and its position follows them.
  claim every id: Int {
    if @held.by_id.get(id) is some(event) { @mark.clock <= event.scan.time }
  }
  claim every at, event in @released { (event.scan.time < @mark.clock) == (at < @mark.position) }

  // The log has the latest of the released events.
  claim 0 <= @log_start <= @keep_from <= @mark.position <= @released.size
  claim @log_end == @released.size and is_tail_of(@released, @log, @log_start)

  claim every id: ReaderId {
    if @readers.get(id) is some(reader) {
      Int(id) <= @last_reader_id and 0 <= reader.position <= @mark.position
    }
  }

  // The sizes add up.
  claim @accepted_size == size_of(@accepted) and @released_size == size_of(@released)
  claim @mark.size == size_of(@released[..@mark.position])
  claim every id: ReaderId {
    if @readers.get(id) is some(reader) {
      reader.size_before == size_of(@released[..reader.position])
    }
  }

  // A reader's position moves only when it reads.
  claim every method except [read] {
    every id: ReaderId {
      if (old @readers).get(id) is some(before) and @readers.get(id) is some(after) {
        after.position == before.position
      }
    }
  }

spec fn is_within_30_days(time: Int, clock: Int) -> Bool { time - clock <= 30 * 24 * 60 * 60 }

spec fn size_of(run: [Frozen<Event>]) -> Int { run.sum(event => event.scan.size) }

spec fn is_tail_of(released: [Frozen<Event>], log: Table<Int, Frozen<Event>>, start: Int) -> Bool {
  every at: Int {
    identical(log.get(at), if at >= start { released.get(at) } else { none })
  }
}

spec fn is_among(event: Frozen<Event>, accepted: [Frozen<Event>]) -> Bool {
  1 <= event.id <= accepted.size and identical(accepted[event.id - 1], event)
}

fn Feed.visit_tables(edit self, edit visitor: Visitor) {
  @held.visit(edit visitor)
  @log.visit(edit visitor)
  @readers.visit(edit visitor)
}

pub fn new() -> SharedState<Feed> { shared_state.new(Feed {}, Feed.visit_tables) }

// ## Writing

pub type Refusal = late(clock: Seconds) | ahead(clock: Seconds) | full

// A clock that's still at 0 hasn't been set, so there's nothing to measure from.
fn Feed.is_too_far_ahead(self, time: Seconds) -> Bool {
  @clock > 0 and time > @clock + max_seconds_ahead
}

// Returns the event's id. A scanner that lost the reply can send its scan again, and gets the same
// id. Once the first copy is no longer held, the second is late, so it's never logged twice.
pub fn Feed.publish(edit self, scan: Frozen<Scan>, has_memory: Bool = true) -> Int {
  spec is_new = every event in old @accepted { event.scan != scan }
  spec has_room = has_memory and (old @held).size() < old @max_held
  spec is_near = old @clock == 0 or is_within_30_days(scan.time, old @clock)
  claim (fails :late(_)) == (scan.time < old @clock)
  claim (fails :ahead(_)) == (is_new and not is_near)
  claim (fails :full) == (scan.time >= old @clock and is_new and is_near and not has_room)
  claim if fails { identical(self, old self) }
  claim if succeeds {
    @accepted.get(result - 1) is some(event) and event.scan == scan
  }

  claim @accepted.size == old @accepted.size + Int(succeeds and is_new)
  claim @clock == old @clock

  if scan.time < @clock { fail Refusal.late(@clock) }
  if @held.id_of(scan) is some(id) { return id }
  if @is_too_far_ahead(scan.time) { fail Refusal.ahead(@clock) }
  if @held.size() >= @max_held or not has_memory { fail Refusal.full }

  @last_event_id += 1
  event = Frozen.of(Event { id: @last_event_id, scan })
  @held.add(event)
  @accepted_size += scan.size
  @accepted = proof_only(@accepted + [event])
  @last_event_id
}

// Returns the mark that the move begins from. Follow this by calling `release` until it returns
// true.
pub fn Feed.move_clock(edit self, time: Seconds, has_memory: Bool = true) -> Mark {
  spec is_near = old @clock == 0 or is_within_30_days(time, old @clock)
  claim fails == (time < old @clock or not is_near)
  claim (fails :ahead(_)) == not is_near
  claim if succeeds { @clock == time } else { identical(self, old self) }

  if time < @clock { fail Refusal.late(@clock) }
  if @is_too_far_ahead(time) { fail Refusal.ahead(@clock) }
  @clock = time
  @short_moves = if has_memory { 0 } else { @short_moves + 1 }

  // This measures from the mark, so a reader who has kept up can't be left behind by one large
  // move.
  @keep_from = max(@keep_from, @first_needed(@mark.position - @max_backlog))
  @mark
}

// Frees the events that are no longer kept, and logs those that the clock has passed, `max_count`
// in all. If it runs out of them, it lets the readers go on, and returns true.
pub fn Feed.release(edit self, edit tx: Tx, max_count: Size) -> Bool {
  claim @clock == old @clock
  claim if result {
    @mark.clock == @clock
  } else {
    @work_left() == (old self).work_left() - max_count
  }

  for count in 0..max_count {
    invariant @work_left() == (old self).work_left() - count

    if not (@free_next() or @release_next()) {
      @mark = Mark { position: @log_end, size: @released_size, clock: @clock }
      tx.wake_all(news)
      return true
    }
  }

  false
}

spec fn Feed.work_left(self) -> Int { @keep_from - @log_start + @held.size() }

fn Feed.free_next(edit self) -> Bool {
  if @log_start == @keep_from { return false }
  @log.remove(@log_start)
  @log_start += 1
  true
}

// Returns false if no held event is from before the clock.
fn Feed.release_next(edit self) -> Bool {
  event = @held.pop_before(@clock) else return false
  @released = proof_only(@released + [event])
  @log.put(@log_end, event)
  @log_end += 1
  @released_size += event.scan.size
  true
}

// The first position that a reader needs, leaving out those who are dismissed or are further behind
// than `oldest`.
fn Feed.first_needed(self, oldest: Int) -> Int {
  claim every id: ReaderId { @leaves_enough(result, id, oldest) }

  var first = @mark.position
  ids = ids_of(@readers)
  for at, id in ids {
    invariant every each in ids[..at] { @leaves_enough(first, each, oldest) }

    reader = @readers.at(id)
    if reader.position >= oldest and not reader.is_dismissed { first = min(first, reader.position) }
  }

  first
}

fn ids_of(readers: Table<ReaderId, Reader>) -> List<ReaderId> {
  claim every id: ReaderId {
    if readers.has(id) { result.has(id) }
  }

  readers.keys()
}

spec fn Feed.leaves_enough(self, first: Int, id: ReaderId, oldest: Int) -> Bool {
  reader = @readers.get(id) else return true
  reader.is_dismissed or reader.position < oldest or first <= reader.position
}

// ## Making room
// room.stet says when these are called.

// The size of the events that were held for the move that began from this mark. It includes those
// that came during the move, and any that an overlapping move had begun to release.
pub fn Feed.held_size(self, began: Mark) -> Int { @accepted_size - began.size }

// How many bytes a move has to leave spare, or memory is still short. If each move frees a little,
// the scanners could be partly refused forever. So once that has gone on, they need room for more
// than they had.
pub fn Feed.room_wanted(self, began: Mark) -> Size {
  if @short_moves > max_short_moves { 2 * @held_size(began) } else { 0 }
}

// Stops keeping the events that no reader needs. Returns true if `release` has any to free.
pub fn Feed.trim_log(edit self) -> Bool {
  // It cuts nobody off who wasn't already.
  claim every id: ReaderId { @leaves_enough(@keep_from, id, old @keep_from) }

  @keep_from = @first_needed(@keep_from)
  @log_start < @keep_from
}

// Where the events begin that count as unread or as held, for the move that began from this mark.
// Call `trim_log` first.
pub fn Feed.first_unread(self, began: Mark) -> Turn {
  if @keep_from < began.position { @log.at(@keep_from).turn() } else { (began.clock, 0) }
}

// Dismisses and returns the reader who keeps the most, unless the scanners have filled the memory.
// `stored` has the size of each kept subscription's notices, which can outlast its reader.
// `census_size` is the size of everyone's partial matches and notices, with their events up to
// `first_unread`.
pub fn Feed.dismiss_largest(
  edit self,
  edit tx: Tx,
  began: Mark,
  stored: Map<ReaderId, Int>,
  census_size: Int,
) -> ReaderId? {
  // The events that one reader hasn't read include those of any that's further on.
  spec held = size_of(old @accepted) - began.size
  spec keep_too_much = held <= census_size
    or any id: ReaderId { held <= census_size + (old self).unread_by(id, began) }

  // **Who gives way.** Together they keep no less than the held events, and it keeps the most.
  claim if result is some(id) {
    keep_too_much and (old self).share_of(id, began, stored) > 0 and every other: ReaderId {
      (old self).share_of(other, began, stored) <= (old self).share_of(id, began, stored)
    }
  }

  // Just that one is dismissed.
  claim every id: ReaderId {
    is_leaving(@readers, id)
      == (is_leaving(old @readers, id) or (result == id and (old @readers).has(id)))
  }

  // If they keep that much, one does give way, however little each has.
  claim every id: ReaderId {
    if keep_too_much and (old self).share_of(id, began, stored) > 0 {
      result is not none or any other: ReaderId { is_leaving(@readers, other) }
    }
  }

  // One who was dismissed earlier has to go first. It may be stuck in a write, and its partial
  // matches are only freed when it leaves.
  if has_any_leaving(@readers) {
    @readers.each((_, reader) => {
      if reader.is_dismissed { tx.wake_all(reader.interrupt) }
    })

    return none
  }

  if @held_size(began) > census_size + @most_unread(began) { return none }

  (id, _) = try @largest_reader(began, stored)
  if @readers.has(id) { @readers.at_to_edit(id).is_dismissed = true }
  tx.wake_all(news)
  id
}

fn has_any_leaving(readers: Table<ReaderId, Reader>) -> Bool {
  claim result == any id: ReaderId { is_leaving(readers, id) }

  readers.any((_, reader) => reader.is_dismissed)
}

// Returns the reader who keeps the most, and how much, or none if nobody keeps anything.
fn Feed.largest_reader(self, mark: Mark, stored: Map<ReaderId, Int>) -> (ReaderId, Int)? {
  claim if result is some((id, size)) { size > 0 and size == @share_of(id, mark, stored) }
  claim every id: ReaderId { @share_of(id, mark, stored) <= (result?.1 else 0) }

  var largest: (ReaderId, Int)? = none
  ids = ids_of(@readers) + stored.keys()
  for at, id in ids {
    invariant every each in ids[..at] { @share_of(each, mark, stored) <= (largest?.1 else 0) }

    size = @partials_size(id) + @unread_size(id, mark) + (stored.get(id) else 0)
    if size > (largest?.1 else 0) { largest = (id, size) }
  }

  largest
}

spec fn is_leaving(readers: Table<ReaderId, Reader>, id: ReaderId) -> Bool {
  readers.get(id) is some(reader) and reader.is_dismissed
}

spec fn Feed.share_of(self, id: ReaderId, mark: Mark, stored: Map<ReaderId, Int>) -> Int {
  (stored.get(id) else 0) + (@readers.get(id)?.partials_size else 0) + @unread_by(id, mark)
}

spec fn Feed.unread_by(self, id: ReaderId, mark: Mark) -> Int {
  reader = @readers.get(id) else return 0
  has_unread = @keep_from <= reader.position < mark.position
  if has_unread { mark.size - size_of(@released[..reader.position]) } else { 0 }
}

// The size of the events from before the mark that the log is keeping for the reader.
fn Feed.unread_size(self, id: ReaderId, mark: Mark) -> Int {
  reader = @readers.get(id) else return 0
  if reader.position < @keep_from or reader.position >= mark.position { return 0 }
  mark.size - reader.size_before
}

fn Feed.most_unread(self, mark: Mark) -> Int {
  claim result >= 0 and every id: ReaderId { @unread_by(id, mark) <= result }
  claim result == 0 or any id: ReaderId { @unread_by(id, mark) == result }

  var most = 0
  ids = ids_of(@readers)
  for at, id in ids {
    invariant most >= 0 and every each in ids[..at] { @unread_by(each, mark) <= most }
    invariant most == 0 or any each in ids[..at] { @unread_by(each, mark) == most }

    most = max(most, @unread_size(id, mark))
  }

  most
}

// ## Reading

// Why a reader can't go on.
pub type Cutoff = behind | memory

// The reader starts at the mark.
pub fn Feed.add_reader(edit self, interrupt: tasks.Notify) -> ReaderId {
  claim not (old @readers).has(result) and @readers.get(result)?.position == @mark.position

  @last_reader_id += 1
  id = ReaderId(@last_reader_id)
  @readers.put(id, Reader { interrupt, position: @mark.position, size_before: @mark.size })
  id
}

pub fn Feed.remove_reader(edit self, reader: ReaderId) { @readers.remove(reader) }

pub fn Feed.has_reader(self, reader: ReaderId) -> Bool { @readers.has(reader) }

pub fn Feed.is_dismissed(self, reader: ReaderId) -> Bool { @readers.at(reader).is_dismissed }

pub fn Feed.partials_size(self, reader: ReaderId) -> Int {
  @readers.get(reader)?.partials_size else 0
}

pub fn Feed.set_partials_size(edit self, reader: ReaderId, size: Int) {
  if @is_dismissed(reader) { fail Cutoff.memory }
  @readers.at_to_edit(reader).partials_size = size
}

// Returns the reader's next `max_count` events, or as many as it has left before the mark.
pub fn Feed.read(edit self, reader: ReaderId, mark: Mark, max_count: Size) -> List<Frozen<Event>> {
  require mark.clock <= @mark.clock

  // **No gaps.** A reader gets the released events from just where it left off, or else is cut off.
  spec start = (old @readers).get(reader)?.position else 0
  spec was_dismissed = is_leaving(old @readers, reader)
  claim (fails :memory) == was_dismissed
  claim (fails :behind) == (start < old @keep_from and not was_dismissed)
  claim if succeeds {
    @readers.get(reader)?.position == start + result.size
      and start + result.size <= @released.size
      and identical(result, @released[start..start + result.size])
  }

  claim every other: ReaderId {
    other == reader or @readers.get(other) == (old @readers).get(other)
  }

  // They're from before the mark, and if there are fewer than it asked for, no such event is still
  // to come.
  claim if succeeds {
    every event in result { event.scan.time < mark.clock }
  }

  claim if succeeds and result.size < max_count {
    every event in @accepted {
      if event.scan.time < mark.clock { @released[..start + result.size].count_of(event) > 0 }
    }
  }

  if @is_dismissed(reader) { fail Cutoff.memory }
  position = @readers.at(reader).position
  if position < @keep_from { fail Cutoff.behind }

  var batch = List<Frozen<Event>>()
  while batch.size < max_count
      and @log.get(position + batch.size) is some(event)
      and event.scan.time < mark.clock {
    invariant position + batch.size <= @mark.position
      and identical(batch, @released[position..position + batch.size])
    invariant every each in batch { each.scan.time < mark.clock }

    prove position + batch.size < @released.size
    prove identical(event, @released[position + batch.size])
    batch.push(event)
  }

  edit row = @readers.at_to_edit(reader)
  row.position += batch.size
  row.size_before += batch.sum(event => event.scan.size)
  batch
}
