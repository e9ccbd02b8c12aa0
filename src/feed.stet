// The state that all connections share. Events are held until the clock passes them, and then go
// into a log in order of time. Each subscriber reads the log at its own pace, so the feed never
// waits for one.
import shared_state { Queue, SharedState, Table, Tx, Visitor }
import tasks
import ./events { Event, Scan }
import ./held { Held }
import ./syntax { Seconds }

pub const clock_moved = tasks.Notify.new()

pub shared port SharedFeed = SharedState<Feed>

pub type ReaderId = distinct Int

// A place in the log. The events before `position` are exactly those from before `clock`.
pub data Mark { position: Int, clock: Seconds }

pub type Feed {
  max_held: Size = 250_000,
  // how many events a reader may still have to read when the clock moves
  max_backlog: Size = 250_000,

  clock: Seconds = 0,  // No event from before this time is accepted.

  // How far readers may go. It trails the clock only while a move's events are being released.
  pub readonly mark: Mark = Mark { position: 0, clock: 0 },
  last_event_id: Int = 0,

  held: Held = Held(),

  // A position counts all the events that have ever been in the log.
  log: Queue<Frozen<Event>> = Queue(),
  log_start: Int = 0,
  positions: Table<ReaderId, Int> = Table(),
  last_reader_id: Int = 0,
}
  claim every id: Int {
    if @held.by_id.has(id) { id <= @last_event_id }
  }

fn Feed.visit_tables(edit self, edit visitor: Visitor) {
  @held.visit(edit visitor)
  @log.visit(edit visitor)
  @positions.visit(edit visitor)
}

pub fn new() -> SharedState<Feed> { shared_state.new(Feed {}, Feed.visit_tables) }

// ## Writing

pub type Refusal = late(clock: Seconds) | full

// Returns the event's id. A scanner that lost the reply can send its scan again, and gets the same
// id. Once the first copy is no longer held, the second is late, so it's never logged twice.
pub fn Feed.publish(edit self, scan: Frozen<Scan>, has_memory: Bool = true) -> Int {
  if scan.time < @clock { fail Refusal.late(@clock) }
  if @held.id_of(scan) is some(id) { return id }
  if @held.size() >= @max_held or not has_memory { fail Refusal.full }

  @last_event_id += 1
  @held.add(Frozen.of(Event { id: @last_event_id, scan }))
  @last_event_id
}

// Follow this by calling `release` until it returns true.
pub fn Feed.move_clock(edit self, time: Seconds) {
  if time < @clock { fail Refusal.late(@clock) }
  @clock = time
  @trim_log()
}

// Logs up to `max_count` of the events that the clock has passed. If it runs out of them, it lets
// the readers go on, and returns true.
pub fn Feed.release(edit self, edit tx: Tx, max_count: Size) -> Bool {
  for _ in 0..max_count {
    event = @held.pop_before(@clock) else {
      @mark = Mark { position: @log_start + @log.size(), clock: @clock }
      tx.wake_all(clock_moved)
      return true
    }

    @log.push_back(event)
  }

  false
}

// Drops the events that only readers who are too far behind have yet to read. It measures from
// the mark, so a reader who has kept up can't be left behind by one large move.
fn Feed.trim_log(edit self) {
  end = @mark.position
  var keep_from = end
  @positions.each((_, position) => {
    if end - position <= @max_backlog { keep_from = min(keep_from, position) }
  })

  while @log_start < keep_from {
    @log.pop_front()
    @log_start += 1
  }
}

// ## Reading

pub data FellBehind {}

// The reader starts at the mark.
pub fn Feed.add_reader(edit self) -> ReaderId {
  @last_reader_id += 1
  @positions.put(ReaderId(@last_reader_id), @mark.position)
  ReaderId(@last_reader_id)
}

pub fn Feed.remove_reader(edit self, reader: ReaderId) { @positions.remove(reader) }

// Returns the reader's next `max_count` events, or as many as it has left before the mark.
pub fn Feed.read(edit self, reader: ReaderId, mark: Mark, max_count: Size) -> List<Frozen<Event>> {
  position = @positions.at(reader)
  if position < @log_start { fail FellBehind {} }

  end = min(mark.position, position + max_count)
  var batch = List<Frozen<Event>>()
  for at in position..end {
    batch.push(@log.get(at - @log_start) else panic("the mark is in the log"))
  }

  @positions.put(reader, position + batch.size)
  batch
}
