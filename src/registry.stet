// The kept subscriptions. A keeper adds each one's notices to its outbox, and the connection that
// it's attached to sends them on. Neither waits for the other.
import ./feed { ReaderId }
import ./leaving { Leaving, Totals }
import ./matcher { Notice }
import ./outbox { BadNumber, Ending, Entry, Outbox }
import ./protocol { Request }
import ./subscriber { SubscriptionError }
import ./turns { Turn }

const max_kept = 100

pub shared port Kept = Registry {
  // for connections
  names,
  keep,
  resume,
  acknowledge,
  begin_leaving,
  remove,
  sent,
  owes,
  send_next,

  // for keepers
  take_job,
  is_matching,
  latest_attachment,
  add,
  reach,
  end,

  // for measuring memory
  count,
  stored_sizes,
  overhead,
  samples_before,
}

// What a keeper is to match. A kept subscription is known by the id of its reader in the feed.
pub data Job { id: ReaderId, clock: Int, request: Request }

// What a connection holds of a kept subscription. It's good until that's next resumed, so a
// connection that ends has nothing to give back.
pub type Attachment { pub readonly id: ReaderId, resume_count: Int }

type Row {
  name: Text,
  outbox: Outbox = Outbox(),
  resume_count: Int = 0,
  totals: Totals,  // The outbox has had all the notices from before their time.
  leaving: Leaving = :staying,
}

fn Row.final_count(self) -> Size? { @leaving.final_count(@outbox.position) }

fn Row.next_entry(self) -> read Frozen<Entry>? {
  if @final_count() is none { @outbox.next_entry() } else { none }
}

fn Row.settle(edit self) {
  if @outbox.ending is none { @leaving.settle(@totals) }
}

pub type Registry {
  rows: Map<ReaderId, Row> = Map(),
  jobs: Deque<Job> = Deque(),  // that no keeper has taken yet
}
  claim @rows.size <= 100
  claim every id, row in @rows {
    every other_id, other in @rows { id == other_id or row.name != other.name }
  }

  // No attachment is good again once it's been replaced, and no outbox loses its past.
  claim every method {
    every id, before in old @rows {
      if @rows.get(id) is some(after) {
        before.resume_count <= after.resume_count and after.outbox.follows(before.outbox)
      }
    }
  }

  // Only a RESUME has anything sent again.
  claim every method except [resume] {
    every id, before in old @rows {
      if @rows.get(id) is some(after) { before.outbox.position <= after.outbox.position }
    }
  }

  // Only these methods touch a stored notice or its number.
  claim every method except [keep, resume, acknowledge, remove, add, end, send_next] {
    every id, before in old @rows {
      @rows.get(id) is some(after) and identical(after.outbox, before.outbox)
    }
  }

pub fn Registry.new() -> Registry { Registry {} }

fn Registry.id_of(self, name: Str) -> ReaderId? {
  claim every id: ReaderId {
    (result == id) == (@rows.get(id) is some(row) and row.name == name)
  }

  for id, row in @rows {
    if row.name == name { return id }
  }

  none
}

fn Registry.is_attached(self, attachment: Attachment) -> Bool {
  @rows.get(attachment.id)?.resume_count == attachment.resume_count
}

// ## For connections

fn Registry.names(self) -> List<Text> { @rows.map((_, row) => copy row.name).sorted() }

// `objection` is the connection's own reason to refuse a subscription of that name, if it has one.
fn Registry.keep(edit self, take job: Job, objection: SubscriptionError?) -> Attachment
    fails SubscriptionError {
  require not @rows.has(job.id)  // The feed never gives an id twice.

  claim fails
    == ((old self).id_of(old job.request.name) is not none
      or objection is not none
      or old @rows.size == 100)
  claim if fails { identical(self, old self) }
  claim every id: ReaderId {
    id == old job.id or identical(@rows.get(id), (old @rows).get(id))
  }

  if @id_of(job.request.name) is not none { fail SubscriptionError.name_taken }
  if objection is some(error) { fail error }
  if @rows.size >= max_kept { fail SubscriptionError.too_many }

  id = job.id
  @rows[id] = Row { name: job.request.name, totals: Totals { clock: job.clock } }
  @jobs.push_back(job)
  feed.news.wake_all()
  Attachment { id, resume_count: 0 }
}

fn Registry.resume(edit self, name: Str, number: Int, objection: SubscriptionError?) -> Attachment
    fails SubscriptionError | BadNumber {
  // **The latest one wins.**
  claim if succeeds {
    @is_attached(result)
      and @rows[result.id].name == name
      and result.resume_count > (old @rows)[result.id].resume_count
  }

  claim if fails {
    every id: ReaderId { identical(@rows.get(id), (old @rows).get(id)) }
  }

  id = @id_of(name) else fail SubscriptionError.unknown_name
  if objection is some(error) { fail error }

  edit row = @rows[id]
  row.outbox.rewind(number)
  row.resume_count += 1
  row.leaving = :staying
  feed.news.wake_all()
  Attachment { id, resume_count: row.resume_count }
}

fn Registry.acknowledge(edit self, attachment: Attachment, number: Int)
    fails SubscriptionError | BadNumber {
  claim if succeeds { (old self).is_attached(attachment) }

  if not @is_attached(attachment) { fail SubscriptionError.unknown_name }
  @rows[attachment.id].outbox.acknowledge(number)
}

fn Registry.begin_leaving(edit self, attachment: Attachment, time: Int) {
  if not @is_attached(attachment) { return }
  edit row = @rows[attachment.id]
  row.leaving = :awaiting(time)
  row.settle()
}

// Returns how many partial matches ended with the subscription. Call `begin_leaving` first, and
// send all that it `owes`. Then it only lacks a final count if it has said that it ended.
fn Registry.remove(edit self, attachment: Attachment) -> Size fails SubscriptionError {
  claim succeeds == (old self).is_attached(attachment)
  claim every id: ReaderId {
    if succeeds and id == attachment.id {
      not @rows.has(id)
    } else {
      identical(@rows.get(id), (old @rows).get(id))
    }
  }

  if not @is_attached(attachment) { fail SubscriptionError.unknown_name }
  row = @rows.swap_remove(attachment.id) else panic("one that's attached has a row")
  feed.news.wake_all()
  row.final_count() else 0
}

pub data Sent {
  here: Int,       // the number of the last notice that was sent since the latest RESUME
  ever: Int,       // and of the last that was ever sent
  has_more: Bool,  // that can be sent now
}

// Returns none if the subscription has been resumed elsewhere.
fn Registry.sent(self, attachment: Attachment) -> Sent? {
  row = try @rows.get(attachment.id)
  if row.resume_count != attachment.resume_count { return none }
  has_more = row.next_entry() is not none
  Sent { here: row.outbox.position, ever: row.outbox.ever_sent, has_more }
}

// Whether there may still be anything to send from before this time.
fn Registry.owes(self, attachment: Attachment, time: Int) -> Bool {
  if not @is_attached(attachment) { return true }
  row = @rows[attachment.id]
  entry = row.next_entry() else return row.outbox.ending is none and row.totals.clock < time
  match entry.value {
    :notice(notice) => notice.time() < time or row.leaving is not :staying
    :ended(_) => true
  }
}

fn Registry.send_next(edit self, attachment: Attachment) -> (Int, Frozen<Entry>)? {
  claim if not (old self).is_attached(attachment) { result is none and identical(self, old self) }

  if not @is_attached(attachment) or @rows[attachment.id].next_entry() is none { return none }
  @rows[attachment.id].outbox.send_next()
}

// ## For keepers

fn Registry.take_job(edit self) -> Job? { @jobs.pop_front() }

fn Registry.is_matching(self, id: ReaderId) -> Bool {
  @rows.get(id) is some(row) and row.outbox.ending is none
}

fn Registry.latest_attachment(self, id: ReaderId) -> Attachment? {
  claim if result is some(latest) { latest.id == id and @is_attached(latest) }

  Attachment { id, resume_count: (try @rows.get(id)).resume_count }
}

// The keeper wakes the connection when its turn ends.
fn Registry.add(edit self, id: ReaderId, take notice: Notice) {
  edit row = @rows.get(id) else return
  row.outbox.add(notice)
}

// Says that all the notices from before this time have been added.
fn Registry.reach(edit self, id: ReaderId, clock: Int, partial_count: Size) {
  edit row = @rows.get(id) else return
  row.totals = Totals { clock, last_number: row.outbox.last_number(), partial_count }
  row.settle()
  feed.news.wake_all()
}

// Does nothing unless the reader is a kept subscription's.
fn Registry.end(edit self, id: ReaderId, reason: Ending) {
  edit row = @rows.get(id) else return
  row.outbox.end(reason)
  feed.news.wake_all()
}

// ## For measuring memory

fn Registry.count(self) -> Size { @rows.size }

fn Registry.stored_sizes(self) -> Map<ReaderId, Int> {
  Map.of_pairs(@rows.map((id, row) => (id, row.outbox.size)))
}

// What the stored notices take, apart from their events.
fn Registry.overhead(self) -> Int {
  @rows.map((_, row) => row.outbox.count()).sum() * outbox.entry_overhead
}

fn Registry.samples_before(self, end: Turn) -> Set<Int> {
  var ids = Set<Int>()
  for _, row in @rows { row.outbox.add_samples(end, edit ids) }

  ids
}
