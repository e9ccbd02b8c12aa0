// A kept subscription's numbered notices, from when they're due until they're acknowledged.
import ./census
import ./matcher { Notice }
import ./peak { Peak }
import ./turns { Turn }

pub const entry_overhead = 100  // in bytes, roughly

// Why a kept subscription has stopped matching.
pub type Ending = unacked | behind | memory

// An entry shares its events with the feed and other subscriptions, so it adds little to memory.
pub type Entry = notice(Notice) | ended(Ending)

pub data BadNumber { acknowledged: Size }

pub type Outbox {
  max_unacked: Size = 500_000,
  stored: Deque<Frozen<Entry>> = Deque(),
  peak: Peak = Peak(),
  pub readonly size: Int = 0,  // of what's stored, roughly
  pub readonly ending: Ending? = none,

  // Each of these is the number of the last entry of its kind, or 0.
  freed: Size = 0,
  acknowledged: Size = 0,
  pub readonly ever_sent: Size = 0,
  pub readonly position: Size = 0,  // The next entry to be sent comes after this one.

  history: ProofOnly<List<Frozen<Entry>>> = proof_only([]),  // every entry, by its number less 1
}
  // **A number has one entry,** for good.
  claim every method { (old @history).is_prefix_of(@history) }
  claim @history.size == @freed + @stored.size
  claim every at in 0..@stored.size { identical(@stored[at], @history[@freed + at]) }

  // **It's stored until it's acknowledged,** unless all but the last were dropped for memory.
  claim @freed == @acknowledged
    or (@ending == :memory and @acknowledged < @freed and @stored.size == 1)

  // One that has ended says so, in its last entry.
  claim if @ending is some(reason) { @history.last() is some(entry) and is_end(entry, reason) }

  // **Nothing comes again** unless it's asked for, and nothing that's acknowledged ever does.
  claim @acknowledged <= @position <= @ever_sent <= @history.size
  claim every method { old @acknowledged <= @acknowledged }
  claim every method except [rewind] { old @position <= @position }
  claim every method except [acknowledge, rewind] { @acknowledged == old @acknowledged }
  claim every method except [send_next] { @ever_sent == old @ever_sent }

spec fn is_end(entry: Frozen<Entry>, reason: Ending) -> Bool {
  entry.value is :ended(given) and given == reason
}

spec fn ends_now(before: Outbox, after: Outbox, reason: Ending) -> Bool {
  after.ending == reason and after.history.size == before.history.size + 1
}

pub spec fn Outbox.follows(self, earlier: Outbox) -> Bool {
  earlier.history.is_prefix_of(@history) and earlier.acknowledged <= @acknowledged
}

pub fn Outbox.new() -> Outbox { Outbox {} }

pub fn Outbox.count(self) -> Size { @stored.size }

pub fn Outbox.last_number(self) -> Int { @freed + @stored.size }

// A notice counts all of its events, even those that another has too.
fn Entry.size(self) -> Int {
  :notice(notice) = self else return 0
  var size = entry_overhead
  notice.each_event(event => { size += event.scan.size })
  size
}

// Adds the ids of the census's samples that are in stored notices, and come before `end`.
pub fn Outbox.add_samples(self, end: Turn, edit ids: Set<Int>) {
  for entry in @stored {
    :notice(notice) = entry.value else continue
    notice.each_event(event => {
      if census.is_sample(event) and event.turn() < end { ids.add(event.id) }
    })
  }
}

// ## Storing

pub fn Outbox.add(edit self, take notice: Notice) {
  // **No silent gaps.** The notice takes the next number, or else the subscription has ended.
  claim if old @ending is not none {
    identical(self, old self)
  } else if old @history.size - old @acknowledged < old @max_unacked {
    @ending is none
      and @history.size == old @history.size + 1
      and @history[old @history.size].value is :notice(added)
      and identical(added, old notice)
  } else {
    ends_now(old self, self, :unacked)
  }

  if @ending is not none { return }
  if @stored.size >= @max_unacked { return @end(:unacked) }

  entry = Frozen.of(Entry.notice(notice))
  @size += entry.size()
  @history = proof_only(@history + [entry])
  @stored.push_back(entry)
  @peak.note(@stored.size)  // One ACK can free them all.
}

pub fn Outbox.end(edit self, reason: Ending) {
  // Only memory can end it a second time.
  claim if old @ending is none or (reason is :memory and old @ending != :memory) {
    ends_now(old self, self, reason) and if reason is :memory { @stored.size == 1 and @size == 0 }
  } else {
    identical(self, old self)
  }

  if @ending == :memory { return }
  if reason is :memory {
    @freed += @stored.size
    @stored = Deque()
    @size = 0
  } else if @ending is not none {
    return
  }

  entry = Frozen.of(Entry.ended(reason))
  @history = proof_only(@history + [entry])
  @stored.push_back(entry)
  @ending = reason
}

// ## Sending

fn Outbox.next_number(self) -> Int { max(@position, @freed) + 1 }

pub fn Outbox.next_entry(self) -> read Frozen<Entry>? { @stored.get(@next_number() - 1 - @freed) }

// Returns the next entry with its number, and counts it as sent.
pub fn Outbox.send_next(edit self) -> (Int, Frozen<Entry>)? {
  claim (result is none) == (old @position == old @history.size)

  // **In order.** None is skipped, except just before the news that they were dropped.
  claim if result is some((number, entry)) {
    old @position < number <= @history.size
      and identical(entry, @history[number - 1])
      and (number == old @position + 1 or is_end(entry, :memory))
      and @position == number
      and @ever_sent == max(old @ever_sent, number)
  } else {
    identical(self, old self)
  }

  entry = copy (try @next_entry())
  @position = @next_number()
  @ever_sent = max(@ever_sent, @position)
  (@position, entry)
}

pub fn Outbox.acknowledge(edit self, number: Int) {
  claim succeeds == (old @acknowledged <= number <= old @ever_sent)
  claim if succeeds {
    @acknowledged == number and @position == max(old @position, number)
  } else {
    identical(self, old self)
  }

  if not (@acknowledged <= number <= @ever_sent) { fail BadNumber { acknowledged: @acknowledged } }

  while @freed < number {
    entry = @stored.pop_front() else panic("what has been sent is stored until it's freed")
    @size -= entry.size()
    @freed += 1
  }

  if @peak.has_passed(@stored.size) { @stored.shrink_to_fit() }
  @acknowledged = number
  @position = max(@position, number)
}

// Acknowledges the entries up to this number, and has the rest sent again.
pub fn Outbox.rewind(edit self, number: Int) {
  claim succeeds == (old @acknowledged <= number <= old @ever_sent)
  claim if succeeds {
    @acknowledged == number and @position == number
  } else {
    identical(self, old self)
  }

  @acknowledge(number)
  @position = @acknowledged
}
