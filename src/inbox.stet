// What a connection has read and not yet answered, in order.
import server/listener { EndReason }
import ./peak { Peak }
import ./protocol { Command }
import ./registry { Sent }
import ./room

const max_waiting = 128  // apart from ACKs

// The last two end the connection, so nothing is read after them.
pub type Input = command(Command) | malformed(reason: Text) | not_a_command | ended(EndReason)

// An ACK of each number from `first` to `last` is one item, so even millions take little room.
type Item = acks(Run) | other(Box<Input>)

type Run { name: Text, first: Int, last: Int }

pub type Inbox {
  items: Deque<Item> = Deque(),
  peak: Peak = Peak(),
  first_item: Int = 0,  // how many have been removed
  other_count: Size = 0,
  is_closed: Bool = false,
}

pub fn Inbox.new() -> Inbox { Inbox {} }

pub fn Inbox.is_empty(self) -> Bool { @items.is_empty() }

// Only ACKs that far outnumber their notices can fill it, since those would take memory and free
// none.
pub fn Inbox.has_room(self, unanswered_notices: fn() -> Int) -> Bool {
  if @is_closed or @other_count > max_waiting { return false }
  excess = @items.size - max_waiting - room.max_needless_acks()
  excess <= 0 or excess < 2 * unanswered_notices()
}

pub fn Inbox.add(edit self, take input: Input) {
  if input is :command(:acknowledge(name, number)) {
    if edit @items.last() is some(:acks(run)) and run.name == name and run.last == number - 1 {
      run.last = number
    } else {
      @items.push_back(:acks(Run { name, first: number, last: number }))
    }

    return
  }

  if input is :not_a_command | :ended(_) { @is_closed = true }
  @other_count += 1
  @items.push_back(:other(Box.of(input)))
}

pub fn Inbox.first(self) -> Input? {
  match try @items.first() {
    :acks(run) => Input.command(:acknowledge(run.name, run.first))
    :other(input) => input.value
  }
}

pub fn Inbox.first_ack(self) -> (Text, Int)? {
  if @items.first() is some(:acks(run)) { (run.name, run.first) } else { none }
}

pub fn Inbox.remove_first(edit self) {
  if edit @items[0] is :acks(run) and run.first < run.last {
    run.first += 1
    return
  }

  if @items.pop_front() is some(:other(_)) { @other_count -= 1 }
  @first_item += 1
  if @peak.has_passed(@items.size) { @items.shrink_to_fit() }
}

// Returns the highest number that the waiting ACKs of this name can free now, or 0. The search
// begins at `next_item`, which is left where the next search should begin.
pub fn Inbox.highest_ack(self, name: Str, sent: Sent, edit next_item: Int) -> Int {
  var highest = 0
  for at in max(next_item - @first_item, 0)..@items.size {
    next_item = @first_item + at  // The last one is looked at again, since a run can grow.
    match @items[at] {
      // It may ask for these notices again.
      :other(input) => if input.value is :command(:resume(resumed, _)) and resumed == name { break }
      :acks(run) => if run.name == name and run.first <= sent.ever {
        highest = max(highest, min(run.last, sent.here))
        if sent.here < min(run.last, sent.ever) { break }  // The rest are being sent again.
      }
    }
  }

  highest
}
