// What a connection has read and not yet answered. Everything is answered in turn, but an ACK frees
// its notices ahead of that, or a backlog that kept another command waiting could overflow.
import server/listener { EndReason }
import ./outbox { BadNumber }
import ./peak { Peak }
import ./protocol { Command }
import ./registry { Attachment, Kept }
import ./room
import ./subscriber { SubscriptionError }

const max_waiting = 128  // apart from ACKs

// The last two end the connection, so nothing is read after them.
pub type Input = command(Command) | malformed(reason: Text) | not_a_command | ended(EndReason)

// An ACK of each number from `first` to `last` is one item, so even millions take little room.
type Item = acks(Run) | other(Box<Input>)

type Run { name: Text, first: Int, last: Int }

// How far a kept subscription's ACKs have got.
type Progress {
  attachment: Attachment,
  answered: Int,       // the highest number that a reply has accepted
  freed: Int,          // the highest that has taken effect
  next_item: Int = 0,  // The items before this have nothing more to free.
}

pub type Inbox {
  items: Deque<Item> = Deque(),
  peak: Peak = Peak(),
  first_item: Int = 0,  // how many have been removed
  other_count: Size = 0,
  is_closed: Bool = false,
  by_name: Map<Text, Progress> = Map(),
}

pub fn Inbox.new() -> Inbox { Inbox {} }

pub fn Inbox.is_empty(self) -> Bool { @items.is_empty() }

// Only ACKs that far outnumber their notices can fill it, since those would take memory and free
// none.
pub fn Inbox.has_room(self) -> Bool {
  if @is_closed or @other_count > max_waiting { return false }
  excess = @items.size - max_waiting - room.max_needless_acks()
  excess <= 0 or excess < 2 * @by_name.map((_, each) => each.unanswered()).sum()
}

// How many notices have been sent that no reply has yet said are acknowledged.
fn Progress.unanswered(self) -> Int { (Kept.sent(@attachment)?.ever else @freed) - @answered }

pub fn Inbox.add(edit self, take input: Input) {
  if input is :command(:acknowledge(name, number)) {
    if edit @items.last() is some(:acks(run)) and run.name == name and run.last == number - 1 {
      run.last = number
    } else {
      @items.push_back(:acks(Run { name, first: number, last: number }))
    }

    return
  }

  if input is :not_a_command | :ended(_) { @is_closed = true }
  @other_count += 1
  @items.push_back(:other(Box.of(input)))
}

pub fn Inbox.first(self) -> Input? {
  match try @items.first() {
    :acks(run) => Input.command(:acknowledge(run.name, run.first))
    :other(input) => input.value
  }
}

pub fn Inbox.remove_first(edit self) {
  if edit @items[0] is :acks(run) and run.first < run.last {
    run.first += 1
    return
  }

  if @items.pop_front() is some(:other(_)) { @other_count -= 1 }
  @first_item += 1
  if @peak.has_passed(@items.size) { @items.shrink_to_fit() }
}

// ## Acknowledging

// Call this when a KEEP or a RESUME has succeeded, and `forget` after an UNSUBSCRIBE.
pub fn Inbox.follow(edit self, name: Str, attachment: Attachment, acknowledged: Int) {
  @by_name[name] = Progress { attachment, answered: acknowledged, freed: acknowledged }
}

pub fn Inbox.forget(edit self, name: Str) { @by_name.swap_remove(name) }

// Frees the notices that have been sent, and that the waiting ACKs cover.
pub fn Inbox.free_acknowledged(edit self) {
  if @is_empty() {
    return @by_name.retain((_, each) => Kept.is_attached(each.attachment))
  }

  for name, edit progress in @by_name { progress.free(name, @items, @first_item) }
}

fn Progress.free(edit self, name: Str, items: Deque<Item>, first_item: Int) {
  sent = Kept.sent(@attachment) else return
  for at in max(@next_item - first_item, 0)..items.size {
    @next_item = first_item + at  // The last one is looked at again, since a run can grow.
    match items[at] {
      // It may ask for these notices again.
      :other(input) => if input.value is :command(:resume(resumed, _)) and resumed == name { break }
      :acks(run) => if run.name == name and run.first <= sent.ever {
        @freed = max(@freed, min(run.last, sent.here))
        if sent.here < min(run.last, sent.ever) { break }  // The rest are being sent again.
      }
    }
  }

  Kept.acknowledge(@attachment, @freed) catch _ { panic("these were sent, and it's attached") }
}

// Carries out an ACK in its turn, as if none of the later ones had taken effect.
pub fn Inbox.acknowledge(edit self, name: Str, number: Int) {
  edit progress = @by_name.get(name) else fail SubscriptionError.unknown_name
  has_taken_effect =
    progress.answered < progress.freed and progress.answered <= number <= progress.freed
  if not has_taken_effect {
    Kept.acknowledge(progress.attachment, number) catch BadNumber(_) {
      fail BadNumber { acknowledged: progress.answered }
    }

    progress.freed = number
  }

  progress.answered = number
}
