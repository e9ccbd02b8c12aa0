// The kept subscriptions that are attached to one connection, and how far each one's ACKs have got.
import ./inbox { Inbox }
import ./link { max_unsent_size }
import ./outbox { BadNumber }
import ./protocol
import ./registry { Attachment, Kept }
import ./subscriber { SubscriptionError }

type Progress {
  attachment: Attachment,
  answered: Int,       // the highest number that a reply has accepted
  freed: Int,          // the highest that has taken effect
  next_item: Int = 0,  // The inbox's items before this have nothing more to free.

  // The client has been sent DETACHED. It's only remembered for the waiting ACKs that had already
  // taken effect, which still get their OK.
  is_detached: Bool = false,
}

pub type Attachments { by_name: Map<Text, Progress> = Map() }

pub fn Attachments.new() -> Attachments { Attachments {} }

// As far as the client has been told. Another connection may have resumed it since.
pub fn Attachments.get(self, name: Str) -> Attachment? {
  progress = try @by_name.get(name)
  if progress.is_detached { none } else { progress.attachment }
}

pub fn Attachments.has(self, name: Str) -> Bool { @get(name) is not none }

pub fn Attachments.count(self) -> Size { @by_name.count((_, each) => not each.is_detached) }

pub fn Attachments.is_empty(self) -> Bool { @by_name.all((_, each) => each.is_detached) }

pub fn Attachments.names(self) -> List<Text> {
  @by_name.filter_map((name, each) => if each.is_detached { none } else { copy name })
}

pub fn Attachments.add(edit self, name: Str, attachment: Attachment, acknowledged: Int) {
  @by_name[name] = Progress { attachment, answered: acknowledged, freed: acknowledged }
}

pub fn Attachments.remove(edit self, name: Str) { @by_name.swap_remove(name) }

// ## Sending

// That one has been resumed elsewhere is news too.
pub fn Attachments.has_news(self) -> Bool {
  @by_name.any(
    (_, each) => not each.is_detached and (Kept.sent(each.attachment)?.has_more else true)
  )
}

// Whether there may still be anything to send from before this time.
pub fn Attachments.owes(self, time: Int) -> Bool {
  @by_name.any((_, each) => not each.is_detached and Kept.owes(each.attachment, time))
}

pub fn Attachments.has_sent(self, name: Str, number: Int) -> Bool {
  @get(name) is some(attachment) and Kept.sent(attachment) is some(sent) and number <= sent.here
}

// Returns about one write's worth of a subscription's news, which then counts as sent.
pub fn Attachments.next_batch(edit self, name: Str) -> Text {
  edit progress = @by_name[name]
  if Kept.sent(progress.attachment) is none {
    progress.is_detached = true
    return "DETACHED {name}\n"
  }

  var text = ""
  while text.size < max_unsent_size
      and Kept.send_next(progress.attachment) is some((number, entry)) {
    text.add(protocol.entry_text(name, number, entry))
  }

  text
}

// ## Acknowledging
// Everything is answered in turn, but an ACK frees its notices ahead of that, or a backlog that
// kept another command waiting could overflow.

// How many notices have been sent that no reply has yet said are acknowledged.
pub fn Attachments.unanswered(self) -> Int {
  @by_name
    .map((_, each) => (Kept.sent(each.attachment)?.ever else each.freed) - each.answered)
    .sum()
}

// Frees the notices that have been sent, and that the waiting ACKs cover.
pub fn Attachments.free_acknowledged(edit self, inbox: Inbox) {
  if inbox.is_empty() { return @by_name.retain((_, each) => not each.is_detached) }

  for name, edit each in @by_name {
    sent = Kept.sent(each.attachment) else continue
    each.freed = max(each.freed, inbox.highest_ack(name, sent, edit each.next_item))
    Kept.acknowledge(each.attachment, each.freed) catch _ {
      panic("these were sent, and it's attached")
    }
  }
}

// Carries out an ACK in its turn, as if none of the later ones had taken effect.
pub fn Attachments.acknowledge(edit self, name: Str, number: Int) {
  edit progress = @by_name.get(name) else fail SubscriptionError.unknown_name
  has_taken_effect =
    progress.answered < progress.freed and progress.answered <= number <= progress.freed
  if not has_taken_effect {
    Kept.acknowledge(progress.attachment, number) catch BadNumber(_) {
      fail BadNumber { acknowledged: progress.answered }
    }

    progress.freed = number
  }

  progress.answered = number
}
