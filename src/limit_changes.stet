// Changing a kept subscription's limit. Its keeper may be partway through a move of the clock. So a
// connection asks for the change, and the keeper makes it once it has finished, and answers with
// the time that it has reached.
//
// An UNSUBSCRIBE waits for the keeper too, but in another way (leaving.stet). It only reads what
// the keeper has reached, and a RESUME cancels it. A new limit is work that the keeper has to do,
// and once that's done the answer is owed, even after a RESUME or an UNSUBSCRIBE.
import ./feed { ReaderId }
import ./matcher { LimitTooLow }
import ./registry { Attachment, Kept }

pub shared port LimitChanges = LimitBoard { ask, asked_limit, answer, answer_for, forget }

// The new limit applies from this time, unless it was refused then.
pub data LimitAnswer { clock: Int, refusal: LimitTooLow? = none }

type LimitChange = asked(limit: Size) | answered(LimitAnswer)

pub type LimitBoard { changes: Map<Attachment, LimitChange> = Map() }

pub fn LimitBoard.new() -> LimitBoard { LimitBoard {} }

// ## For connections

// However the connection ends, its request is forgotten.
pub unique type LimitRequest { attachment: Attachment } cleanup LimitChanges.forget(attachment)

fn LimitBoard.ask(edit self, attachment: Attachment, limit: Size) -> LimitRequest {
  claim never uses Kept  // So it touches no stored notice or number.

  @changes[attachment] = :asked(limit)
  feed.news.wake_all()
  LimitRequest { attachment }
}

fn LimitBoard.answer_for(self, asker: Attachment) -> LimitAnswer? {
  if @changes.get(asker) is some(:answered(answer)) { answer } else { none }
}

fn LimitBoard.forget(edit self, asker: Attachment) {
  claim never uses Kept

  @changes.swap_remove(asker)
}

pub fn LimitRequest.answer(self) -> LimitAnswer? { LimitChanges.answer_for(@attachment) }

// No answer comes once the subscription has ended, or has been resumed elsewhere.
pub fn LimitRequest.is_pending(self) -> Bool {
  @answer() is none
    and Kept.latest_attachment(@attachment.id) == @attachment
    and Kept.is_matching(@attachment.id)
}

// ## For keepers

// Returns who is waiting for this keeper, and for what limit.
pub fn wanted(id: ReaderId) -> (Attachment, Size)? {
  claim if result is some((asker, limit)) {
    (last Kept.latest_attachment(id) returned latest and latest == asker)
      and (last LimitChanges.asked_limit(asker) returned asked and asked == limit)
  }

  latest = try Kept.latest_attachment(id)
  (latest, try LimitChanges.asked_limit(latest))
}

fn LimitBoard.asked_limit(self, asker: Attachment) -> Size? {
  claim if result is some(limit) { @changes.get(asker) == LimitChange.asked(limit) }

  if @changes.get(asker) is some(:asked(limit)) { limit } else { none }
}

fn LimitBoard.answer(edit self, asker: Attachment, answer: LimitAnswer) {
  claim never uses Kept

  @changes[asker] = :answered(answer)
  feed.news.wake_all()
}
