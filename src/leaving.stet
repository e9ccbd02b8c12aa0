// Where a kept subscription's UNSUBSCRIBE divides the matches that are sent from those that are
// counted. The keeper isn't told, and carries on in case the subscription is resumed instead.
// That's why this isn't a request to the keeper, as a new limit is (limit_changes.stet).

// How far a keeper has got. Each partial match from before `clock` has either ended, with any
// notice up to `last_number`, or is counted.
pub data Totals { clock: Int, last_number: Int = 0, partial_count: Size = 0 }

// An UNSUBSCRIBE takes the first totals that the keeper has at this time or later, and then no
// later notice is sent.
pub type Leaving = staying | awaiting(time: Int) | settled(Totals)

pub fn Leaving.settle(edit self, totals: Totals) {
  if self is :awaiting(time) and totals.clock >= time { self = :settled(totals) }
}

// Returns none until just the notices that go with the count have been sent.
pub fn Leaving.final_count(self, last_sent: Int) -> Size? {
  :settled(totals) = self else return none
  if last_sent == totals.last_number { totals.partial_count } else { none }
}
