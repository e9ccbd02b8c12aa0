// Where a subscriber's notices go.
import server/listener { EndReason }
import ./matcher { Notice }

pub trait Outlet {
  // Takes a notice without waiting. Returns true if `make_room` has to be called before the next.
  add(edit self, name: Str, notice: Notice) -> Bool

  // Deals with the notices that were added, and may wait. A connection passes them on to be
  // written. A keeper has stored them already, so if they don't fit, it ends the largest kept
  // subscriptions, which may be others or its own. It fails if the outlet has closed.
  make_room(edit self) fails EndReason

  // Lets go of anything that it's holding back, since others are about to have a turn.
  end_turn(edit self) fails EndReason

  // Whether it still wants notices.
  is_open(self) -> Bool
}
