// Where a subscriber's notices go.
import server/listener { EndReason }
import ./matcher { Notice }

pub trait Outlet {
  // Takes a notice without waiting. Any text that's left in `unsent` is later passed to `deliver`.
  // Returns true if that has to be called before more is added.
  add(edit self, name: Str, notice: Notice, edit unsent: Text) -> Bool

  deliver(edit self, unsent: Str) fails EndReason

  // Lets go of anything that it's holding back, since others are about to have a turn.
  end_turn(edit self) fails EndReason

  // Whether it still wants notices.
  is_open(self) -> Bool
}
