// Shares the core between the subscribers and everyone else. The subscribers work in turns, and
// however many there are, their turns add up to one shift before all other tasks get to run.
import shared_state
import tasks
import ./feed { SharedFeed }

// A scanner's turn is much shorter, so a subscriber can keep up with a feed that sends as fast as
// it's able to.
const full_shift = 20ms

const min_turn = 500us

const turns_free = tasks.Notify.new()
const shift_over = tasks.Notify.new()

pub shared port Shifts = Rota { join, leave, try_turn, is_shift_over, begin_shift }

// In a lap, each subscriber that was waiting when it began has one turn. That can take many shifts.
pub type Rota {
  last_number: Int = 0,
  this_lap: Set<Int> = Set(),  // the places that are still waiting
  next_lap: Set<Int> = Set(),
  left: Duration = full_shift,  // of this shift, before the latest turn
  latest: Grant? = none,
}

type Grant { began: MonotonicTime, length: Duration }

unique type Place { number: Int } cleanup Shifts.leave(number)

pub fn Rota.new() -> Rota { Rota {} }

// Begins each shift, until it's canceled.
pub fn run() {
  while shift_over.wait_until(() => Shifts.is_shift_over()) {
    ended = Clock.monotonic()
    if tasks.sleep(0s) is not :woke { return }

    // While a CLOCK is releasing its events, the subscribers get half as long as the others took.
    is_releasing = shared_state.read(SharedFeed, state => state.mark.clock < state.clock)
    short_shift = min(max((Clock.monotonic() - ended) / 2, min_turn), full_shift)
    Shifts.begin_shift(if is_releasing { short_shift } else { full_shift })
  }
}

// Waits for a turn, and returns when that has to end. Returns none if the task is canceled, or the
// turn isn't wanted any more. In a crowd, a turn's length goes by its `weight`.
pub fn wait_for_turn(weight: Size, is_wanted: fn() -> Bool) -> MonotonicTime? {
  place = Place { number: Shifts.join() }
  loop {
    if Shifts.try_turn(place.number, weight, Clock.monotonic()) is some(end) { return end }

    // This mustn't just yield, or the runtime would put a busy scanner ahead of every keeper.
    if turns_free.wait() is not :woke or not is_wanted() { return none }
  }
}

fn Rota.join(edit self) -> Int {
  @last_number += 1
  @next_lap.add(@last_number)
  @last_number
}

fn Rota.leave(edit self, number: Int) {
  @this_lap.swap_remove(number)
  @next_lap.swap_remove(number)
  if @this_lap.is_empty() { turns_free.wake_all() }
}

fn Rota.try_turn(edit self, number: Int, weight: Size, now: MonotonicTime) -> MonotonicTime? {
  // Only one task runs at a time, so the latest turn has stopped. It needn't be given back, and so
  // one that's stuck in a write holds up nobody.
  if @latest.take() is some(turn) { @left -= min(now - turn.began, turn.length) }
  if @is_shift_over() {
    shift_over.wake_all()
    return none
  }

  if @this_lap.is_empty() { swap(edit @this_lap, edit @next_lap) }
  if not @this_lap.has(number) { return none }

  share = @left / (@this_lap.size + @next_lap.size)
  length = max(min(max(share, min_turn * weight), @left), min_turn)
  @latest = Grant { began: now, length }
  now + length
}

fn Rota.is_shift_over(self) -> Bool { @left <= 0s }

fn Rota.begin_shift(edit self, length: Duration) {
  @left = length
  turns_free.wake_all()
}
