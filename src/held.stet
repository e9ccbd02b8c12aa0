// The events that are waiting for the clock. They can be found by what they say, and leave in
// order.
import shared_state { Table, Visitor }
import ./events { Event, Scan }
import ./turns { Turns }

pub type Held {
  pub readonly by_id: Table<Int, Frozen<Event>> = Table(),
  ids: Table<Frozen<Scan>, Int> = Table(),
  pub readonly order: Turns = Turns(),
}
  // Both indexes have each event once, and nothing else.
  claim every id: Int {
    if @by_id.get(id) is some(event) {
      event.id == id and @ids.get(event.scan) == id and @order.items.count_of(event.turn()) == 1
    }
  }
  claim every turn in @order.items {
    @by_id.get(turn.1) is some(event) and event.scan.time == turn.0
  }
  claim every scan: Frozen<Scan> {
    if @ids.get(scan) is some(id) { @by_id.get(id) is some(event) and event.scan == scan }
  }

pub fn Held.new() -> Held {
  claim every id: Int { result.by_id.get(id) is none }

  Held {}
}

pub fn Held.visit(edit self, edit visitor: Visitor) {
  claim every id: Int { identical(@by_id.get(id), (old @by_id).get(id)) }

  @by_id.visit(edit visitor)
  @ids.visit(edit visitor)
  @order.visit(edit visitor)
}

pub fn Held.size(self) -> Size { @order.size }

// Finds the event that says the same as the scan.
pub fn Held.id_of(self, scan: Frozen<Scan>) -> Int? {
  claim every id: Int {
    (result == id) == (@by_id.get(id) is some(event) and event.scan == scan)
  }

  @ids.get(scan)
}

spec fn keeps_others(id: Int, before: Held, after: Held) -> Bool {
  every other: Int {
    other == id or identical(after.by_id.get(other), before.by_id.get(other))
  }
}

pub fn Held.add(edit self, event: Frozen<Event>) {
  proved require @by_id.get(event.id) is none and @id_of(event.scan) is none
  claim identical(@by_id.get(event.id), some(event)) and keeps_others(event.id, old self, self)
  claim @size() == (old self).size() + 1

  @by_id.put(event.id, event)
  @ids.put(event.scan, event.id)
  @order.push(event.turn())
}

// Removes the earliest event, if it's from before `time`.
pub fn Held.pop_before(edit self, time: Int) -> Frozen<Event>? {
  claim if result is some(event) {
    identical((old @by_id).get(event.id), some(event))
      and event.scan.time < time
      and @by_id.get(event.id) is none
      and keeps_others(event.id, old self, self)
      and @size() == (old self).size() - 1
      and every id: Int {
        if @by_id.get(id) is some(other) { event.turn() < other.turn() }
      }
  } else {
    identical(self, old self) and every id: Int {
      if @by_id.get(id) is some(other) { time <= other.scan.time }
    }
  }

  (earliest, id) = try @order.first()
  if earliest >= time { return none }
  event = copy @by_id.at(id)
  @by_id.remove(id)
  @ids.remove(event.scan)
  @order.remove_first()
  event
}
