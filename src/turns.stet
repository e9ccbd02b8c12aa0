// The order in which held events get their turns. It's a binary heap in a Table, so a draft of the
// feed copies it cheaply. shared_state's PriorityQueue does the same job, but has no claims.
import shared_state { Table, Visitor }

// An event's time and id. These sort by time, with ties in order of arrival.
pub type Turn = (Int, Int)

pub type Turns {
  pub readonly size: Size = 0,
  slots: Table<Int, Turn> = Table(),
  pub readonly items: ProofOnly<List<Turn>> = proof_only([]),
}
  claim @items.size == @size
  claim every at, item in @items { @slots.get(at) == item }
  claim every at in 1..@items.size { @items[(at - 1) / 2] <= @items[at] }

pub fn Turns.new() -> Turns { Turns {} }

pub fn Turns.visit(edit self, edit visitor: Visitor) {
  claim @items == old @items

  @slots.visit(edit visitor)
}

pub fn Turns.first(self) -> Turn? {
  claim result == @items.first()
  claim if result is some(first) {
    every item in @items { first <= item }
  }

  if @size == 0 { return none }
  proof root_is_least(@items)
  @slots.at(0)
}

proof fn root_is_least(items: [Turn]) {
  require every at in 1..items.size { items[(at - 1) / 2] <= items[at] }
  claim every item in items { items[0] <= item }

  if items.size > 1 { root_is_least(items[..items.size - 1]) }
}

// Whether `slots` has the items, apart from the one that belongs in the gap.
spec fn holds_all_but(gap: Int, slots: Table<Int, Turn>, items: [Turn]) -> Bool {
  every at, item in items { at == gap or slots.get(at) == item }
}

// Whether the gap's children could move up to fill it.
spec fn can_close(gap: Int, items: [Turn]) -> Bool {
  every at in 1..items.size {
    if gap > 0 and (at - 1) / 2 == gap { items[(gap - 1) / 2] <= items[at] }
  }
}

pub fn Turns.push(edit self, turn: Turn) {
  claim is_permutation(@items, old @items + [turn])

  // The turn belongs in the gap, which rises until its parent is no later.
  var gap = @size
  spec var items = @items + [turn]
  while gap > 0 {
    invariant items.size == old @size + 1 and 0 <= gap < items.size and items[gap] == turn
    invariant is_permutation(items, old @items + [turn])
    invariant holds_all_but(gap, @slots, items) and can_close(gap, items)
    invariant every at in 1..items.size { at == gap or items[(at - 1) / 2] <= items[at] }

    above = (gap - 1) / 2
    parent = @slots.at(above)
    if parent <= turn { break }
    @slots.put(gap, parent)
    spec items = items.with_item_at(gap, items[above]).with_item_at(above, turn)
    gap = above
  }

  @slots.put(gap, turn)
  @size += 1
  @items = proof_only(items)
}

pub fn Turns.remove_first(edit self) {
  require @size > 0
  claim is_permutation(@items + [(old @items)[0]], old @items)

  // The last turn belongs in the gap, which sinks until no child is earlier.
  size = @size - 1
  last = @slots.at(size)
  var gap = 0
  spec var items = @items.with_item_at(0, last).with_item_at(size, @items[0])
  while 2 * gap + 1 < size {
    invariant items.size == size + 1 and 0 <= gap < max(size, 1) and items[gap] == last
    invariant is_permutation(items, old @items) and items[size] == (old @items)[0]
    invariant holds_all_but(gap, @slots, items[..size]) and can_close(gap, items[..size])
    invariant every at in 1..size { (at - 1) / 2 == gap or items[(at - 1) / 2] <= items[at] }

    var below = 2 * gap + 1, child = @slots.at(below)
    if below + 1 < size {
      right = @slots.at(below + 1)
      if right < child { (below, child) = (below + 1, right) }
    }

    if last <= child { break }
    @slots.put(gap, child)
    spec items = items.with_item_at(gap, items[below]).with_item_at(below, last)
    gap = below
  }

  @slots.put(gap, last)
  @slots.remove(size)
  @size = size
  @items = proof_only(items[..size])
}
