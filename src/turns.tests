// A step pushes a turn, or removes the first if it has none.
test "turns come out as they would from a sorted list" (steps: List<(u8, u8)?>) {
  var turns = Turns(), model = List<Turn>()
  for step in steps {
    if step is some((time, id)) {
      turns.push((time, id))
      model.push((time, id))
      model.sort()
    } else if not model.is_empty() {
      turns.remove_first()
      model.remove(0)
    }

    expect turns.first() == model.first() and turns.size == model.size
  }
}
