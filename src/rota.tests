// Each subscriber asks over and over, and uses all of any turn that it's given.
test "busy subscribers take turns, and have one shift of work between them" {
  (count, weight) = (each(1, 2, 7, 100), each(0, 3, 1000))
  var rota = Rota {}, now = Clock.monotonic(), turns = List.filled(count, 0)
  var places = List.filled_by(count, _ => rota.join())
  for _ in 0..50 {
    began = now
    while not rota.is_shift_over() {
      for at, edit place in places {
        now = rota.try_turn(place, weight, now) else continue
        turns[at] += 1
        rota.leave(place)
        place = rota.join()
      }
    }

    expect 19ms < now - began < 21ms
    expect turns.all(taken => turns[0] - 1 <= taken <= turns[0])
    rota.begin_shift(full_shift)
  }
}

test "a turn that ends early leaves the rest of the shift to others" {
  var rota = Rota {}
  began = Clock.monotonic()
  for elapsed in 0..=20 {
    place = rota.join()
    expect (rota.try_turn(place, 1, began + 1ms * elapsed) is none) == (elapsed == 20)
    rota.leave(place)
  }
}
