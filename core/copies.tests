import ./geometry { Place }

test "a copy is refused on another's surface or track" {
  var copies = Copies()
  copies.add(Place(0, 5, 0))
  expect not copies.try_add(Place(0, 6, 1)) and not copies.try_add(Place(1, 5, 1))
  expect copies.try_add(Place(1, 6, 0))
  expect copies.all() == [Place(0, 5, 0), Place(1, 6, 0)] and copies.extras() == 1
}

test "each copy goes in the middle of the widest gap" {
  var copies = Copies()
  copies.add(Place(0, 70, 0))
  for surface in 1..4 { copies.add(Place(surface, copies.farthest_track(100), 0)) }
  expect copies.all().map(place => Int(place.track)) == [70, 20, 95, 45]
}
