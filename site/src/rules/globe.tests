fn at(latitude: F64, longitude: F64) -> Place { Place { latitude, longitude } }

test "a distance takes the short way around the planet" {
  expect at(0.0, 350.0).distance_to(at(0.0, 20.0)).is_near(30.0, 1e-9)
  expect at(60.0, 0.0).distance_to(at(60.0, 180.0)).is_near(60.0, 1e-9)
}

test "holding the heading to a place reaches it" (from: i8, to: i8, eastward: i8) {
  goal = at(F64(to) / 2.0, F64(eastward))
  var place = at(F64(from) / 2.0, 0.0)
  heading = place.heading_to(goal)
  for _ in 0..2000 {
    if place.distance_to(goal) < 0.1 { break }
    place = place.moved(heading, 0.1)
  }

  expect place.distance_to(goal) < 0.1
}

test "the ice stops a run to either pole" {
  expect at(69.5, 10.0).moved(0.0, 1.0).latitude == 70.0
  expect at(-69.5, 10.0).moved(180.0, 1.0).latitude == -70.0
}
