fn south_of_home(distance: F64) -> Sighting? {
  sighting(islands.home.place().moved(180.0, distance))
}

test "a cloud shows first, then birds, and then the land" {
  expect south_of_home(12.0) is none
  expect south_of_home(11.0)?.sign == Sign.cloud
  expect south_of_home(7.0)?.sign == Sign.birds
  expect south_of_home(4.0)?.sign == Sign.land
  expect south_of_home(7.0)?.island == Island.oruma
}

test "no island's signs hide another's" {
  for a in Island.all {
    for b in Island.all {
      expect a == b or a.place().distance_to(b.place()) > 2.0 * Sign.cloud.reach
    }
  }
}
