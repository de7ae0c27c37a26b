expect bearing(359.7) == "north (0°)" and bearing(66.8) == "east-northeast (67°)"
expect compass(225.0) == "southwest" and compass(337.0) == "north-northwest"

test "port is to the left of the bow, even across north" {
  expect from_the_bow(10.0, 350.0) == "off the port bow"
  expect from_the_bow(350.0, 80.0) == "to starboard"
  expect from_the_bow(359.0, 2.0) == "dead ahead" and from_the_bow(90.0, 260.0) == "astern"
}

test "the lookout doesn't give away the name of an island that hasn't been found" {
  seen = Sighting { island: :kavu, sign: :land, bearing: 90.0, distance: 3.0 }
  expect lookout(seen, 90.0, [:oruma]) == "Land, dead ahead!"
  expect lookout(seen, 90.0, [:oruma, :kavu]) == "Kavu lies dead ahead."
}

test "the first day runs from dusk through the night to the afternoon" {
  dates = [7.1, 13.0, 18.0, 22.0, 27.0].map(hours => date(Voyage(hours: hours)))
  expect dates
    == ["Day 1, dusk", "Day 1, night", "Day 1, dawn", "Day 1, morning", "Day 2, afternoon"]
}
