expect bearing(359.7) == "north (0°)" and bearing(66.8) == "east-northeast (67°)"
expect compass(225.0) == "southwest" and compass(337.0) == "north-northwest"

test "port is to the left of the bow, even across north" {
  expect from_the_bow(10.0, 350.0) == "off the port bow"
  expect from_the_bow(350.0, 80.0) == "to starboard"
  expect from_the_bow(359.0, 2.0) == "dead ahead" and from_the_bow(90.0, 260.0) == "astern"
}

test "the lookout doesn't give away the name of an island that hasn't been found" {
  seen = Sighting { island: :kavu, sign: :land, bearing: 90.0, distance: 3.0 }
  expect lookout(seen, 90.0, [:oruma]) == "Land, dead ahead!"
  expect lookout(seen, 90.0, [:oruma, :kavu]) == "Kavu lies dead ahead."
}

test "a note at sea rounds its hours as the helm does" {
  note = Note { star: 24, moment: :rising, degrees: 88.1, whereabouts: :out_of(:kavu) }
  expect [0.49, 0.5, 12.6].map(sailed => observation(Note { ..note, hours_sailed: sailed })) == [
    "Rose east (88°) at sea, 0 hours out of Kavu.",
    "Rose east (88°) at sea, 1 hour out of Kavu.",
    "Rose east (88°) at sea, 13 hours out of Kavu.",
  ]
  expect observation(Note { ..note, moment: :highest, degrees: -1.0, hours_sailed: 2.0 })
    == "Passed straight overhead at sea, 2 hours out of Kavu."
}

test "the first day runs from dusk through the night to the afternoon" {
  times = [7.1, 13.0, 18.0, 22.0, 27.0].map(hours => "{time_of_day(Voyage(hours: hours).sky())}")
  expect times == ["Dusk", "Night", "Dawn", "Morning", "Afternoon"]
}

test "the time of day is the boat's own" {
  skies = [Island.oruma, :senna, :nahari, :ashai].map(port => Voyage(port: port, hours: 2.0).sky())
  expect skies.map(now => "{time_of_day(now)}") == ["Afternoon", "Night", "Night", "Morning"]
}

// On the equator, a star over it goes straight up from the east, at 15 degrees an hour.
test "a star's card follows it across the sky" {
  star = Star { id: 0, declination: 0.0, ascension: 180.0, magnitude: 200, tint: :red }
  place = globe.Place { latitude: 0.0, longitude: 0.0 }
  expect [5.9, 6.1, 8.0, 11.8, 12.1, 17.9].map(hour => standing(Sky(place, hour), star)) == [
    "Below the horizon",
    "Rising in the east",
    "30° high in the east",
    "87° high in the east",
    "Straight overhead",
    "Setting in the west",
  ]
  expect standing(Sky(place, 1.0), Star { ..star, ascension: 0.0, magnitude: 300 })
    == "Hidden by daylight"
}

// Star 294 passes over latitude 68.02, so from Oruma it just clears the sea in the north.
test "a star that never sets isn't said to be setting" {
  (voyage, star) = (Voyage(hours: 6.5), stars.star(294))
  expect hindrance(voyage, star) == "In these waters it never sets."
  expect standing(voyage.sky(), star) == "Low in the north"
}

// A star crosses the horizon just if its declination and the latitude come to less than 90.
test "a card speaks of rising or setting only for a star that does" (north: i8, hours: u8) {
  latitude = F64(north % 70) + 0.005
  now = Sky(globe.Place { latitude, longitude: 0.0 }, F64(hours) / 10.0)
  for star in stars.catalog[..300] {
    said = standing(now, star)
    if star.declination.abs() + latitude.abs() < 90.0 {
      expect not said.starts_with("Low")
    } else {
      expect not said.starts_with("Rising") and not said.starts_with("Setting")
      expect (said == "Below the horizon") == (now.direction_of(star).z < 0.0)
    }
  }
}
