import ../navigator { Fix }
import ../sailor { at_sea }

fn alone(id: StarId) -> KnownStar { KnownStar { id, is_in_constellation: false } }
fn joined(id: StarId) -> KnownStar { KnownStar { id, is_in_constellation: true } }

// From the equator, Ember rises when 15 * hours + longitude is 26.97, and climbs 15 degrees an
// hour.
fn under_ember(degrees_since_rising: F64) -> Voyage {
  at_sea(0.0, 150.0, (236.97 + degrees_since_rising) / 15.0, 90.0)
}

test "a star is low from its rising up to 25 degrees, or 45 in a constellation, and not as it sets" {
  for (since, is_low_alone, is_low_joined) in [
    (-0.1, false, false), (0.1, true, true), (24.9, true, true), (25.1, false, true),
    (44.9, false, true), (45.1, false, false), (170.0, false, false),
  ] {
    voyage = under_ember(since)
    expect (since, has_bearings(voyage, [alone(24)])) == (since, is_low_alone)
    expect (since, has_bearings(voyage, [joined(24)])) == (since, is_low_joined)
    expect not has_bearings(voyage, [])
  }
}

// On each day of a year, the star is 10 degrees past its rising, and the sun has moved on.
test "a faint star gives her no bearings by day" {
  star = stars.star(600)
  days = List.filled_by(80, day => {
    hours = (star.ascension + 130.0) / 15.0 + 24.0 * F64(day)
    sun = Fix { latitude: 0.0, longitude: 150.0, hours, heading: 0.0 }.sun()
    (sun.altitude, has_bearings(at_sea(0.0, 150.0, hours, 0.0), [alone(600)]))
  })

  expect days.any(((sun, _)) => sun > 20.0) and days.any(((sun, _)) => sun < -20.0)
  for (sun, has_them) in days {
    if sun.abs() > 20.0 { expect has_them == (sun < 0.0) }
  }
}

test "land itself gives her bearings, but its birds and its cloud don't" {
  expect [4.4, 4.6, 11.0].map(south => has_bearings(at_sea(22.0 - south, 0.0, 12.0, 180.0), []))
    == [true, false, false]
}

test "a star is low as soon as she has watched it rise" (id: StarId, north: i8, tenths: u32) {
  var voyage = at_sea(F64(north % 70), 150.0, F64(tenths % 1_000_000) / 10.0, 90.0)
  voyage.watch(id, :rising)
  if voyage.advance(100.0, []) is some(:seen(_)) { expect has_bearings(voyage, [alone(id)]) }
}

// Here Ember is 5 degrees high, and rises at 87.7.
test "a low star serves within 10 degrees of the course or of its opposite" {
  for (course, serves) in [
    (77.0, false), (78.0, true), (97.0, true), (99.0, false), (180.0, false),
    (257.0, false), (258.0, true), (277.0, true), (279.0, false),
  ] {
    voyage = at_sea(-40.0, 20.0, 25.0, course)
    expect (course, aid(voyage, [alone(24)]))
      == (course, if serves { some(Aid.star(24)) } else { none })
    expect has_bearings(voyage, [alone(24)])
  }
}

// Oruma's cloud is due north.
test "a sign of land serves within 90 degrees of the course, unless a star does" {
  expect [89.0, 91.0, 269.0, 271.0].map(course => aid(at_sea(12.0, 0.0, 2.5, course), []))
    == [some(:sign_of_land), none, none, some(:sign_of_land)]
  expect aid(at_sea(12.0, 0.0, 2.5, 89.0), [alone(24)]) == Aid.star(24)
  expect aid(at_sea(10.0, 0.0, 2.5, 0.0), []) is none
}

type Known = List<(u8, Bool)> where it.size <= 60

// The longitude is 90, and from these latitudes no island's signs can be seen.
test "she steers by the lowest star that serves, by a navigator's formulas" (
  learned: Known,
  north: u8,
  tenths: u16,
  course: u8,
) {
  latitude = if north % 2 == 0 { 10.005 + F64(north % 60) } else { -30.005 - F64(north % 40) }
  fix = Fix { latitude, longitude: 90.0, hours: F64(tenths) / 10.0, heading: 1.41 * F64(course) }
  known =
    learned.map(((id, is_joined)) => KnownStar { id: id % 96, is_in_constellation: is_joined })
  var low = List<(F64, StarId)>()
  for each in known {
    star = stars.star(each.id)
    height = fix.sight(star.declination, star.ascension).altitude
    soon = Fix { ..fix, hours: fix.hours + 1e-5 }.sight(star.declination, star.ascension).altitude
    if 0.0 <= height <= (if each.is_in_constellation { 45.0 } else { 25.0 }) and soon > height {
      low.push((height, each.id))
    }
  }

  serving = low.filter(((_, id)) => {
    rising = navigator.rising(stars.star(id).declination, latitude)
    [-180.0, 0.0, 180.0, 360.0].any(turn => (fix.heading - rising - turn).abs() <= 10.0)
  })

  voyage = at_sea(latitude, fix.longitude, fix.hours, fix.heading)
  expect has_bearings(voyage, known) == not low.is_empty()
  expect aid(voyage, known)
    == serving.min_by(((height, _)) => height).map(((_, id)) => Aid.star(id))
}
