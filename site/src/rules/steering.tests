import ../navigator { Fix }
import ../sailor { at_sea }
import ./stars { StarId }

fn alone(id: StarId) -> KnownStar { KnownStar { id, is_in_constellation: false } }
fn joined(id: StarId) -> KnownStar { KnownStar { id, is_in_constellation: true } }

// From the equator, Ember rises when 15 * hours + longitude is 26.97, and climbs 15 degrees an
// hour.
fn under_ember(degrees_since_rising: F64) -> Voyage {
  at_sea(0.0, 150.0, (236.97 + degrees_since_rising) / 15.0, 90.0)
}

test "a star is low from its rising up to 25 degrees, or 45 in a constellation, and not as it sets" {
  for (since, is_low_alone, is_low_joined) in [
    (-0.1, false, false), (0.1, true, true), (24.9, true, true), (25.1, false, true),
    (44.9, false, true), (45.1, false, false), (170.0, false, false),
  ] {
    voyage = under_ember(since)
    expect (since, has_bearings(voyage, [alone(24)])) == (since, is_low_alone)
    expect (since, has_bearings(voyage, [joined(24)])) == (since, is_low_joined)
    expect not has_bearings(voyage, [])
  }
}

// On each day of a year, the star is 10 degrees past its rising, and the sun has moved on.
test "a faint star gives her no bearings by day" {
  star = stars.star(600)
  days = List.filled_by(80, day => {
    hours = (star.ascension + 130.0) / 15.0 + 24.0 * F64(day)
    sun = Fix { latitude: 0.0, longitude: 150.0, hours, heading: 0.0 }.sun()
    (sun.altitude, has_bearings(at_sea(0.0, 150.0, hours, 0.0), [alone(600)]))
  })

  expect days.any(((sun, _)) => sun > 20.0) and days.any(((sun, _)) => sun < -20.0)
  for (sun, has_them) in days {
    if sun.abs() > 20.0 { expect has_them == (sun < 0.0) }
  }
}

test "land itself gives her bearings, but its birds and its cloud don't" {
  expect [4.4, 4.6, 11.0].map(south => has_bearings(at_sea(22.0 - south, 0.0, 12.0, 180.0), []))
    == [true, false, false]
}

test "a star is low as soon as she has watched it rise" (id: StarId, north: i8, tenths: u32) {
  var voyage = at_sea(F64(north % 70), 150.0, F64(tenths % 1_000_000) / 10.0, 90.0)
  voyage.watch(id, :rising)
  if voyage.advance(100.0) is some(:seen(_)) { expect has_bearings(voyage, [alone(id)]) }
}
