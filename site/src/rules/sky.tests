import ../navigator { Fix }
import ./stars { StarId }

// Spreads three small numbers over the whole ocean and about three years.
data Setting { north: i8, east: u8, tenths: u16 }

fn Setting.place(self) -> Place {
  Place { latitude: F64(@north) * 70.0 / 128.0, longitude: F64(@east) * 1.41 }
}

fn Setting.hours(self) -> F64 { F64(@tenths) / 10.0 }
fn Setting.sky(self, later: F64 = 0.0) -> Sky { Sky(@place(), @hours() + later) }

fn star_at(declination: F64, ascension: F64) -> Star {
  Star { id: 0, declination, ascension, magnitude: 0, tint: :white }
}

test "each star stands where a navigator's formulas put it" (setting: Setting, id: StarId) {
  star = stars.star(id)
  (latitude, declination) = (setting.place().latitude, star.declination)
  hour_angle = 15.0 * setting.hours() + setting.place().longitude - star.ascension
  seen = setting.sky().direction_of(star)
  up = sin(latitude) * sin(declination) + cos(latitude) * cos(declination) * cos(hour_angle)
  north = cos(latitude) * sin(declination) - sin(latitude) * cos(declination) * cos(hour_angle)
  expect (seen - vec3(-cos(declination) * sin(hour_angle), north, up)).length() < 1e-9
}

test "the pole stands as high as the boat is far north" (setting: Setting) {
  pole = setting.sky().direction_of(star_at(90.0, 0.0))
  expect altitude_of(pole).is_near(setting.place().latitude, 1e-6)
  expect angles.gap(bearing_of(pole), 0.0) < 1e-6
}

test "a star comes up when and where it's said to" (setting: Setting, id: StarId) {
  star = stars.star(id)
  if rising_bearing(star, setting.place().latitude) is some(bearing) {
    hours = setting.sky().hours_until_rising(star) else panic("it has a bearing, so it rises")
    expect 0.0 <= hours <= 24.0
    expect setting.sky(later: hours - 0.001).direction_of(star).z < 0.0
    expect setting.sky(later: hours + 0.001).direction_of(star).z > 0.0
    expect angles.gap(bearing_of(setting.sky(later: hours).direction_of(star)), bearing) < 1e-4
  } else {
    expect setting.sky().hours_until_rising(star) is none
    is_up = setting.sky().direction_of(star).z > 0.0
    for hour in 1..24 {
      expect (setting.sky(later: F64(hour)).direction_of(star).z > 0.0) == is_up
    }
  }
}

test "a star misses the top of the sky by as much as it's said to" (setting: Setting, id: StarId) {
  star = stars.star(id)
  highest = setting.sky(later: setting.sky().hours_until_highest(star)).direction_of(star)
  miss = north_of_overhead(star, setting.place().latitude)
  expect (highest - toward(0.0, 90.0 - miss)).length() < 1e-9
}

test "bearings that were worked out by hand" {
  expect (rising_bearing(star_at(0.0, 0.0), 50.0) else 0.0).is_near(90.0, 1e-9)
  expect (rising_bearing(star_at(30.0, 0.0), 45.0) else 0.0).is_near(45.0, 1e-9)
  expect (rising_bearing(star_at(-30.0, 0.0), 0.0) else 0.0).is_near(120.0, 1e-9)
  expect rising_bearing(star_at(50.0, 0.0), 45.0) is none
}

test "noon hides a faint star, but not a bright one" {
  noon = Sky(Place { latitude: 0.0, longitude: first_sun_ascension }, 0.0)
  overhead = star_at(0.0, first_sun_ascension)
  expect noon.daylight() == 1.0
  expect noon.shows(Star { ..overhead, magnitude: 200 })
  expect not noon.shows(Star { ..overhead, magnitude: 300 })
}

test "the sun stands where a navigator's formulas put it" (setting: Setting) {
  (latitude, longitude) = (setting.place().latitude, setting.place().longitude)
  sun = Fix { latitude, longitude, hours: setting.hours(), heading: 0.0 }.sun()
  expect (setting.sky().sun() - toward(sun.bearing, sun.altitude)).length() < 1e-9
}
