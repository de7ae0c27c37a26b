// Where things belong in the sky and on the canvas, by a navigator's spherical trigonometry. The
// page works with vectors instead. This imports none of its code, so one slip can't move both.

pub data Sight { bearing: F64, altitude: F64 }
pub data Pixel { x: F64, y: F64 }

// A boat's place and time. The sailor faces the bow, and her gaze is 1 degree above level.
pub data Fix { latitude: F64, longitude: F64, hours: F64, heading: F64 }

fn sin(degrees: F64) -> F64 { degrees.to_radians().sin() }
fn cos(degrees: F64) -> F64 { degrees.to_radians().cos() }
fn angle(y: F64, x: F64) -> F64 { y.atan2(x).to_degrees() }

// The arc from one point of a sphere to another, and the bearing that it starts on.
fn great_circle(from_latitude: F64, to_latitude: F64, eastward: F64) -> (F64, F64) {
  across = cos(to_latitude) * cos(eastward)
  east = cos(to_latitude) * sin(eastward)
  north = cos(from_latitude) * sin(to_latitude) - sin(from_latitude) * across
  along = sin(from_latitude) * sin(to_latitude) + cos(from_latitude) * across
  (angle(east.hypot(north), along), angle(east, north))
}

pub fn Fix.sight(self, declination: F64, ascension: F64) -> Sight {
  (arc, bearing) = great_circle(@latitude, declination, ascension - 15.0 * @hours - @longitude)
  Sight { bearing, altitude: 90.0 - arc }
}

// Where a star crosses the eastern horizon, given that it does.
pub fn rising(declination: F64, latitude: F64) -> F64 {
  half_day = (-sin(declination) * sin(latitude) / cos(declination) / cos(latitude)).acos()
  great_circle(latitude, declination, half_day.to_degrees()).1
}

// By mid-latitude sailing, which is good to half a degree on these passages.
pub fn course(from_latitude: F64, to_latitude: F64, eastward: F64) -> F64 {
  departure = angle(sin(eastward), cos(eastward)) * cos((from_latitude + to_latitude) / 2.0)
  angle(departure, to_latitude - from_latitude).floor_mod(360.0)
}

// A year has 80 days, and the sun goes 14 degrees north and south in it.
pub fn Fix.sun(self) -> Sight {
  season = 360.0 * @hours / 24.0 / 80.0
  @sight(14.0 * sin(season), 10.0 + season)
}

// A point over the equator that's `eastward` of the boat, and `radii` from the planet's center.
pub fn Fix.over_equator(self, eastward: F64, radii: F64) -> Sight {
  (arc, bearing) = great_circle(@latitude, 0.0, eastward)
  Sight { bearing, altitude: angle(radii * cos(arc) - 1.0, radii * sin(arc)) }
}

// Where something is painted, if it's this many degrees to the right of her gaze and this high.
// Most tests have a canvas of 900 by 800, whose scale is 935. The gaze meets that at (450, 525.9).
pub fn on_canvas(right: F64, altitude: F64, width: F64 = 900.0, height: F64 = 800.0) -> Pixel {
  (arc, slant) = great_circle(1.0, altitude, right)
  distance = 0.55 * (width + height) * sin(arc / 2.0) / cos(arc / 2.0)
  Pixel { x: width / 2.0 + distance * sin(slant), y: 0.65737 * height - distance * cos(slant) }
}

pub fn Fix.pixel(self, sight: Sight) -> Pixel {
  on_canvas(sight.bearing - @heading, sight.altitude)
}

pub fn Pixel.is_in_the_sky(self) -> Bool { 20.0 < @x < 880.0 and 20.0 < @y < 510.0 }

pub fn Pixel.moved(self, right: F64, down: F64) -> Pixel { Pixel { x: @x + right, y: @y + down } }
