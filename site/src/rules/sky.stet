// The sky over one place at one hour. A Sky can only be made from those two and is never saved or
// changed, so it has no state that could fall out of step with the boat.
import vectors { Vec3, vec3 }
import ./angles { cos, sin }
import ./globe { Latitude, Place }
import ./stars { Star }

const degrees_an_hour = 15.0
const hours_a_year = 24.0 * 80.0
const sun_tilt = 14.0
const first_sun_ascension = 10.0

// A star that comes this near the top of the sky passes straight overhead.
pub const overhead_tolerance = 2.0

// A unit vector. From the boat, x is east, y is north and z is up.
pub type Direction = Vec3<F64>

pub fn toward(bearing: F64, altitude: F64) -> Direction {
  vec3(cos(altitude) * sin(bearing), cos(altitude) * cos(bearing), sin(altitude))
}

pub fn bearing_of(direction: Direction) -> F64 { angles.bearing(direction.x, direction.y) }
pub fn altitude_of(direction: Direction) -> F64 { angles.asin(direction.z) }

// A unit vector that's fixed among the stars, whose z runs along the planet's axis.
pub fn among_stars(declination: F64, ascension: F64) -> Vec3<F64> {
  radius = cos(declination)
  vec3(radius * cos(ascension), radius * sin(ascension), sin(declination))
}

// `meridian` is the ascension that's overhead. The vectors are the boat's axes among the stars.
pub type Sky {
  meridian: F64,
  east: Vec3<F64>,
  north: Vec3<F64>,
  up: Vec3<F64>,
  sun_among_stars: Vec3<F64>,
}

pub fn Sky.new(place: Place, hours: F64) -> Sky {
  meridian = hours * degrees_an_hour + place.longitude
  season = 360.0 * hours / hours_a_year
  Sky {
    meridian,
    east: among_stars(0.0, meridian + 90.0),
    north: among_stars(place.latitude + 90.0, meridian),
    up: among_stars(place.latitude, meridian),
    sun_among_stars: among_stars(sun_tilt * sin(season), first_sun_ascension + season),
  }
}

// Turns a vector that's fixed among the stars into the boat's east, north and up.
pub fn Sky.seen(self, fixed: Vec3<F64>) -> Direction {
  vec3(fixed.dot(@east), fixed.dot(@north), fixed.dot(@up))
}

pub fn Sky.direction_of(self, star: Star) -> Direction {
  @seen(among_stars(star.declination, star.ascension))
}

pub fn Sky.sun(self) -> Direction { @seen(@sun_among_stars) }

// From 0 at night to 1 by day.
pub fn Sky.daylight(self) -> F64 { ((altitude_of(@sun()) + 18.0) / 36.0).clamp(0.0, 1.0) }

// The sun is a dim red one, which hides only the stars that aren't bright.
pub fn Sky.faintest_magnitude(self) -> Int {
  claim result >= stars.bright_magnitude

  stars.bright_magnitude + (300.0 - 240.0 * @daylight()).to_int_clamped(60, 300)
}

pub fn Sky.shows(self, star: Star) -> Bool {
  star.magnitude <= @faintest_magnitude() and @direction_of(star).z >= 0.0
}

pub fn Sky.hours_until_highest(self, star: Star) -> F64 { @hours_until_overhead(star.ascension) }

// Returns none for a star that never rises here, or never sets.
pub fn Sky.hours_until_rising(self, star: Star) -> F64? {
  @hours_until_overhead(try overhead_as_it_rises(star, altitude_of(@up)))
}

// How long after one star another next rises. It's none unless both of them rise here.
pub fn hours_between_risings(first: Star, next: Star, latitude: Latitude) -> F64? {
  (from, to) = (try overhead_as_it_rises(first, latitude), try overhead_as_it_rises(next, latitude))
  (to - from).floor_mod(360.0) / degrees_an_hour
}

// The ascension that's overhead as a star comes up.
fn overhead_as_it_rises(star: Star, latitude: F64) -> F64? {
  cosine = -angles.tan(latitude) * angles.tan(star.declination)
  if cosine.abs() >= 1.0 { return none }
  star.ascension - angles.acos(cosine)
}

fn Sky.hours_until_overhead(self, ascension: F64) -> F64 {
  (ascension - @meridian).floor_mod(360.0) / degrees_an_hour
}

// Returns none for a star that never rises at this latitude, or never sets.
pub fn rising_bearing(star: Star, latitude: Latitude) -> F64? {
  cosine = sin(star.declination) / cos(latitude)
  if cosine.abs() >= 1.0 { return none }
  angles.acos(cosine)
}

// How far north of the top of the sky a star passes. It's negative for one that passes south.
pub fn north_of_overhead(star: Star, latitude: Latitude) -> F64 { star.declination - latitude }

pub fn passes_overhead(star: Star, latitude: Latitude) -> Bool {
  north_of_overhead(star, latitude).abs() <= overhead_tolerance
}
