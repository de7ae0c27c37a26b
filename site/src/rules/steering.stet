// What the sailor can tell of her direction, from the stars that she knows and from the land.
import ./angles
import ./directions
import ./notebook { KnownStar }
import ./signs
import ./sky { Sky }
import ./stars { StarId }
import ./voyage { Voyage }

// Above this many degrees, a star no longer shows where it rose.
const highest_alone = 25.0

// A constellation's figure points back to where its star rose.
const highest_in_constellation = 45.0

// A star serves if it rises within this many degrees of the course or of its opposite.
const star_tolerance = 10.0

// A sign of land serves if it lies within this many degrees of the course.
const sign_tolerance = 90.0

// Something to steer by.
pub type Aid = star(StarId) | sign_of_land

fn is_low(known: KnownStar, now: Sky) -> Bool {
  star = stars.star(known.id)
  direction = now.direction_of(star)
  highest = if known.is_in_constellation { highest_in_constellation } else { highest_alone }

  // A star climbs for as long as it's in the eastern half of the sky.
  now.shows(star) and direction.x > 0.0 and sky.altitude_of(direction) <= highest
}

pub fn has_bearings(voyage: Voyage, known: [KnownStar]) -> Bool {
  now = voyage.sky()
  signs.sighting(voyage.place)?.sign == signs.Sign.land or known.any(each => is_low(each, now))
}

pub fn aid(voyage: Voyage, known: [KnownStar]) -> Aid? {
  now = voyage.sky()
  serving = known.filter(each => is_low(each, now) and is_on_line(each.id, voyage))
  if serving.min_by(each => now.direction_of(stars.star(each.id)).z) is some(lowest) {
    return :star(lowest.id)
  }

  seen = try signs.sighting(voyage.place)
  if angles.gap(seen.bearing, voyage.course) <= sign_tolerance { :sign_of_land } else { none }
}

fn is_on_line(id: StarId, voyage: Voyage) -> Bool {
  (star, latitude) = (stars.star(id), voyage.place.latitude)
  directions.rises_near(star, latitude, voyage.course, tolerance: star_tolerance)
    or directions.rises_near(star, latitude, voyage.course + 180.0, tolerance: star_tolerance)
}
