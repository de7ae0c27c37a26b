// What the sailor can tell of her direction, from the stars that she knows and from the land.
import ./angles
import ./directions
import ./notebook { KnownStar }
import ./signs
import ./sky { Sky }
import ./stars { StarId }
import ./voyage { Voyage }

// Above this many degrees, a star no longer shows where it rose.
const highest_alone = 25.0

// A constellation's figure points back to where its star rose.
const highest_in_constellation = 45.0

// A star serves if it rises within this many degrees of the course or of its opposite.
const star_tolerance = 10.0

// A sign of land serves if it lies within this many degrees of the course.
const sign_tolerance = 90.0

// Something to steer by.
pub type Aid = star(StarId) | sign_of_land

fn is_low(known: KnownStar, now: Sky) -> Bool {
  star = stars.star(known.id)
  direction = now.direction_of(star)
  highest = if known.is_in_constellation { highest_in_constellation } else { highest_alone }

  // A star climbs for as long as it's in the eastern half of the sky.
  now.shows(star) and direction.x > 0.0 and sky.altitude_of(direction) <= highest
}

// The claims have their own wording of the rules, so that one slip can't change both.
spec fn counts_as_low(known: KnownStar, voyage: Voyage) -> Bool {
  direction = voyage.sky().direction_of(stars.star(known.id))
  stars.star(known.id).magnitude <= voyage.sky().faintest_magnitude()
    and direction.z >= 0.0
    and direction.x > 0.0
    and sky.altitude_of(direction) <= (if known.is_in_constellation { 45.0 } else { 25.0 })
}

spec fn serves(known: KnownStar, voyage: Voyage) -> Bool {
  counts_as_low(known, voyage)
    and sky.rising_bearing(stars.star(known.id), voyage.place.latitude) is some(rising)
    and (angles.gap(rising, voyage.course) <= 10.0
      or angles.gap(rising, voyage.course + 180.0) <= 10.0)
}

pub fn has_bearings(voyage: Voyage, known: [KnownStar]) -> Bool {
  spec sees_land = signs.sighting(voyage.place) is some(seen) and seen.sign == :land
  claim result == (sees_land or any each in known { counts_as_low(each, voyage) })

  now = voyage.sky()
  signs.sighting(voyage.place)?.sign == signs.Sign.land or known.any(each => is_low(each, now))
}

pub fn aid(voyage: Voyage, known: [KnownStar]) -> Aid? {
  // The helm never names a star that doesn't serve, and never passes over one that does.
  claim if result is some(:star(id)) {
    any each in known { each.id == id and serves(each, voyage) }
  }

  claim every each in known {
    if serves(each, voyage) { result is some(:star(_)) }
  }

  claim if result is not some(:star(_)) {
    (result is some(:sign_of_land))
      == (signs.sighting(voyage.place) is some(seen)
        and angles.gap(seen.bearing, voyage.course) <= 90.0)
  }

  now = voyage.sky()
  serving = known.filter(each => is_low(each, now) and is_on_line(each.id, voyage))
  if serving.min_by(each => now.direction_of(stars.star(each.id)).z) is some(lowest) {
    return :star(lowest.id)
  }

  seen = try signs.sighting(voyage.place)
  if angles.gap(seen.bearing, voyage.course) <= sign_tolerance { :sign_of_land } else { none }
}

fn is_on_line(id: StarId, voyage: Voyage) -> Bool {
  (star, latitude) = (stars.star(id), voyage.place.latitude)
  directions.rises_near(star, latitude, voyage.course, tolerance: star_tolerance)
    or directions.rises_near(star, latitude, voyage.course + 180.0, tolerance: star_tolerance)
}

// The harm would be a helm that steers by a star, and says that her bearings are lost.
pub proof fn a_star_to_steer_by_gives_her_bearings(voyage: Voyage, known: [KnownStar]) {
  claim if aid(voyage, known) is some(:star(_)) { has_bearings(voyage, known) }
}
