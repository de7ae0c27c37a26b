// What the sailor can tell of her direction, from the stars that she knows and from the land.
import ./notebook { KnownStar }
import ./signs
import ./sky { Sky }
import ./stars
import ./voyage { Voyage }

// Above this many degrees, a star no longer shows where it rose.
const highest_alone = 25.0

// A constellation's figure points back to where its star rose.
const highest_in_constellation = 45.0

fn is_low(known: KnownStar, now: Sky) -> Bool {
  star = stars.star(known.id)
  direction = now.direction_of(star)
  highest = if known.is_in_constellation { highest_in_constellation } else { highest_alone }

  // A star climbs for as long as it's in the eastern half of the sky.
  now.shows(star) and direction.x > 0.0 and sky.altitude_of(direction) <= highest
}

pub fn has_bearings(voyage: Voyage, known: [KnownStar]) -> Bool {
  now = voyage.sky()
  signs.sighting(voyage.place)?.sign == signs.Sign.land or known.any(each => is_low(each, now))
}
