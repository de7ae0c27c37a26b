// What the sailor has to steer by, here and now, from the stars in her notebook and from the land.
import ../rules/stars { StarId }
import ../rules/steering
import ./boat
import ./book

pub live aid = steering.aid(boat.voyage, book.known_stars)
pub live is_adrift = boat.is_sailing and @aid is none

pub live steering_star: StarId? = if boat.is_sailing and @aid is some(:star(id)) {
  id
} else {
  none
}

pub live has_bearings = steering.has_bearings(boat.voyage, book.known_stars)
