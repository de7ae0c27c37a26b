// What a new sailor should try next. It's worked out afresh, so she can do things in any order.
import ./angles
import ./directions
import ./islands
import ./notebook { Notebook }
import ./signs
import ./stars { StarId }
import ./voyage { Voyage }

pub table Advice | sentence: Str {
  pick_guide     | "Drag to look around. Your directions name a star to steer for: tap its name to find it."
  watch_guide    | "This is your star. Watch it rise, to learn where it leaves the sea."
  steer          | "You know where it rises now. Steer for that place."
  hoist          | "The bow is on your star's bearing. Hoist the sail."
  keep_lookout   | "Hold your course, and watch for a cloud that stands still."
  close_in       | "A sign of land! Look at it, and then steer where you look."
  join           | "Join a guide star to others, and your directions will call it by your name for them."
  astray         | "No passage is this long. Watch an island's star peak to see if you're north or south of it."
  go_home        | "Every island is found. Carry your star names home to Oruma."
}

// Every leg takes fewer hours than this.
const overdue_hours = 22.0

pub fn next(voyage: Voyage, book: Notebook, chosen: StarId?) -> Advice? {
  if voyage.activity == :mooring { return none }
  if voyage.hours_sailed > overdue_hours and signs.sighting(voyage.place) is none { return :astray }
  if book.has_every_island() and voyage.port != islands.home { return :go_home }
  if book.found.size > 1 {
    return if voyage.is_at_anchor() and book.constellations.all.is_empty() { :join } else { none }
  }

  if voyage.is_at_anchor() { return before_leaving(voyage, book, chosen) }
  if signs.sighting(voyage.place) is some(seen) and seen.island != voyage.port { return :close_in }
  :keep_lookout
}

fn before_leaving(voyage: Voyage, book: Notebook, chosen: StarId?) -> Advice {
  legs = directions.page(voyage.port, book.found)
  if legs.any(leg => angles.gap(leg.heading, voyage.course) <= directions.guide_tolerance) {
    return :hoist
  }

  star = chosen else return :pick_guide
  if not legs.any(leg => leg.guide?.id == star) { return :pick_guide }
  if book.has_seen_rise(star) { :steer } else { :watch_guide }
}
