// What a new sailor should try next. It's worked out afresh, so she can do things in any order.
import ./angles
import ./directions { Leg }
import ./islands
import ./notebook { KnownStar, Notebook }
import ./signs
import ./stars { StarId }
import ./steering
import ./voyage { Voyage }

pub table Advice | sentence: Str {
  pick_guide     | "Drag to look around. Your directions give a path of stars to steer by: tap “Watch this path rise” to learn it."
  watch_star     | "This star is on your path. Watch it rise, to learn where it leaves the sea."
  learn_path     | "Learn the whole path before you leave. In your directions, “Watch this path rise” waits for each star that's not yet seen."
  await_run      | "Each star of the path is noted as it rises. The wait ends as its first star comes up, which is the time to leave."
  await_guide    | "You know the path. Watch its first star rise again, so that you can leave as it rises."
  steer          | "The path's first star is rising. Choose it, and steer for its rising."
  hoist          | "The bow is on your star's bearing. Hoist the sail."
  adrift         | "With nothing to steer by, the swell pushes your bow to starboard. Sail on until your path's next star is up, or watch a star rise and steer for it."
  adrift_by_land | "With nothing to steer by, the swell pushes your bow to starboard. Look at the sign of land, and then steer where you look."
  adrift_astray  | "With nothing to steer by, the swell pushes your bow to starboard. No passage is this long, so watch an island's star peak to see if you're north or south of it, or turn back."
  keep_lookout   | "Hold your course, and watch for a cloud that stands still."
  close_in       | "A sign of land! Look at it, and then steer where you look."
  join           | "Join a guide star to others, and your directions will call it by your name for them."
  astray         | "No passage is this long. Watch an island's star peak to see if you're north or south of it."
  go_home        | "Every island is found. Carry your star names home to Oruma."
}

// Every leg takes fewer hours than this.
const overdue_hours = 22.0

// A path holds if she leaves within this many hours of its guide's rising.
const leaving_hours = 1.0

// `known` is the notebook's own list, which takes too long to make for each frame.
pub fn next(voyage: Voyage, book: Notebook, known: [KnownStar], chosen: StarId?) -> Advice? {
  if voyage.activity == :mooring { return none }
  sighting = signs.sighting(voyage.place)
  is_astray = voyage.hours_sailed > overdue_hours and sighting is none
  is_near_land = sighting is some(seen) and seen.island != voyage.port
  if voyage.activity == :sailing and steering.aid(voyage, known) is none {
    return if is_near_land { :adrift_by_land } else if is_astray { :adrift_astray } else { :adrift }
  }

  if is_astray { return :astray }
  if book.has_every_island() and voyage.port != islands.home { return :go_home }
  if book.found.size > 1 {
    return if voyage.is_at_anchor() and book.constellations.all.is_empty() { :join } else { none }
  }

  if voyage.is_at_anchor() { return before_leaving(voyage, book, known, chosen) }
  if is_near_land { :close_in } else { :keep_lookout }
}

// How far she has got with one leg. `unseen` has the stars of its path that she has yet to learn.
data Lesson { path: List<StarId>, unseen: List<StarId>, is_on_course: Bool }

fn Lesson.new(leg: Leg, course: F64, known: [KnownStar]) -> Lesson {
  path = leg.path().map(star => star.id)
  Lesson {
    unseen: path.filter(id => not known.any(each => each.id == id)),
    path,
    is_on_course: angles.gap(leg.heading, course) <= directions.guide_tolerance,
  }
}

fn before_leaving(voyage: Voyage, book: Notebook, known: [KnownStar], chosen: StarId?) -> Advice {
  if voyage.run() is not none { return :await_run }
  lessons = directions.page(voyage.port, book.found).map(leg => Lesson(leg, voyage.course, known))

  // She means the leg whose star she has chosen, or that she's steering for, or has nearly learned.
  lesson = lessons.first_where(each => each.path.any(id => id == chosen))
    else lessons.first_where(each => each.is_on_course)
    else lessons.filter(each => each.unseen != each.path).min_by(each => each.unseen.size)
    else return :pick_guide

  if lesson.unseen.any(id => id == chosen) { return :watch_star }
  if not lesson.unseen.is_empty() { return :learn_path }
  until_guide =
    voyage.hours_until(lesson.path[0], :rising) else panic("a guide rises at its island")
  if 24.0 - until_guide > leaving_hours { return :await_guide }
  if lesson.is_on_course { :hoist } else { :steer }
}
