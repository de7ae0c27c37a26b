// Where the sailor is looking.
import extra/gestures { Motion }
import ../rules/angles
import ../rules/camera { Camera, Gaze }
import ../rules/sky
import ../rules/stars { Star, StarId }
import ./boat

// What her eyes are drawn to, until she looks somewhere else herself.
pub type Interest = bow | land | star(StarId) | rising(StarId) | highest(StarId)

pub var gaze = Gaze { bearing: boat.voyage.heading() }
pub var chosen: StarId? = none

// Whether the chosen star's card shows the form for its name, which may not have the focus.
pub var is_star_form_open = false

var interest: Interest? = none

// Turns the view so that the sky stays under the pointer.
pub fn drag(motion: Motion, camera: Camera) {
  degrees_a_pixel = (2.0 / camera.scale).to_degrees()
  (right, up) = (-motion.dx * degrees_a_pixel, motion.dy * degrees_a_pixel)
  @gaze = @gaze.turned(right, up, magnify: motion.scale)
  @interest = none
}

// The view holds still, so that it doesn't go on trailing a star that's no longer chosen.
pub fn choose(star: StarId?) {
  if star != @chosen { @is_star_form_open = false }
  @chosen = star
  @interest = none
}

pub fn set_star_form_open(is_open: Bool) { @is_star_form_open = is_open }

pub fn follow(subject: Interest) { @interest = subject }

pub fn advance(seconds: F64) {
  goal = wanted() else return
  share = 1.0 - (-5.0 * seconds).exp()
  @gaze = @gaze.turned(
    share * angles.turn(@gaze.bearing, goal.bearing),
    share * (goal.pitch - @gaze.pitch),
  )
}

fn wanted() -> Gaze? {
  match try @interest {
    :bow => Gaze { bearing: boat.voyage.heading() }
    :land => Gaze { bearing: (try boat.sighting).bearing }
    :star(id) => toward_star(stars.star(id))
    :rising(id) => toward_rising(stars.star(id))
    :highest(id) => toward_highest(stars.star(id))
  }
}

fn toward_star(star: Star) -> Gaze? {
  direction = boat.sky.direction_of(star)
  if direction.z < 0.0 { return toward_rising(star) }
  @gaze.finding(direction)
}

fn toward_rising(star: Star) -> Gaze? {
  Gaze { bearing: try sky.rising_bearing(star, boat.voyage.place.latitude) }
}

fn toward_highest(star: Star) -> Gaze {
  north = sky.north_of_overhead(star, boat.voyage.place.latitude)
  Gaze { bearing: if north > 0.0 { 0.0 } else { 180.0 }, pitch: 90.0 - north.abs() }
}

// She watches an island while she's mooring, and forgets one that has dropped out of sight.
task mind_the_land {
  restart on boat.is_mooring, boat.sighting is none

  if boat.is_mooring { @interest = :land }
  if boat.sighting is none and @interest == Interest.land { @interest = none }
}
