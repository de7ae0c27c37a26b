// Where the sailor is looking.
import extra/gestures { Motion }
import ../rules/angles
import ../rules/camera { Camera, Gaze }
import ./boat

// What her eyes are drawn to, until she looks somewhere else herself.
pub type Interest = bow | land

pub var gaze = Gaze { bearing: boat.voyage.heading }
var interest: Interest? = none

// Turns the view so that the sky stays under the pointer.
pub fn drag(motion: Motion, camera: Camera) {
  degrees_a_pixel = (2.0 / camera.scale).to_degrees()
  (right, up) = (-motion.dx * degrees_a_pixel, motion.dy * degrees_a_pixel)
  @gaze = @gaze.turned(right, up, magnify: motion.scale)
  @interest = none
}

pub fn follow(subject: Interest) { @interest = subject }

pub fn advance(seconds: F64) {
  goal = wanted() else return
  share = 1.0 - (-5.0 * seconds).exp()
  @gaze = @gaze.turned(
    share * angles.turn(@gaze.bearing, goal.bearing),
    share * (goal.pitch - @gaze.pitch),
  )
}

fn wanted() -> Gaze? {
  match try @interest {
    :bow => Gaze { bearing: boat.voyage.heading }
    :land => Gaze { bearing: (try boat.sighting).bearing }
  }
}

// She watches an island while she's mooring, and forgets one that has dropped out of sight.
task mind_the_land {
  restart on boat.is_mooring, boat.sighting is none

  if boat.is_mooring { @interest = :land }
  if boat.sighting is none and @interest == Interest.land { @interest = none }
}
