// Where the sailor is looking.
import extra/gestures { Motion }
import ../rules/camera { Camera, Gaze }
import ./boat

pub var gaze = Gaze { bearing: boat.voyage.heading }

// Turns the view so that the sky stays under the pointer.
pub fn drag(motion: Motion, camera: Camera) {
  degrees_a_pixel = (2.0 / camera.scale).to_degrees()
  @gaze =
    @gaze.turned(-motion.dx * degrees_a_pixel, motion.dy * degrees_a_pixel, magnify: motion.scale)
}
