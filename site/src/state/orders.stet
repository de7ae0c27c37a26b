// What the sailor can do that involves more than one part of the page's state.
import widgets/dialog
import ./boat
import ./eyes

pub fn steer(heading: F64) {
  boat.steer(heading)
  eyes.follow(:bow)
}

pub fn steer_by_eye() { steer(eyes.gaze.bearing) }
pub fn steer_to_port() { steer(boat.voyage.heading - 5.0) }
pub fn steer_to_starboard() { steer(boat.voyage.heading + 5.0) }

pub action turn_back() {
  skip if running

  question = "Turn back to {boat.voyage.port.title}?"
  if await dialog.confirm(
    question,
    detail: "You'll retrace your wake, and keep all that you've noted.",
    accept: "Turn back",
  ) {
    boat.turn_back()
    eyes.follow(:bow)
  }
}
