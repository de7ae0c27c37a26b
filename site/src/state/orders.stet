// The sailor's orders that involve more than one part of the page's state.
import ../rules/directions { Side }
import ../rules/notebook { StarMoment }
import ../rules/runs { Run }
import ../rules/sky
import ../rules/stars { StarId }
import ./boat
import ./book
import ./eyes
import ./help_sheet
import ./pencil
import ./questions

// A watch is kept only for the chosen star.
tested claim if boat.voyage.activity is :watching(current) { eyes.chosen == current.star }

pub fn find(star: StarId) {
  choose(star)
  eyes.follow(:star(star))
}

pub fn tap(star: StarId?) {
  if pencil.draft is none { return choose(star) }
  if star is some(id) { pencil.tap(id) }
}

// The boat stops, since the sky turns too fast to draw on while she's sailing.
pub fn begin_joining(star: StarId) {
  choose(none)
  boat.rest()
  pencil.begin(star)
}

// A watch is kept only for the chosen star, so choosing another ends it.
pub fn choose(star: StarId?) {
  if star != eyes.chosen { boat.stop_watching() }
  eyes.choose(star)
}

pub fn watch(star: StarId, moment: StarMoment) {
  boat.watch(star, moment)
  eyes.follow(if moment == :rising { :rising(star) } else { :highest(star) })
}

pub fn watch_path(run: Run) {
  eyes.set_star_form_open(false)
  boat.watch_path(run)
  follow_run()
}

// Chooses the star that a run has come to. This doesn't go through `choose`, which would end it.
pub fn follow_run() {
  if boat.voyage.activity is :watching(current) and current.run is not none {
    eyes.choose(current.star)
    eyes.follow(:rising(current.star))
  }
}

pub fn steer_by_star(star: StarId, side: Side) {
  rising = sky.rising_bearing(stars.star(star), boat.voyage.place.latitude) else return
  choose(none)
  steer(if side == :ahead { rising } else { rising + 180.0 })
}

pub fn steer(heading: F64) {
  boat.steer(heading)
  eyes.follow(:bow)
}

pub fn steer_by_eye() { steer(eyes.gaze.bearing) }
pub fn steer_to_port() { steer(boat.voyage.heading() - 5.0) }
pub fn steer_to_starboard() { steer(boat.voyage.heading() + 5.0) }

pub action turn_back() {
  skip if running

  claim never uses Storage.set except [boat.turn_back]

  question = "Turn back to {boat.voyage.port.title}?"
  detail = "You'll retrace your wake, and keep all that you've noted."
  if await questions.ask(question, detail, "Turn back") {
    boat.turn_back()
    eyes.follow(:bow)
  }
}

pub action start_over() {
  skip if running

  help_sheet.set_open(false)
  detail = "Your constellations, notes and islands will all be erased."
  if await questions.ask("Start over?", detail, "Erase them", is_destructive: true) {
    pencil.discard()
    boat.start_over()
    book.start_over()
    eyes.choose(none)
    eyes.follow(:bow)
  }
}
