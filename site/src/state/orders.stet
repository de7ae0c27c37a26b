// What the sailor can do that involves more than one part of the page's state.
import ../rules/directions { Side }
import ../rules/islands { Island }
import ../rules/notebook { Passage }
import ../rules/runs { Run }
import ../rules/sky
import ../rules/stars { StarId }
import ../rules/steering
import ./boat
import ./book
import ./eyes
import ./pencil
import ./questions
import ./room

// A landfall that has earned its page, and waits to be shown until she isn't typing a name.
data Arrival { island: Island, is_news: Bool }
var arrival: Arrival? = none

// The island whose landfall is being told.
pub var landfall: Island? = none

pub var is_help_open = false

pub live aid = steering.aid(boat.voyage, book.known_stars)
pub live is_adrift = boat.is_sailing and @aid is none

pub live steering_star: StarId? = if boat.is_sailing and @aid is some(:star(id)) {
  id
} else {
  none
}

pub live has_bearings = steering.has_bearings(boat.voyage, book.known_stars)

// A watch is kept only for the chosen star.
tested claim if boat.voyage.activity is :watching(current) { eyes.chosen == current.star }

pub fn show_help(is_shown: Bool) { @is_help_open = is_shown }

// For someone who asks for less motion, a wait and a turn of the head are over at once.
pub fn advance(seconds: F64, is_still: Bool) {
  sweep = if is_still { 100.0 } else { seconds }

  // The voyage waits while she reads, or makes up her mind.
  if @is_help_open or questions.is_open { return }

  // A run would take the card away as she typed on it, and her next letters would sail the boat.
  if eyes.is_naming and boat.voyage.run() is not none { return }
  came_from = boat.last_anchored
  passed = if boat.voyage.activity is :watching(_) { sweep } else { seconds }
  match boat.advance(passed, book.known_stars) {
    some(:seen(note)) => {
      book.add_note(note)
      follow_run()
    }
    some(:anchored(island)) => arrive(came_from, island)
    none => {}
  }

  if @arrival is some(waiting) and not is_typing_name() { show_arrival(waiting) }
  eyes.advance(sweep)
}

fn arrive(came_from: Island, island: Island) {
  is_new = book.add_landfall(came_from, island)
  is_last = island == islands.home and book.notebook.has_every_island()
  @arrival = Arrival { island, is_news: is_new or is_last }
}

// The form's buttons count, since pressing Keep isn't leaving it. Nor is going to another window.
fn is_typing_name() -> Bool {
  Window.find(".name-form, .name-form *", "").any(((_, has_focus)) => has_focus)
}

fn show_arrival(shown: Arrival) {
  @arrival = none

  // She may have started over meanwhile.
  if not book.notebook.found.has(shown.island) { return }
  room.turn_to(shown.island)
  if shown.is_news { @landfall = shown.island }
}

pub fn end_landfall() { @landfall = none }

pub fn read_directions() {
  end_landfall()
  room.show_notebook()
}

pub fn find(star: StarId) {
  choose(star)
  eyes.follow(:star(star))
}

pub fn tap(star: StarId?) {
  if pencil.draft is none { return choose(star) }
  if star is some(id) { pencil.tap(id) }
}

// The boat stops, since the sky turns too fast to draw on while she's sailing.
pub fn begin_joining(star: StarId) {
  choose(none)
  boat.rest()
  pencil.begin(star)
}

// A watch is kept only for the chosen star, so choosing another ends it.
pub fn choose(star: StarId?) {
  if star != eyes.chosen { boat.stop_watching() }
  eyes.choose(star)
}

pub fn watch(star: StarId, passage: Passage) {
  boat.watch(star, passage)
  eyes.follow(if passage == :rising { :rising(star) } else { :highest(star) })
}

pub fn watch_path(run: Run) {
  eyes.set_naming(false)
  boat.watch_path(run)
  follow_run()
}

// Chooses the star that a run has come to. This doesn't go through `choose`, which would end it.
fn follow_run() {
  if boat.voyage.activity is :watching(current) and current.run is not none {
    eyes.choose(current.star)
    eyes.follow(:rising(current.star))
  }
}

pub fn steer_by_star(star: StarId, side: Side) {
  rising = sky.rising_bearing(stars.star(star), boat.voyage.place.latitude) else return
  choose(none)
  steer(if side == :ahead { rising } else { rising + 180.0 })
}

pub fn steer(heading: F64) {
  boat.steer(heading)
  eyes.follow(:bow)
}

pub fn steer_by_eye() { steer(eyes.gaze.bearing) }
pub fn steer_to_port() { steer(boat.voyage.heading() - 5.0) }
pub fn steer_to_starboard() { steer(boat.voyage.heading() + 5.0) }

pub action turn_back() {
  skip if running

  claim never uses Storage.set except [boat.turn_back]

  question = "Turn back to {boat.voyage.port.title}?"
  detail = "You'll retrace your wake, and keep all that you've noted."
  if await questions.ask(question, detail, "Turn back") {
    boat.turn_back()
    eyes.follow(:bow)
  }
}

pub action start_over() {
  skip if running

  @is_help_open = false
  detail = "Your constellations, notes and islands will all be erased."
  if await questions.ask("Start over?", detail, "Erase them", is_destructive: true) {
    pencil.discard()
    boat.start_over()
    book.start_over()
    eyes.choose(none)
    eyes.follow(:bow)
  }
}
