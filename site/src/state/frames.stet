// What each frame does to the page's state, and what has to wait for the sailor.
import ./boat
import ./book
import ./eyes
import ./help_sheet
import ./landfalls
import ./orders
import ./questions

// For someone who asks for less motion, a wait and a turn of the head are over at once.
pub fn advance(seconds: F64, is_still: Bool) {
  sweep = if is_still { 100.0 } else { seconds }

  // The voyage waits while she reads, or makes up her mind.
  if help_sheet.is_open or questions.is_open or must_run_wait() { return }
  came_from = boat.last_anchored
  passed = if boat.voyage.activity is :watching(_) { sweep } else { seconds }
  match boat.advance(passed, book.known_stars) {
    some(:seen(note)) => {
      book.add_note(note)
      orders.follow_run()
    }
    some(:anchored(island)) => landfalls.arrive(came_from, island)
    none => {}
  }

  if landfalls.is_waiting and not has_focus_in_name_form() { landfalls.show_waiting() }
  eyes.advance(sweep)
}

// A run takes a star's card away as it moves on, with any letters in its form. So it waits while
// that form is open, wherever the focus is. It leaves the other two forms alone.
fn must_run_wait() -> Bool { eyes.is_star_form_open and boat.voyage.run() is not none }

// A landfall takes the keyboard from any of the three forms, and her next letters would sail the
// boat. But it can't wait for them all to close, since a sketch's is open for as long as she draws.
// A form's buttons count, since pressing Keep isn't leaving it. Nor is going to another window.
fn has_focus_in_name_form() -> Bool {
  Window.find(".name-form, .name-form *", "").any(((_, has_focus)) => has_focus)
}
