import test_tabs { BrowserTab, css, wait }
import ../rules/notebook { Note, Notebook }
import ../sailor { at_sea, embark, shown }

with test_tabs

const first_peak = "Passed 13° south of overhead at sea, 0 hours out of Oruma."
const second_peak = "Passed 6° south of overhead at sea, 3 hours out of Oruma."

// Ember passes over latitude 1.79, and the boat is at 15 with her bow south.
fn under_ember(notes: List<Note> = []) -> BrowserTab {
  var known = Notebook { notes }
  known.name_star(24, "Ember")
  tab = embark(book: known, voyage: at_sea(15.0, 10.0, 10.0, 180.0))
  tab.set_reduced_motion(true)
  tab.click("Ember")
  tab.click("Star notes")
  tab
}

fn watch_peak(tab: BrowserTab) {
  tab.click("Watch it peak")
  wait(500ms)
}

fn sail_three_hours(tab: BrowserTab) {
  for order in ["Hoist sail", "Hurry"] { tab.click(order) }
  wait(2500ms)
  tab.click("Lower sail")
}

test "a second note at sea stands beside the first, and each gives the hours sailed" {
  set_time_limit(3m)
  tab = under_ember()
  watch_peak(tab)
  first_card = shown(tab, ".sky-card li")
  sail_three_hours(tab)
  expect shown(tab, "#sailed") == "3 hours sailed"
  for _ in 0..2 {
    watch_peak(tab)
    expect tab.texts(css(".highest-notes span")) == [second_peak, first_peak]
    expect shown(tab, ".sky-card li") == second_peak
  }

  expect first_card == first_peak
}
