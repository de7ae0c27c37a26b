import test_tabs { BrowserTab, css, wait }
import ../sailor { at_sea, embark, shown }

with test_tabs

const first_peak = "Passed 13° south of overhead at sea, 0 hours out of Oruma."
const second_peak = "Passed 6° south of overhead at sea, 3 hours out of Oruma."

// Ember passes over latitude 1.79, and the boat is at 15 with her bow south.
fn under_ember(saved_notes: Str = "") -> BrowserTab {
  tab = embark(voyage: at_sea(15.0, 10.0, 10.0, 180.0))
  tab.store(:local, "notebook", `{"given_names":[[24,"Ember"]],"notes":[` + saved_notes + "]}")
  tab.set_reduced_motion(true)
  tab.click("Ember")
  tab.click("Star notes")
  tab
}

fn watch_peak(tab: BrowserTab) {
  tab.click("Watch it peak")
  wait(500ms)
}

fn sail_three_hours(tab: BrowserTab) {
  for order in ["Hoist sail", "Hurry"] { tab.click(order) }
  wait(2500ms)
  tab.click("Lower sail")
}

test "a second note at sea stands beside the first, and each gives the hours sailed" {
  set_time_limit(3m)
  tab = under_ember()
  watch_peak(tab)
  expect shown(tab, ".sky-card li") == first_peak
  sail_three_hours(tab)
  expect shown(tab, "#sailed") == "3 hours sailed"
  for _ in 0..2 {
    watch_peak(tab)
    expect tab.texts(css(".highest-notes span")) == [second_peak, first_peak]
    expect shown(tab, ".sky-card li") == second_peak
  }
}

test "an older notebook's note from the sea keeps its wording, and a new one doesn't replace it" {
  set_time_limit(3m)
  older = "Passed 13° south of overhead at sea out of Oruma."
  tab = under_ember(
    saved_notes: `{"star":24,"passage":"highest","degrees":-13.21,"whereabouts":{"out_of":"oruma"}}`
  )
  expect shown(tab, ".highest-notes span") == older and shown(tab, ".sky-card li") == older
  watch_peak(tab)
  expect tab.texts(css(".highest-notes span")).sorted() == [older, first_peak]
  expect shown(tab, ".sky-card li") == first_peak
}

test "turning back keeps the notes that were made at sea" {
  set_time_limit(3m)
  tab = under_ember()
  watch_peak(tab)
  sail_three_hours(tab)
  watch_peak(tab)
  for order in ["Lost? Turn back to Oruma", "Turn back"] { tab.click(order) }
  expect tab.is_visible("At anchor off Oruma")
  expect tab.texts(css(".highest-notes span")) == [second_peak, first_peak]
  tab.reload()
  tab.click("Star notes")
  expect tab.texts(css(".highest-notes span")) == [second_peak, first_peak]
}
