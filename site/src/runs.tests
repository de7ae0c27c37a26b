// Runs as she sees them on the page. rules/runs.tests checks their timetables.
// Oruma's page has the leg to Tessil, and then the one to Kavu.
import test_tabs { BrowserTab, becomes_true, css, wait }
import ./rules/notebook { Notebook }
import ./rules/stars { StarId }
import ./rules/voyage { Voyage }
import ./rules/words
import ./sailor {
  at_sea, embark, near_kavu, path_button, saved_notebook, saved_voyage, shown, watch_at_once,
  with_risings,
}

with test_tabs

fn names(ids: [StarId]) -> Text { ids.map(id => Notebook {}.star_name(id)).join(" | ") }

fn notes(tab: BrowserTab) -> List<Text> {
  saved_notebook(tab).notes.map(note => "{note.star}: {words.observation(note)}")
}

// The star whose card is open.
fn card(tab: BrowserTab) -> Text { shown(tab, ".sky-card h3").lower_ascii() }

// Presses a leg's button, and returns the stars whose cards were opened before the run ended.
fn watch_through(tab: BrowserTab, leg: Int) -> Text {
  tab.click(path_button(leg))
  var cards = List<Text>()
  for _ in 0..60 {
    if cards.last() != card(tab) { cards.push(card(tab)) }
    if not tab.is_visible("Watching the sky") { break }
    expect tab.texts(path_button(leg)) == ["Stop waiting"]
    expect tab.count(css(".leg button", text: "Stop waiting")) == 1
    wait(500ms)
  }

  expect tab.texts(path_button(leg)) == ["Watch this path rise"]
  cards.join(" | ")
}

test "on a first visit, one tap learns the path to Kavu, and leaves the boat as it was" {
  set_time_limit(5m)
  tab = embark()
  if each("full motion", "reduced motion") == "full motion" {
    expect watch_through(tab, 2) == names([4, 18, 25, 46, 4])
  } else {
    watch_at_once(tab, 2)
  }

  expect saved_voyage(tab).hours.is_near(32.8, 0.05)
  expect saved_voyage(tab) == Voyage(hours: saved_voyage(tab).hours)
  expect notes(tab) == [
    "18: Rose southeast (132°) at Oruma.",
    "25: Rose southeast (130°) at Oruma.",
    "46: Rose southeast (125°) at Oruma.",
    "4: Rose southeast (127°) at Oruma.",
  ]
  expect shown(tab, ".sky-card li") == "Rose southeast (127°) at Oruma."
  expect shown(tab, "#standing") == "Rising in the southeast"
  expect tab.is_visible("At anchor off Oruma") and shown(tab, "#heading") == "Bow west (270°)"
  expect shown(tab, ".seen button") == names([4, 18, 25, 46])
}

test "a run that's begun after the guide has risen ends as it next rises" {
  set_time_limit(5m)
  (seen, watched): (List<StarId>, List<StarId>) =
    each(([], [18, 25, 46, 4]), ([4, 18, 25, 46], [4]))

  tab = embark(book: with_risings(seen), voyage: Voyage(hours: 10.0))
  expect watch_through(tab, 2) == names(watched) and saved_voyage(tab).hours.is_near(32.8, 0.05)
}

test "a run on the way back notes the guide afresh, beside its note from Oruma" {
  set_time_limit(3m)
  known = Notebook { ..with_risings([4, 18, 25, 46]), found: [:oruma, :kavu] }
  tab = embark(book: known, voyage: Voyage(port: :kavu, hours: 30.0))
  expect watch_through(tab, 2) == names([13, 4]) and saved_voyage(tab).hours.is_near(54.0, 0.05)
  expect saved_notebook(tab).notes[..4] == known.notes
  expect notes(tab)[4..]
    == ["13: Rose southeast (131°) at Kavu.", "4: Rose east-southeast (124°) at Kavu."]
  expect shown(tab, ".sky-card li") == "Rose east-southeast (124°) at Kavu."
}

test "at two frames a second, each of the seven stars to Wend has its turn" {
  set_time_limit(5m)
  tab = embark(voyage: Voyage(port: :ashai, hours: 40.0))
  expect watch_through(tab, 1) == names([1, 84, 85, 42, 71, 6, 93, 1])
  expect saved_voyage(tab).hours.is_near(72.5, 0.05)
  expect shown(tab, ".seen button") == names([1, 84, 85, 42, 71, 6, 93])
}

// Star 18 has just risen, and star 25 is next.
fn midway_to_kavu() -> BrowserTab {
  tab = embark()
  tab.click(path_button(2))
  expect becomes_true(8s, () => card(tab) == names([25]))
  expect shown(tab, ".seen button") == names([4, 18])
  tab
}

test "a run that's stopped and begun again at once goes on from where it was" {
  set_time_limit(5m)
  tab = midway_to_kavu()
  tab.click(path_button(2))
  expect tab.is_visible("At anchor off Oruma")
  expect watch_through(tab, 2) == names([25, 46, 4]) and saved_voyage(tab).hours.is_near(32.8, 0.05)
}

test "however a run is stopped, it keeps its notes and makes no more" {
  set_time_limit(5m)
  tab = midway_to_kavu()
  match each("stop", "stop on the card", "choose", "close", "hoist", "reload", "another tab") {
    "stop" => tab.click(path_button(2))
    "stop on the card" => tab.click(css(".sky-card button", text: "Stop waiting"))
    "choose" => tab.click(names([46]))
    "close" => tab.click("Close")
    "hoist" => tab.click("Hoist sail")
    "reload" => tab.reload()
    else => sailor.move_boat(tab, saved_voyage(tab))
  }

  // A watch that went on would now end in the next frame.
  tab.set_reduced_motion(true)
  wait(1500ms)
  expect shown(tab, ".seen button") == names([4, 18]) and not tab.is_visible("Stop waiting")
  expect notes(tab) == ["4: Rose southeast (127°) at Oruma.", "18: Rose southeast (132°) at Oruma."]
}

test "another watch takes a run's place, but turning the bow doesn't end it" {
  set_time_limit(5m)
  tab = midway_to_kavu()
  (order, seen): (Text, List<StarId>) = each(
    ("Watch it peak", [4, 18]),
    (path_button(1), [17, 7, 53, 70, 55, 41, 4, 18]),
    ("Turn to port", [4, 18, 25, 46]),
  )

  tab.click(order)
  tab.set_reduced_motion(true)
  expect becomes_true(5s, () => tab.is_visible("At anchor off Oruma"))
  wait(1s)
  expect shown(tab, ".seen button") == names(seen)
}

test "a second tab sees a run's notes without stopping it, and its own run takes over" {
  set_time_limit(5m)
  (first, second) = (embark(), embark())
  first.click(path_button(2))
  expect becomes_true(8s, () => shown(second, ".seen button") == names([4, 18]))
  expect first.is_visible("Watching the sky") and second.is_visible("At anchor off Oruma")
  second.click(path_button(1))
  expect first.is_visible("At anchor off Oruma") and second.is_visible("Watching the sky")

  // This is a setting of the whole browser, so it would hurry a run in either tab.
  second.set_reduced_motion(true)
  wait(4s)
  for tab in [first, second] {
    expect tab.is_visible("At anchor off Oruma")
    expect shown(tab, ".seen button") == names([17, 7, 53, 70, 55, 41, 4, 18])
  }
}

test "a run waits while she types a star's name, but not for a form that was open before it" {
  set_time_limit(3m)
  tab = embark()
  for order in [names([4]), "Name this star", path_button(2)] { tab.click(order) }
  expect becomes_true(4s, () => card(tab) == names([18]))
  tab.click("Name this star")
  tab.set_reduced_motion(true)
  tab.type("Star's name", "Sea")
  wait(1500ms)
  expect tab.value("Star's name") == "Sea" and shown(tab, ".seen button") == names([4])
  sailor.keep_as(tab, "Seaweed")
  expect becomes_true(4s, () => tab.is_visible("At anchor off Oruma"))
  expect shown(tab, ".seen button") == "{names([4])} | Seaweed | {names([25, 46])}"
}

// Star 18 rises at 131.5, and star 4 at 126.5. Each steering order draws her eyes to the bow.
test "her eyes go to each star's rising in turn" {
  set_time_limit(3m)
  tab = embark(book: with_risings([25, 46]), voyage: Voyage(hours: 10.0))
  tab.click(path_button(2))
  for (star, bearing) in [(18, 131.5), (4, 126.5)] {
    expect becomes_true(6s, () => card(tab) == names([star]))
    wait(1500ms)
    tab.click("Steer where I look")
    expect saved_voyage(tab).course.is_near(bearing, 0.3)
  }
}

test "a run on another island's page notes where the boat really is" {
  set_time_limit(3m)
  (voyage, note) = each(
    (Voyage(port: :kavu), "Rose east-southeast (124°) at Kavu."),
    (at_sea(-40.0, 20.0, 22.0, 90.0), "Rose southeast (136°) at sea, 0 hours out of Oruma."),
  )

  tab = embark(voyage: voyage)
  for order in ["Oruma", "Hoist sail"] { tab.click(order) }
  watch_at_once(tab, 2)
  expect shown(tab, ".sky-card li") == note and shown(tab, ".seen button") == names([4, 18, 25, 46])
  expect notes(tab).all(text => not text.ends_with("at Oruma."))
  expect saved_voyage(tab).activity == :resting and saved_voyage(tab).place == voyage.place
}

// At latitude 60, the stars to Tessil still rise, and those to Kavu don't.
test "the button is off where there's no star to wait for, and during a landfall" {
  set_time_limit(3m)
  tab = embark(voyage: at_sea(60.0, 0.0, 20.0, 90.0))
  expect not tab.is_disabled(path_button(1)) and tab.is_disabled(path_button(2))
  expect shown(tab, ".watch-path p") == "No star that you'd wait for rises in these waters."
  sailor.move_boat(tab, near_kavu())
  tab.click("Hoist sail")
  expect becomes_true(5s, () => tab.is_visible("Rounding the reef"))
  expect tab.is_disabled(path_button(1)) and shown(tab, ".watch-path p") == ""
}

test "on a phone, a run is stopped from its card, and the directions come back where they were" {
  set_time_limit(3m)
  tab = embark()
  tab.resize(360, 740)
  tab.focus(path_button(2))
  before = tab.bounding_box(path_button(2))
  tab.click(path_button(2))
  tab.click("Stop waiting")
  expect tab.is_visible("At anchor off Oruma")
  tab.click("Close")
  expect tab.bounding_box(path_button(2)) == before and before.y < 740.0
}
