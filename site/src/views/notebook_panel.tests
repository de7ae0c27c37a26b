// Whether the notebook comes into view when she asks for it, where a card can take its place.
import random
import test_tabs { BrowserTab, becomes_true, css, wait }
import ../rules/constellations { Line }
import ../rules/islands { Island }
import ../rules/notebook { Notebook }
import ../sailor {
  about_to_anchor, anchor_off_kavu, embark, lies_inside, move_boat, near_kavu, path_button,
  put_sketch, saved_notebook, shown, tap_star,
}

with test_tabs

// The island's name, if it's in view and not scrolled away.
fn name_in_view(tab: BrowserTab) -> Text? {
  if not tab.is_visible("Directions") { return none }
  name = tab.bounding_box(css(".island-page h2"))
  if not lies_inside(name, tab.bounding_box(css(".notebook"))) { return none }
  shown(tab, ".island-page h2")
}

test "on a phone, Read its directions shows the new page from its top" {
  set_time_limit(3m)
  tab = embark(voyage: near_kavu(), window: (360, 640))
  if each("scrolled", "a card is open") == "scrolled" {
    tab.focus(path_button(2))
  } else {
    tab.click("the brilliant white star")
  }

  expect name_in_view(tab) == none
  anchor_off_kavu(tab)
  expect name_in_view(tab) == "Kavu"
}

test "on a phone, one press shows the notebook in place of a star's card" {
  set_time_limit(3m)
  (window, button) = each(((360, 640), "Show the notebook"), ((360, 740), "Close"))
  tab = embark(window: window)
  tab.click("the brilliant white star")
  expect not tab.is_visible("Directions")
  tab.click(button)
  expect tab.is_visible("Directions") and tab.bounding_box(css("[role=tablist]")).height > 24.0
}

// The run notes star 4, and then waits for star 18.
test "on a phone, showing the notebook ends a run, which keeps its notes" {
  set_time_limit(3m)
  tab = embark(window: (360, 640))
  tab.click(path_button(2))
  expect becomes_true(6s, () => shown(tab, ".sky-card h3") == "The brilliant green star")
  tab.click("Show the notebook")
  wait(20s)
  expect tab.count(css(".sky-card")) == 0 and tab.is_visible("At anchor off Oruma")
  expect shown(tab, ".watch-path button") == "Watch this path rise | Watch this path rise"
  expect saved_notebook(tab).notes.map(note => note.star) == [4]
}

test "on a phone, one press shows the notebook in place of a sketch, which she can still keep" {
  set_time_limit(3m)
  tab = embark(window: (360, 640))
  put_sketch(tab, [21, 26, 79])
  tab.type("Its name", "the Eel")
  expect not tab.is_visible("Directions")
  tab.click("Show the notebook")
  expect tab.is_visible("Directions")
  tab.click(each("Back to your sketch", "Show the notebook"))
  expect tab.value("Its name") == "the Eel"
  tab.click("Keep")
  expect saved_notebook(tab).constellations.all[0].lines
    == [Line { from: 21, to: 26 }, Line { from: 26, to: 79 }]
}

test "on a phone, a tap on a star brings back a sketch that was set aside, and draws on" {
  set_time_limit(3m)
  tab = embark(window: (360, 640))
  put_sketch(tab, [21, 26])
  tab.type("Its name", "the Eel")
  tab.click("Show the notebook")
  wait(500ms)
  expect tab.is_visible("Directions") and shown(tab, "#lines") == ""
  tap_star(tab, 79)
  expect not tab.is_visible("Directions")
  expect shown(tab, "#lines") == "2 lines" and tab.value("Its name") == "the Eel"
}

const windows = [(320, 568), (568, 320), (760, 1000), (1200, 500), (600, 520), (1280, 800)]

test "in any window, and whatever is open, the notebook's button does what it shows" {
  set_time_limit(5m)
  var chance = random.new(1)
  has_sketch = each(false, true)
  tab = embark(window: (320, 568), is_touch: has_sketch)
  if has_sketch { put_sketch(tab, [21, 26, 79]) }
  for turn in 0..18 {
    window = windows[chance.below(windows.size)]
    tab.resize(window.0, window.1)
    if chance.below(3) > 0 and tab.is_visible("Directions") {
      tab.click("the brilliant white star")
    }

    (was_shown, had_card) = (tab.is_visible("Directions"), tab.is_visible("Watch it rise"))
    expect (turn, tab.attribute("Show the notebook", "aria-pressed")) == (turn, "{was_shown}")
    if has_sketch { tab.tap("Show the notebook") } else { tab.press("n") }
    expect (turn, tab.is_visible("Directions")) == (turn, not was_shown)

    // A card goes only to make room, and a sketch never does.
    if window.1 > 500 and window.0 > window.1 { expect tab.is_visible("Watch it rise") == had_card }
    expect (tab.stored(:session, "sketch") else "").contains("[21,26,79]") == has_sketch
  }
}

// With so many islands, their list alone fills a phone's notebook.
test "however she left the notebook, a landfall's page opens with its name in view" {
  set_time_limit(5m)
  (window, state, is_new) = each(
    ((320, 568), "sketch", true),
    ((568, 320), "card", true),
    ((320, 568), "card", false),
    ((568, 320), "closed", false),
    ((900, 600), "card", true),
    ((900, 600), "open", false),
  )

  known = Notebook { found: Island.all.filter(island => island != :kavu or not is_new) }
  tab = embark(book: known, voyage: near_kavu(), window: window, is_touch: state == "sketch")
  if state == "sketch" {
    put_sketch(tab, [21, 26, 79])
    tab.resize(900, 600)
  }

  tab.focus(css(".return button"))
  tab.resize(window.0, window.1)
  if state == "card" { tab.click(css(".return button")) }
  if state == "closed" { tab.click("Show the notebook") }
  move_boat(tab, about_to_anchor())
  expect becomes_true(2s, () => tab.is_visible("At anchor off Kavu"))
  if is_new { tab.click("Read its directions") } else if state == "card" { tab.click("Close") }
  expect name_in_view(tab) == "Kavu"
  expect (tab.stored(:session, "sketch") else "").contains("[21,26,79]") == (state == "sketch")
}
