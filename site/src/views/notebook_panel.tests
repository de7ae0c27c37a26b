// Whether the notebook comes into view when she asks for it, where a card can take its place.
import test_tabs { BrowserTab, becomes_true, css }
import ../rules/constellations { Line }
import ../sailor {
  anchor_off_kavu, embark, keep_as, lies_inside, near_kavu, path_button, put_sketch, saved_notebook,
  shown,
}

with test_tabs

// The island's name, if it's in view and not scrolled away.
fn name_in_view(tab: BrowserTab) -> Text? {
  if not tab.is_visible("Directions") { return none }
  name = tab.bounding_box(css(".island-page h2"))
  if not lies_inside(name, tab.bounding_box(css(".notebook"))) { return none }
  shown(tab, ".island-page h2")
}

test "on a phone, Read its directions shows the new page from its top" {
  set_time_limit(3m)
  tab = embark(voyage: near_kavu(), window: (360, 640))
  if each("scrolled", "a card is open") == "scrolled" {
    tab.focus(path_button(2))
  } else {
    tab.click("the brilliant white star")
  }

  expect name_in_view(tab) == none
  anchor_off_kavu(tab)
  expect name_in_view(tab) == "Kavu"
}

test "on a phone, one press shows the notebook in place of a star's card" {
  set_time_limit(3m)
  tab = embark(window: (360, 640))
  tab.click("the brilliant white star")
  expect not tab.is_visible("Directions")
  tab.click("Show the notebook")
  expect tab.is_visible("Directions")
}

test "on a phone, one press shows the notebook in place of a sketch, which she can still keep" {
  set_time_limit(3m)
  tab = embark(window: (360, 640))
  put_sketch(tab, [21, 26, 79])
  tab.type("Its name", "the Eel")
  expect not tab.is_visible("Directions")
  tab.click("Show the notebook")
  expect tab.is_visible("Directions")
  tab.click(each("Back to your sketch", "Show the notebook"))
  expect tab.value("Its name") == "the Eel"
  tab.click("Keep")
  expect saved_notebook(tab).constellations.all[0].lines
    == [Line { from: 21, to: 26 }, Line { from: 26, to: 79 }]
}
