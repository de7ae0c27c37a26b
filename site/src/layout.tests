// What lies where, in windows from a small phone's up, by mouse and by touch.
import random
import test_tabs { BoundingBox, BrowserTab, css }
import ./rules/notebook { Notebook }
import ./sailor { at_sea, embark, lies_inside, well_used_notebook }

with test_tabs

// The smallest windows, those on either side of each change of layout, and some drawn at random.
fn windows() -> List<(Int, Int)> {
  var all: List<(Int, Int)> = [
    (320, 568), (320, 1200), (568, 568), (760, 760), (760, 1200), (761, 1200),
    (568, 320), (1400, 320), (568, 500), (568, 501), (760, 501), (761, 501),
    (1120, 501), (1121, 501),
  ]

  var chance = random.new(1)
  for _ in 0..5 {
    (short, long) = (320 + chance.below(500), 568 + chance.below(700))
    all += [(short, long), (long, short)]
  }

  all
}

fn boxes(tab: BrowserTab, selector: Str) -> List<BoundingBox> {
  if tab.texts(css(selector)).is_empty() { [] } else { tab.bounding_boxes(css(selector)) }
}

// Says what's wrong with the helm's buttons, if anything. A finger needs 44 pixels.
fn helm_fault(tab: BrowserTab, is_touch: Bool) -> Text? {
  (deck, buttons) = (tab.bounding_box(css(".deck")), tab.bounding_boxes(css(".helm button")))
  if buttons.size != 5 { return "a button is missing" }
  if tab.overflows_horizontally(css(".helm button")) { return "a label is cut off" }
  neighbors = boxes(tab, ".overlay > :not(.helm, .tools), .tools, .sky-cards, .notebook")
  for i, button in buttons {
    if not lies_inside(button, deck) { return "button {i} is outside the view" }
    if is_touch and min(button.width, button.height) < 44.0 { return "button {i} is too small" }
    if buttons[..i].any(other => other.overlaps(button)) { return "button {i} overlaps another" }
    if neighbors.any(other => other.overlaps(button)) { return "button {i} is covered" }
  }

  none
}

test "on a touch screen, the whole helm is in the view of the sea, and a tap hoists the sail" {
  set_time_limit(3m)
  window = each((320, 568), (360, 640), (390, 800), (568, 320), (768, 1024))
  tab = embark(window: window, is_touch: true)
  expect helm_fault(tab, true) == none and tab.is_visible("Directions")
  tab.tap("Hoist sail")
  expect helm_fault(tab, true) == none and tab.is_visible("Lower sail")
}

// She's at sea with land in sight, and the helm, the lookout and the coach all have much to say.
fn wordy_tab(is_touch: Bool) -> BrowserTab {
  var known = well_used_notebook()
  known.constellations.rename("the Heron", "the Heron Who Waits for the Tide")
  embark(book: known, voyage: at_sea(2.0, 20.0, 20.0, 88.0), is_touch: is_touch)
}

test "in any window, and whatever else is open, she can press every button of the helm" {
  set_time_limit(5m)
  is_touch = each(false, true)
  tab = wordy_tab(is_touch)
  expect tab.is_visible("Look") and tab.count(css(".coach")) == 1
  for order in ["Oruma", "Ember of the Heron Who Waits for the Tide", "Show the notebook"] {
    tab.resize(1280, 800)
    tab.click(order)
    for window in windows() {
      tab.resize(window.0, window.1)
      expect (order, window, helm_fault(tab, is_touch)) == (order, window, none)
    }
  }
}
