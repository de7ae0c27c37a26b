// What lies where, in windows from a small phone's up, by mouse and by touch.
import test_tabs { BrowserTab, css }
import ./sailor { embark, lies_inside }

with test_tabs

// Says what's wrong with the helm's buttons, if anything. A finger needs 44 pixels.
fn helm_fault(tab: BrowserTab, is_touch: Bool) -> Text? {
  (deck, buttons) = (tab.bounding_box(css(".deck")), tab.bounding_boxes(css(".helm button")))
  if buttons.size != 5 { return "a button is missing" }
  if tab.overflows_horizontally(css(".helm button")) { return "a label is cut off" }
  for i, button in buttons {
    if not lies_inside(button, deck) { return "button {i} is outside the view" }
    if is_touch and min(button.width, button.height) < 44.0 { return "button {i} is too small" }
    if buttons[..i].any(other => other.overlaps(button)) { return "button {i} overlaps another" }
  }

  none
}

test "on a touch screen, the whole helm is in the view of the sea, and a tap hoists the sail" {
  set_time_limit(3m)
  window = each((320, 568), (360, 640), (390, 800), (568, 320), (768, 1024))
  tab = embark(window: window, is_touch: true)
  expect helm_fault(tab, true) == none and tab.is_visible("Directions")
  tab.tap("Hoist sail")
  expect helm_fault(tab, true) == none and tab.is_visible("Lower sail")
}
