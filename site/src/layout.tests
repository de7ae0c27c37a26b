// What lies where, in windows from a small phone's up, by mouse and by touch.
import random
import test_tabs { BoundingBox, BrowserTab, becomes_true, css, wait }
import ./navigator { Pixel }
import ./paint/easel { rising_place }
import ./rules/notebook { Note, Notebook, StarMoment }
import ./sailor {
  at_sea, embark, lies_inside, path_button, saved_notebook, saved_voyage, shown, well_used_notebook,
  put_sketch, with_bearings,
}

with test_tabs

// The smallest windows, those on either side of each change of layout, and some drawn at random.
fn windows() -> List<(Int, Int)> {
  var all: List<(Int, Int)> = [
    (320, 568), (320, 1200), (568, 568), (760, 760), (760, 1200), (761, 1200),
    (568, 320), (1400, 320), (568, 500), (568, 501), (760, 501), (761, 501),
    (1120, 501), (1121, 501),
  ]

  var chance = random.new(1)
  for _ in 0..5 {
    (short, long) = (320 + chance.below(500), 568 + chance.below(700))
    all += [(short, long), (long, short)]
  }

  all
}

fn boxes(tab: BrowserTab, selector: Str) -> List<BoundingBox> {
  if tab.texts(css(selector)).is_empty() { [] } else { tab.bounding_boxes(css(selector)) }
}

// Says what's wrong with the helm's buttons, if anything. A finger needs 44 pixels.
fn helm_fault(tab: BrowserTab, is_touch: Bool) -> Text? {
  (deck, buttons) = (tab.bounding_box(css(".deck")), tab.bounding_boxes(css(".helm button")))
  if buttons.size != 5 { return "a button is missing" }
  if tab.overflows_horizontally(css(".helm button")) { return "a label is cut off" }
  neighbors = boxes(tab, ".words, .tools, .sky-cards, .notebook")
  for i, button in buttons {
    if not lies_inside(button, deck) { return "button {i} is outside the view" }
    if is_touch and min(button.width, button.height) < 44.0 { return "button {i} is too small" }
    if buttons[..i].any(other => other.overlaps(button)) { return "button {i} overlaps another" }
    if neighbors.any(other => other.overlaps(button)) { return "button {i} is covered" }
  }

  none
}

test "on a touch screen, the whole helm is in the view of the sea, and a tap hoists the sail" {
  set_time_limit(3m)
  window = each((320, 568), (360, 640), (390, 800), (568, 320), (768, 1024))
  tab = embark(window: window, is_touch: true)
  expect helm_fault(tab, true) == none and tab.is_visible("Directions")
  tab.tap("Hoist sail")

  // A pressed button shrinks a little, and Chromium keeps it pressed for a moment after a tap.
  expect becomes_true(20s, () => tab.count(css("button:active")) == 0)
  expect helm_fault(tab, true) == none and tab.is_visible("Lower sail")
}

// Ember's card has these notes, and a name that takes two lines on the narrowest phone.
fn with_full_card(notes: [Note]) -> Notebook {
  var known = well_used_notebook()
  known.constellations.rename("the Heron", "the Heron Who Waits for the Tide")
  for note in notes { known.add_note(note) }
  known
}

// Notes from the sea are the longest.
fn sea_note(moment: StarMoment, degrees: F64) -> Note {
  Note { star: 24, moment, degrees, whereabouts: :out_of(:skerrin), hours_sailed: 120.0 }
}

// She's at sea with land in sight, and the helm, the coach and Ember's card have much to say.
fn wordy_tab(is_touch: Bool) -> BrowserTab {
  known =
    with_bearings(known: with_full_card(StarMoment.all.map(moment => sea_note(moment, 112.0))))
  embark(book: known, voyage: at_sea(2.0, 20.0, 20.0, 88.0), is_touch: is_touch)
}

test "in any window, and whatever else is open, she can press every button of the helm" {
  set_time_limit(5m)
  is_touch = each(false, true)
  tab = wordy_tab(is_touch)
  expect tab.is_visible("Look") and tab.count(css(".coach")) == 1
  for order in ["Oruma", "Ember of the Heron Who Waits for the Tide", "Show the notebook"] {
    tab.resize(1280, 800)
    tab.click(order)
    for window in windows() {
      tab.resize(window.0, window.1)
      expect (order, window, helm_fault(tab, is_touch)) == (order, window, none)
    }
  }
}

// Says what hides a rising, or the card's buttons. In a run her eyes move on as each star comes up,
// so 6 degrees on either side count too.
fn watch_fault(tab: BrowserTab) -> Text? {
  canvas = tab.bounding_box(css("canvas"))
  Pixel { x, y } = rising_place(tab)
  reach = 0.029 * (canvas.width + canvas.height) + 14.0
  place = BoundingBox {
    x: canvas.x + x - reach,
    y: canvas.y + y - 14.0,
    width: 2.0 * reach,
    height: 28.0,
  }

  if not lies_inside(place, tab.bounding_box(css(".deck"))) { return "it's off the screen" }
  for part in [
    ".words",
    ".tools",
    ".helm",
    ".sky-cards",
    ".notebook",
    ".toast",
  ] {
    if boxes(tab, part).any(box => box.overlaps(place)) { return "it's behind {part}" }
  }

  cards = tab.bounding_box(css(".sky-cards"))
  if not lies_inside(cards, tab.bounding_box(css(".app"))) { return "the card is off the screen" }
  if boxes(tab, ".tools, .helm").any(box => box.overlaps(cards)) {
    return "the card hides a button"
  }

  for button in tab.bounding_boxes(css("[aria-label='Chosen star'] button")) {
    if not lies_inside(button, cards) { return "a button of the card is out of sight" }
  }

  none
}

// Whether the top of a gold ring is painted around the place of a rising. Its star climbs on.
fn has_ring(tab: BrowserTab) -> Bool {
  Pixel { x, y } = rising_place(tab)
  any up in 12..=16 {
    color = tab.color_at(css("canvas"), x, y - F64(up))
    color.r > 130 and color.g > color.b + 20
  }
}

fn press(tab: BrowserTab, target: Str, is_touch: Bool) {
  if is_touch { tab.tap(target) } else { tab.click(target) }
}

test "each star of a run comes up in plain sight, and she can then steer for the guide" {
  set_time_limit(8m)
  window = each((900, 600), (1024, 690), (1024, 768), (568, 320), (320, 568))
  is_touch = each(false, true)
  tab = embark(book: Notebook {}, window: window, is_touch: is_touch)
  press(tab, path_button(2), is_touch)
  for risen in 1..=4 {
    expect becomes_true(6s, () => saved_notebook(tab).notes.size >= risen)
    expect (risen, watch_fault(tab)) == (risen, none)
  }

  tab.set_reduced_motion(true)
  expect becomes_true(2s, () => tab.is_visible("At anchor off Oruma"))
  expect watch_fault(tab) == none and has_ring(tab)
  for order in ["Steer where I look", "Steer for its rising"] {
    press(tab, order, is_touch)
    expect shown(tab, "#heading") == "Bow southeast (127°)"
    press(tab, "Turn to port", is_touch)
  }

  // The card may come up under the pointer, where a quick second press would count as a double one.
  for order in ["the brilliant white star", "Watch it rise"] {
    press(tab, order, is_touch)
    wait(1s)
  }

  expect saved_voyage(tab).hours.is_near(56.8, 0.05)
  expect watch_fault(tab) == none and has_ring(tab)
}

test "in any window, and whatever else is open, a rising is clear and the card's buttons show" {
  set_time_limit(8m)
  is_touch = each(false, true)
  tab = wordy_tab(is_touch)
  tab.set_reduced_motion(true)
  for state in ["alone", "with a sketch and a message", "with the notebook closed"] {
    tab.resize(1280, 800)
    if state == "with a sketch and a message" {
      tab.store(:local, "notebook.overtaken", "yes")
      put_sketch(tab, [79, 56, 83])
    }

    tab.click("Ember of the Heron Who Waits for the Tide")
    tab.click("Watch it rise")
    wait(500ms)
    if state == "with the notebook closed" { tab.click("Show the notebook") }
    expect tab.is_visible("Put it astern") and has_ring(tab)
    for window in windows() {
      tab.resize(window.0, window.1)
      expect (state, window, watch_fault(tab)) == (state, window, none)
    }
  }
}

const phones = [
  (320, 568), (360, 640), (360, 740), (375, 553), (390, 664), (412, 780), (667, 375), (844, 390),
]

test "at anchor on any phone, a bare card or a full one leaves the helm and the rising clear" {
  set_time_limit(5m)
  ember = "Ember of the Heron Who Waits for the Tide"
  peak = Note { star: 24, moment: :highest, degrees: -20.0, whereabouts: :at(:oruma) }
  from_the_sea = [sea_note(:rising, 112.0), sea_note(:highest, -20.0)]
  (known, star, standing): (Notebook?, Str, Str) = each(
    (none, "the brilliant white star", "Rising in the southeast"),
    (with_full_card([peak]), ember, "Rising in the east"),
    (with_full_card([peak] + from_the_sea), ember, "Rising in the east"),
  )

  tab = embark(book: known)
  tab.set_reduced_motion(true)
  for order in [star, "Watch it rise"] {
    tab.resize(360, 640)
    tab.click(order)
    wait(500ms)
    if order != star { expect shown(tab, "#standing") == standing }
    for window in phones {
      tab.resize(window.0, window.1)
      expect (window, helm_fault(tab, false), watch_fault(tab)) == (window, none, none)
    }
  }
}

// From here, Oruma's mountain stands just where star 24 rises.
test "an island that hides a rising leaves its ring in sight" {
  set_time_limit(3m)
  tab = embark(voyage: at_sea(22.0, -2.0, 20.0, 90.0))
  tab.set_reduced_motion(true)
  for order in ["the fierce amber star", "Watch it rise"] { tab.click(order) }
  wait(1s)
  expect shown(tab, "#standing") == "Rising in the east" and has_ring(tab)
}

test "words that don't fit can be scrolled, and those that do let the pointer through to the sky" {
  set_time_limit(3m)
  tab = wordy_tab(true)
  tab.set_reduced_motion(each(false, true))
  tab.click("Ember of the Heron Who Waits for the Tide")
  tab.resize(568, 320)
  wait(500ms)
  expect not lies_inside(tab.bounding_box(css(".coach")), tab.bounding_box(css(".words")))
  tab.scroll_by(css(".situation"), 0.0, 400.0)
  wait(500ms)
  expect lies_inside(tab.bounding_box(css(".coach")), tab.bounding_box(css(".words")))
  tab.resize(1280, 800)
  wait(500ms)

  // This step fails if anything but the canvas is there.
  tab.point_at(css("canvas"), 60.0, 35.0)
}
