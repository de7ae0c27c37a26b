// Steps and starting points that the tests share.
import json
import test_tabs { BoundingBox, BrowserTab, becomes_true, css, open_blank_tab, wait }
import ./rules/camera { Camera, Gaze, Point }
import ./rules/constellations { Constellation, Line }
import ./rules/directions { Leg }
import ./rules/islands { Island }
import ./rules/notebook { Note, Notebook }
import ./rules/sketch { Sketch }
import ./rules/sky
import ./rules/stars { StarId }
import ./rules/voyage { Voyage }

pub const every_leg: List<Leg> = Island.all.flat_map(island => directions.page(island, Island.all))

// A tab with this in its storage, which has yet to open the page. Every frame is painted, so tests
// run few of them.
pub fn stocked_tab(
  book: Notebook? = none,
  voyage: Voyage? = none,
  window: (Int, Int) = (1280, 800),
  is_touch: Bool = false,
) -> BrowserTab {
  tab = open_blank_tab()
  if is_touch { tab.add_touch_screen() }
  tab.resize(window.0, window.1)
  tab.set_frame_rate(2)
  if book is some(saved) { tab.store(:local, "notebook", json.encode(saved)) }
  if voyage is some(saved) { tab.store(:local, "voyage", json.encode(saved)) }
  tab
}

// Opens the page, and lets it paint its first frames.
pub fn embark(
  book: Notebook? = none,
  voyage: Voyage? = none,
  window: (Int, Int) = (1280, 800),
  is_touch: Bool = false,
) -> BrowserTab {
  tab = stocked_tab(book: book, voyage: voyage, window: window, is_touch: is_touch)
  tab.visit("/")
  wait(1500ms)
  tab
}

pub fn at_sea(
  latitude: F64,
  longitude: F64,
  hours: F64,
  heading: F64,
  port: Island = :oruma,
) -> Voyage {
  saved = json.fill(
    `{"place": {"latitude": ?, "longitude": ?}, "hours": ?, "heading": ?, "port": ?}`,
    latitude,
    longitude,
    hours,
    heading,
    port.name,
  )

  json.try_decode<Voyage>(saved) else panic("this is how a voyage is saved")
}

// The page takes this for another tab's sailing, and paints a frame of it.
pub fn move_boat(tab: BrowserTab, voyage: Voyage) {
  // The same text twice would be no news, though the page's own clock has moved on since.
  tab.store(:local, "voyage", none)
  tab.store(:local, "voyage", json.encode(voyage))
  wait(500ms)
}

pub fn shown(tab: BrowserTab, selector: Str) -> Text { tab.texts(css(selector)).join(" | ") }

pub fn tap_sky(tab: BrowserTab, x: F64, y: F64) {
  tab.point_at(css("canvas"), x, y)
  tab.pointer_down()
  tab.pointer_up()
}

// Where a star should be on the screen, for a sailor who's facing along her course.
pub fn place_of(tab: BrowserTab, id: StarId, voyage: Voyage = Voyage()) -> Point? {
  box = tab.bounding_box(css("canvas"))
  camera = Camera(Gaze { bearing: voyage.course }, box.width, box.height)
  if not voyage.sky().shows(stars.star(id)) { return none }
  camera.on_screen(voyage.sky().direction_of(stars.star(id)))
}

// Taps a star that's in the opening view.
pub fn tap_star(tab: BrowserTab, id: StarId) {
  at = place_of(tab, id) else panic("star {id} isn't in view")
  tap_sky(tab, at.x, at.y)
}

pub fn sketch(tab: BrowserTab, ids: [StarId]) {
  tap_star(tab, ids[0])
  tab.click("Join to others")
  for id in ids[1..] { tap_star(tab, id) }
}

// Begins a sketch without a tap, wherever its stars are.
pub fn put_sketch(tab: BrowserTab, taps: [StarId]) {
  tab.store(:session, "sketch", json.encode(Sketch { taps }))
  tab.reload()
}

pub fn keep_as(tab: BrowserTab, name: Str) {
  tab.type(css(".name-form input"), name)
  tab.click("Keep")
}

// The boat has to be near Kavu, which is at latitude 2 and longitude 27, and heading for it.
pub fn anchor_off_kavu(tab: BrowserTab) {
  tab.click("Hoist sail")
  expect becomes_true(12s, () => tab.is_visible("You have found Kavu"))
  tab.click("Read its directions")
}

pub fn erase_everything(tab: BrowserTab) {
  for order in ["Help", "Start over", "Erase them"] { tab.click(order) }
}

// Star 4 is the guide from Oruma to Kavu, and star 24 passes over Kavu.
pub fn well_used_notebook() -> Notebook {
  var known = Notebook {}
  known.constellations.add(Constellation {
    name: "the Heron",
    lines: [Line { from: 4, to: 24 }, Line { from: 24, to: 300 }],
  })

  known.constellations.add(Constellation { name: "the Net", lines: [Line { from: 21, to: 26 }] })
  known.name_star(24, "Ember")
  for (star, degrees) in [(4, 126.5), (21, 59.6), (24, 88.1)] {
    known.add_note(Note { star, moment: :rising, degrees, whereabouts: :at(:oruma) })
  }

  known
}

// Every part has something in it, and there's a note of each kind.
pub fn full_notebook() -> Notebook {
  var known = Notebook { ..well_used_notebook(), found: [:oruma, :tessil] }
  known.name_star(21, "Knot")
  older = Note { star: 24, moment: :highest, degrees: -13.2, whereabouts: :out_of(:oruma) }
  known.notes += [older, Note { ..older, moment: :rising, degrees: 88.2, hours_sailed: 3.0 }]
  known
}

// Each of these stars was seen to rise at Oruma. Its bearing there is no use anywhere else.
pub fn with_risings(ids: [StarId]) -> Notebook {
  Notebook {
    notes: ids.map(star => {
      degrees = sky.rising_bearing(stars.star(star), 22.0) else panic("it rises at Oruma")
      Note { star, moment: :rising, degrees, whereabouts: :at(:oruma) }
    }),
  }
}

// Adds the bright stars that rise north of east. One is nearly always low, to give her bearings.
pub fn with_bearings(known: Notebook = Notebook {}) -> Notebook {
  northern = stars.catalog.filter(star => star.is_bright() and 10.0 < star.declination < 68.0)
  Notebook { ..known, notes: known.notes + with_risings(northern.map(star => star.id)).notes }
}

// She has named Ember, and has seen no other star rise.
pub fn knowing_ember() -> Notebook {
  var known = with_risings([24])
  known.name_star(24, "Ember")
  known
}

// The button that watches the path of a page's first leg, or its second, and so on.
pub fn path_button(leg: Int) -> Text { css(".leg:nth-of-type({leg}) .watch-path button") }

// With reduced motion, each watch takes just a frame, and a click lets several pass.
pub fn watch_at_once(tab: BrowserTab, leg: Int) {
  tab.set_reduced_motion(true)
  tab.click(path_button(leg))
  expect becomes_true(4s, () => not tab.is_visible("Watching the sky"))
}

pub fn saved_notebook(tab: BrowserTab) -> Notebook {
  json.decode<Notebook>(tab.stored(:local, "notebook") else "")
}

// Each order saves the exact place, time and course.
pub fn saved_voyage(tab: BrowserTab) -> Voyage {
  json.try_decode<Voyage>(tab.stored(:local, "voyage") else "") else panic("no voyage was saved")
}

// Layout rounds to a fraction of a pixel.
pub fn lies_inside(inner: BoundingBox, outer: BoundingBox) -> Bool {
  inner.x > outer.x - 0.5
    and inner.y > outer.y - 0.5
    and inner.x + inner.width < outer.x + outer.width + 0.5
    and inner.y + inner.height < outer.y + outer.height + 0.5
}

// Presses a key for each letter, wherever the focus is.
pub fn type_on(tab: BrowserTab, letters: Str) {
  for letter in letters.chars {
    tab.press(if letter == ' ' { "space" } else { "{letter}" })
  }
}

// There's no sign of land for many hours around, so no landfall interrupts her, nothing ends a
// hurry, and only a star can give her bearings.
pub fn far_from_land(port: Island = :oruma) -> Voyage { at_sea(-50.0, 0.0, 30.0, 90.0, port: port) }

// From here, the boat anchors off Kavu some seven seconds after the sail is hoisted.
pub fn near_kavu() -> Voyage { at_sea(2.0, 24.0, 20.0, 90.0) }

// The boat is rounding Kavu's reef, and anchors within a second.
pub fn about_to_anchor() -> Voyage {
  var voyage = near_kavu()
  voyage.hoist_sail()
  loop {
    before = copy voyage
    if voyage.advance(0.5, []) is some(:anchored(_)) { return before }
  }
}
