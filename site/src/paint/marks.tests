import json
import test_tabs { BrowserTab, css, wait }
import ../navigator { Fix, Pixel, Sight, on_canvas }
import ../rules/camera { Camera, Gaze }
import ../rules/constellations { Constellation, Name }
import ../rules/notebook { Note }
import ../sailor {
  at_sea, embark, keep_as, knowing_ember, saved_voyage, shown, tap_sky, watch_at_once,
  with_bearings, with_risings,
}
import ./easel { background, hold_still, light, star_pixel, still_view, voyage_at }

with test_tabs

test "a constellation's line and a noted rising are painted" {
  set_time_limit(3m)
  var known = Notebook {}
  is_known = each(false, true)
  if is_known {
    known.constellations.add(Constellation { name: "Oar", lines: [Line { from: 17, to: 4 }] })
    known.add_note(Note { star: 4, moment: :rising, degrees: 126.5, whereabouts: :at(:oruma) })
  }

  // At the equator, star 4 rises 33.51 degrees south of east.
  tab = embark(book: with_bearings(known: known), voyage: at_sea(0.0, 0.0, 12.0, 123.51))
  tab.click("Hoist sail")
  tab.click("Lower sail")
  voyage = saved_voyage(tab)
  expect (light(tab, on_canvas(0.0, -1.1)) > 650) == is_known
  (a, b) = (voyage.sky().direction_of(stars.star(17)), voyage.sky().direction_of(stars.star(4)))
  middle = Camera(Gaze { bearing: 123.51 }, 900.0, 800.0).project((a + b).normalize_or_zero())
    else panic("it's in view")
  at = Pixel { x: middle.x, y: middle.y }
  expect [-1.0, 0.0, 1.0].any(down => light(tab, at.moved(0.0, down)) > 280) == is_known
}

// Star 4 passes over latitude -33.51, so it rises at acos(sin -33.51 / cos latitude).
test "the mark for a noted rising slides along the horizon with the boat's latitude" {
  set_time_limit(3m)
  risings = [(0.0, 123.51), (22.0, 126.54), (-40.0, 136.11), (50.0, 149.19)]
  first = Fix { latitude: 60.0, longitude: 145.0, hours: 27.0, heading: 131.0 }
  tab = still_view(first, book: with_bearings(known: with_risings([4])))

  // At latitude 60 it never rises, and has no mark.
  for latitude in [60.0, 0.0, 22.0, -40.0, 50.0] {
    hold_still(tab, Fix { ..first, latitude })
    for (seen_from, bearing) in risings {
      mark = first.pixel(Sight { bearing, altitude: -1.1 })
      expect (light(tab, mark) > 650) == (seen_from == latitude)
    }
  }
}

// A dark sky, with stars 21 and 26 in the middle of it, and stars 62 and 84 on the left.
const westward = Fix { latitude: 5.0, longitude: 304.0, hours: 12.0, heading: 285.0 }

fn two_figures(left: Name, middle: Name) -> Notebook {
  var book = Notebook {}
  book.constellations.add(Constellation { name: left, lines: [Line { from: 62, to: 84 }] })
  book.constellations.add(Constellation { name: middle, lines: [Line { from: 21, to: 26 }] })
  book
}

// A row of pixels through the letters that stand on this point, which is read like a bar code.
fn scan(tab: BrowserTab, at: Pixel) -> List<Int> {
  List.filled_by(60, i => light(tab, at.moved(F64(i) - 30.0, -4.0)))
}

// Scans the label that's above two stars.
fn scan_above(tab: BrowserTab, first: StarId, second: StarId) -> List<Int> {
  (a, b) = (star_pixel(westward, first), star_pixel(westward, second))
  scan(tab, Pixel { x: (a.x + b.x) / 2.0, y: min(a.y, b.y) - 20.0 })
}

// How many pixels have ink in only one of two scans.
fn differences(a: [Int], b: [Int]) -> Int {
  List.filled_by(a.size, i => (a[i] - b[i]).abs()).count(gap => gap > 100)
}

// Fonts vary, so the letters are compared with those of a notebook that always had the new name.
test "a rename changes the letters over that constellation, and no others" {
  set_time_limit(3m)
  tab = still_view(westward, book: two_figures("Net", "Heron"))
  (net, heron) = (scan_above(tab, 62, 84), scan_above(tab, 21, 26))
  tab.click("Back to the boat")
  tab.click("Constellations")
  tab.click("Rename Heron")
  keep_as(tab, "Whale")
  hold_still(tab, westward)
  whale = scan_above(tab, 21, 26)
  expect differences(whale, heron) >= 10 and differences(scan_above(tab, 62, 84), net) == 0

  tab.store(:local, "notebook", json.encode(two_figures("Oar", "Whale")))
  tab.reload()
  wait(1500ms)
  hold_still(tab, westward)
  expect differences(scan_above(tab, 21, 26), whale) == 0
  expect differences(scan_above(tab, 62, 84), net) >= 5
}

test "a star's own name is painted under it, as soon as another tab gives it" {
  set_time_limit(3m)
  tab = still_view(westward)
  var scans = List<List<Int>>()
  for name in ["Lime", "Ember", "Lime"] {
    var book = Notebook {}
    book.name_star(26, Name.of(name))
    tab.store(:local, "notebook", json.encode(book))
    wait(500ms)
    scans.push(scan(tab, star_pixel(westward, 26).moved(0.0, 28.0)))
  }

  expect differences(scans[0], scans[1]) >= 10 and differences(scans[0], scans[2]) == 0
}

// Whether a thin gold stroke passes within a pixel above or below this one.
fn has_gold(tab: BrowserTab, at: Pixel) -> Bool {
  [-1.0, 0.0, 1.0].any(down => {
    color = tab.color_at(css("canvas"), at.x, at.y + down)
    color.r > 110 and color.r > color.b
  })
}

// Star 26 is at declination 15.09 and ascension 54.97.
test "the chosen star's ring and path move with the sky" {
  set_time_limit(3m)
  tab = embark(voyage: voyage_at(westward))
  tap_sky(tab, star_pixel(westward, 26).x, star_pixel(westward, 26).y)
  fixes = [westward, Fix { ..westward, latitude: 45.0, hours: 11.5 }]
  for fix in fixes {
    hold_still(tab, fix)
    for other in fixes {
      expect has_gold(tab, star_pixel(other, 26).moved(0.0, 13.0)) == (other == fix)
      expect has_gold(tab, other.pixel(other.sight(15.09, 74.97))) == (other == fix)
    }
  }
}

// Whether all four sides of the steering mark's diamond are painted around this pixel.
fn has_diamond(tab: BrowserTab, at: Pixel) -> Bool {
  if not at.moved(0.0, -30.0).is_in_the_sky() { return false }
  [(-11.0, -11.0), (11.0, -11.0), (11.0, 11.0), (-11.0, 11.0)].all(((right, down)) => {
    [-1.0, 0.0, 1.0].any(nudge => {
      color = tab.color_at(css("canvas"), at.x + right + nudge, at.y + down)
      color.g > 200 and color.g > color.r + 80
    })
  })
}

// She has to be facing the bow, and the boat has to be where her last order saved it.
fn saved_fix(tab: BrowserTab) -> Fix {
  voyage = saved_voyage(tab)
  Fix {
    latitude: voyage.place.latitude,
    longitude: voyage.place.longitude,
    hours: voyage.hours,
    heading: voyage.heading(),
  }
}

fn marked_stars(tab: BrowserTab) -> List<StarId> {
  (fix, path): (Fix, List<StarId>) = (saved_fix(tab), [4, 18, 25, 46])
  path.filter(id => has_diamond(tab, star_pixel(fix, id)))
}

// A second is 0.3 hours, or 1.2 in a hurry. Kavu's cloud would end a hurry in the eighth hour.
test "bound for Kavu, just the star that the helm names has the steering mark, and only under sail" {
  set_time_limit(5m)
  tab = embark()
  watch_at_once(tab, 2)
  expect tab.is_visible("At anchor off Oruma")
  for order in ["Steer for its rising", "Hoist sail"] { tab.click(order) }
  stretches: List<(Duration, Duration, F64, List<StarId>, Str)> = [
    (1500ms, 500ms, 1.0, [4], "Steering by the brilliant white star"),
    (0s, 2500ms, 4.0, [], "Nothing to steer by"),
    (0s, 2s, 6.5, [18], "Steering by the brilliant green star"),
    (6500ms, 500ms, 9.0, [46], "Steering by the lively amber star"),
  ]

  for (unhurried, hurried, hours, marked, helm) in stretches {
    wait(unhurried)
    tab.click("Hurry")
    wait(hurried)
    tab.click("Lower sail")
    expect saved_voyage(tab).hours_sailed.is_near(hours, 0.1) and marked_stars(tab) == []
    tab.click("Hoist sail")
    expect (marked_stars(tab), shown(tab, "#steering")) == (marked, helm)
  }
}

// Ember is 5 degrees high, and rises at 88.
test "a star that's both chosen and steered by has the ring and the diamond" {
  set_time_limit(3m)
  fix = Fix { latitude: -40.0, longitude: 20.0, hours: 25.0, heading: 88.0 }
  tab = embark(book: knowing_ember(), voyage: voyage_at(fix))

  // The sky has turned a little since the page opened, and an order saves the exact time.
  tab.click("Steer where I look")
  at = star_pixel(saved_fix(tab), 24)
  tap_sky(tab, at.x, at.y)
  expect shown(tab, ".sky-card h3") == "Ember" and not has_diamond(tab, at)
  ring = light(tab, at.moved(0.0, -13.0))
  expect ring > light(tab, at.moved(0.0, -17.0)) + 40
  tab.click("Hoist sail")
  expect has_diamond(tab, at) and (light(tab, at.moved(0.0, -13.0)) - ring).abs() < 20
}

test "a sketch is painted between the stars that were tapped" {
  set_time_limit(3m)
  tab = embark(voyage: voyage_at(westward))
  (from, to) = (star_pixel(westward, 26), star_pixel(westward, 21))
  middle = westward.pixel(westward.sight(21.52, 54.58))
  tap_sky(tab, from.x, from.y)
  tab.click("Join to others")
  hold_still(tab, westward)
  expect not has_gold(tab, middle)
  tab.click("Back to the boat")
  tap_sky(tab, to.x, to.y)
  hold_still(tab, westward)
  expect has_gold(tab, middle)
}

// Straight up is at (450, 400), and 2 degrees from it is 935 * tan(1) or 16.3 pixels.
test "the ring overhead is as wide as the notes' word for it" {
  set_time_limit(3m)
  tab = embark(voyage: voyage_at(Fix { ..westward, latitude: 50.0 }))
  for _ in 0..12 { tab.press_in(css("canvas"), "up") }
  hold_still(tab, Fix { ..westward, latitude: 50.0 })
  for side in [-1.0, 1.0] {
    rim = Pixel { x: 450.0, y: 400.0 + 16.3 * side }
    expect light(tab, rim) > background(tab, rim.moved(0.0, -5.0 * side)) + 120
  }
}

test "a constellation is labeled over the stars in view when its highest is off the screen" {
  set_time_limit(3m)
  high = stars.catalog.first_where(
    star => -400.0 < star_pixel(westward, star.id).y < -100.0
      and westward.sight(star.declination, star.ascension).altitude > 70.0
  ) else panic("one is nearly overhead")
  tab = still_view(westward)
  var scans = List<List<Int>>()
  for name in ["Heron", "Whale"] {
    var book = Notebook {}
    book.constellations.add(Constellation { name, lines: [Line { from: 26, to: high.id }] })
    tab.store(:local, "notebook", json.encode(book))
    wait(500ms)
    scans.push(scan_above(tab, 26, 26))
  }

  expect differences(scans[0], scans[1]) >= 10
}

// How far apart two scans' letters are, whatever their colors.
fn mismatch(a: [Int], b: [Int]) -> F64 {
  (first, second) = (ink(a), ink(b))
  List.filled_by(a.size, i => (first[i] - second[i]).abs()).sum()
}

// From 0 for a scan's darkest pixel to 1 for its lightest.
fn ink(scanned: [Int]) -> List<F64> {
  sorted = scanned.sorted()
  scanned.map(each => F64(each - sorted[0]) / F64(sorted[sorted.size - 1] - sorted[0]))
}

// Fonts vary, so each word is compared with a star's name in the same letters. Star 0 is due north.
test "each compass word stands on its own bearing" {
  set_time_limit(3m)
  fix = Fix { latitude: 0.0, longitude: 133.1, hours: 12.0, heading: 0.0 }
  tab = still_view(fix)
  var samples = List<List<Int>>()
  for word in ["north", "east", "south", "west"] {
    var book = with_bearings()
    book.name_star(0, Name.of(word))
    tab.store(:local, "notebook", json.encode(book))
    wait(500ms)
    samples.push(scan(tab, star_pixel(fix, 0).moved(0.0, 28.0)))
  }

  for quarter in 0..4 {
    facing = Fix { ..fix, heading: 90.0 * F64(quarter) }
    tab.store(:local, "voyage", json.encode(voyage_at(facing)))
    tab.reload()
    wait(1500ms)
    seen =
      scan(tab, facing.pixel(Sight { bearing: facing.heading, altitude: 0.0 }).moved(0.0, 24.0))
    expect samples.min_by(sample => mismatch(sample, seen)) == samples[quarter]
  }
}

// Ember rises at 87.7 here, at hour 24.56. The word for east is just to the right of its mark.
test "the horizon is bare without her bearings, and has its words and marks as a watch ends" {
  set_time_limit(3m)
  fix = Fix { latitude: -40.0, longitude: 20.0, hours: 22.0, heading: 87.7 }
  tab = embark(book: knowing_ember(), voyage: voyage_at(fix))
  tab.set_reduced_motion(true)
  tab.click("Ember")
  wait(500ms)
  mark = fix.pixel(Sight { bearing: 87.7, altitude: -1.1 })
  word = fix.pixel(Sight { bearing: 90.0, altitude: 0.0 }).moved(0.0, 24.0)
  for has_bearings in [false, true] {
    if has_bearings {
      tab.click("Watch it rise")
      wait(500ms)
    }

    expect shown(tab, "#heading") == if has_bearings { "Bow east (88°)" } else { "Bearings lost" }
    for order in ["Steer for its rising", "Put it astern"] {
      expect tab.is_visible(order) == has_bearings
    }

    expect (light(tab, mark) > 480) == has_bearings
    letters = scan(tab, word)[18..44]
    expect (differences(letters[1..], letters[..25]) >= 4) == has_bearings
  }
}

// The first hour is a winter night there, and the second a summer morning. Even sunlit snow has
// less light than 720.
test "near the ice, a compass word has white letters with a thin dark edge" {
  set_time_limit(3m)
  fix = Fix { latitude: 69.9, longitude: 0.0, hours: each(1446.0, 482.0), heading: 20.0 }
  tab = still_view(fix, book: with_bearings())
  letters = scan(tab, fix.pixel(Sight { bearing: 0.0, altitude: 0.0 }).moved(0.0, 24.0))[10..50]
  expect letters.count(each => each > 720) >= 4 and 4 <= letters.count(each => each < 200) <= 20
}
