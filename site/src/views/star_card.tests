import json
import test_tabs { BrowserTab, becomes_true, css, wait }
import ../rules/stars { StarId }
import ../rules/voyage { Voyage }
import ../sailor {
  at_sea, embark, keep_as, saved_voyage, shown, tap_sky, tap_star, with_bearings, with_risings,
}

with test_tabs

// Oruma is at latitude 22. Star 21 passes over 27.95, and acos(sin 27.95 / cos 22) is 59.6.
test "a star can be steered by once its rising is noted" {
  set_time_limit(3m)
  tab = embark()
  tap_star(tab, 21)
  expect shown(tab, "#standing") == "41° high in the west-northwest"
  expect not tab.is_visible("Steer for its rising")
  tab.click("Watch it rise")
  expect becomes_true(8s, () => tab.is_visible("Rose east-northeast (60°) at Oruma."))
  expect shown(tab, "#standing") == "Rising in the east-northeast"
  tab.click("Watch it peak")
  expect becomes_true(8s, () => tab.is_visible("Passed 6° north of overhead at Oruma."))
  expect tab.is_visible("Steer for its rising")
  tab.click("Put it astern")
  expect shown(tab, "#heading") == "Bow west-southwest (240°)"
  expect shown(tab, ".rising") == "Astern rises the lively white star"
}

test "a watch that's interrupted notes nothing" {
  set_time_limit(3m)
  tab = embark()
  tap_star(tab, 41)
  tab.click("Watch it rise")
  wait(500ms)
  tab.click("Stop waiting")
  tab.click("Watch it rise")
  tab.click("Watch it peak")
  wait(7s)
  expect shown(tab, ".sky-card li") == "Passed straight overhead at Oruma."
  tab.click("Watch it rise")
  expect tab.is_visible("Watching the sky")
  tab.click("Close")
  expect tab.is_visible("At anchor off Oruma")
}

test "a drag chooses no star, and a tap on the sea lets one go" {
  set_time_limit(3m)
  tab = embark()
  tap_star(tab, 26)
  expect shown(tab, ".sky-card h3") == "The fierce green star"
  tap_sky(tab, 100.0, 650.0)
  at = sailor.place_of(tab, 26) else panic("it's in view")
  tab.point_at(css("canvas"), at.x, at.y)
  tab.pointer_down()
  tab.point_at(css("canvas"), at.x + 30.0, at.y)
  tab.pointer_up()
  expect shown(tab, ".sky-card h3") == ""
}

test "a half-typed name doesn't carry over to another star" {
  set_time_limit(3m)
  tab = embark()
  tap_star(tab, 21)
  tab.click("Name this star")
  tab.type("Star's name", "Pea")
  tap_star(tab, 26)
  tab.click("Name this star")
  expect tab.value("Star's name") == ""
  keep_as(tab, "Lime")
  expect shown(tab, ".sky-card h3") == "Lime"
  tab.click("Name this star")
  tab.click("Remove name")
  expect shown(tab, ".sky-card h3") == "The fierce green star"
}

test "with reduced motion, the sky doesn't wheel while she waits" {
  set_time_limit(3m)
  tab = embark()
  tab.set_reduced_motion(true)
  tap_star(tab, 21)
  tab.click("Watch it rise")
  wait(500ms)
  expect tab.is_visible("Rose east-northeast (60°) at Oruma.")
}

// Opens the card of a star whose rising was noted at Oruma.
fn card_of(star: StarId, voyage: Voyage) -> BrowserTab {
  tab = embark(book: with_risings([star]), voyage: voyage)
  tab.set_reduced_motion(true)
  tab.click("Star notes")
  tab.click(css(".rising-notes button"))
  tab
}

// acos(sin 27.95 / cos 50) is 43.2, and acos(sin 27.95 / cos 40) is 52.3. At Kavu it would be 62.0.
// At these hours the star is low, so she has her bearings.
test "steering by a star uses its rising in the boat's own waters" {
  set_time_limit(3m)
  (latitude, hours, ahead, astern) = each(
    (50.0, 17.0, "Bow northeast (43°)", "Bow southwest (223°)"),
    (-40.0, 21.3, "Bow northeast (52°)", "Bow southwest (232°)"),
  )

  tab = card_of(21, at_sea(latitude, 40.0, hours, 0.0, port: :kavu))
  tab.click("Steer for its rising")
  expect shown(tab, "#heading") == ahead
  tab.click("the lively white star")
  tab.click("Put it astern")
  expect shown(tab, "#heading") == astern
}

// Vatiri is at latitude -32, and acos(sin 27.95 / cos 32) is 56.4.
test "a star that's watched away from home is noted there, beside the note from home" {
  set_time_limit(3m)
  (voyage, rose, passed, standing) = each(
    (
      Voyage(port: :vatiri),
      "Rose east-northeast (56°) at Vatiri.",
      "Passed 60° north of overhead at Vatiri.",
      "30° high in the north",
    ),
    (
      at_sea(50.0, 40.0, 12.0, 0.0, port: :kavu),
      "Rose northeast (43°) at sea, 0 hours out of Kavu.",
      "Passed 22° south of overhead at sea, 0 hours out of Kavu.",
      "68° high in the south",
    ),
  )

  tab = card_of(21, voyage)
  for order in ["Watch it rise", "Watch it peak"] {
    tab.click(order)
    wait(500ms)
  }

  expect shown(tab, ".sky-card li") == "{rose} | {passed}" and shown(tab, "#standing") == standing
  expect shown(tab, ".rising-notes span") == "{rose} | Rose east-northeast (60°) at Oruma."
  expect shown(tab, ".highest-notes span") == passed
}

// Star 0 passes over latitude 55.38, so it crosses the horizon only within 34.62 of the equator.
test "a noted star can't be steered by in waters where it doesn't rise" {
  set_time_limit(3m)
  (latitude, reason) = each((40.0, "never sets"), (-40.0, "never rises"))
  tab = card_of(0, at_sea(latitude, 70.0, 12.0, 0.0))
  tab.store(:local, "notebook", json.encode(with_bearings()))
  expect shown(tab, "#heading") == "Bow north (0°)"
  expect tab.is_visible("In these waters it {reason}.") and tab.is_disabled("Watch it rise")
  expect not tab.is_visible("Steer for its rising") and not tab.is_visible("Put it astern")
  expect tab.is_disabled("Watch it peak") == (latitude < 0.0)
}

// From latitude 50, star 21 rises at 43.2 and peaks in the south. From Oruma, it peaks in the
// north.
test "the sailor's eyes go to where a star rises or peaks in the boat's own waters" {
  set_time_limit(3m)
  tab = card_of(21, at_sea(50.0, 40.0, 12.0, 300.0))
  for (order, heading) in [("Watch it rise", 43.0), ("Watch it peak", 180.0)] {
    tab.click(order)
    wait(500ms)
    tab.click("Steer where I look")
    expect saved_voyage(tab).course.round() == heading
  }
}

// Star 21 is 60.2 degrees short of its peak, which from latitude -10 is on a bearing of 55.
test "tapping a star's name turns her eyes to where it stands now" {
  set_time_limit(3m)
  tab = card_of(21, at_sea(-10.0, 173.6, 12.0, 200.0))
  wait(500ms)
  tab.click("Steer where I look")
  expect saved_voyage(tab).course.round() == 55.0
}

// Star 21 is 78 degrees high, and her eyes put it somewhere on the canvas's middle line.
test "tapping a star's name brings it into view, even when she has zoomed in" {
  set_time_limit(3m)
  tab = card_of(21, at_sea(22.0, 20.0, 3.0, 90.0))
  tab.resize(1366, 650)
  for _ in 0..6 { tab.press_in(css("canvas"), "+") }
  tab.click(css(".rising-notes button"))
  wait(500ms)
  middle = tab.bounding_box(css("canvas")).width / 2.0
  var is_found = false
  for y in 20..650 by 40 {
    tap_sky(tab, middle, F64(y))
    is_found = shown(tab, ".sky-card li") == "Rose east-northeast (60°) at Oruma."
    if is_found { break }
  }

  expect is_found
}

// At this hour, the faint star 121 is 1.7 degrees above the sea.
test "the keyboard can pick a star that's just above the sea" {
  set_time_limit(3m)
  tab = card_of(121, Voyage(hours: 12.0))
  wait(500ms)
  note = shown(tab, ".sky-card li")
  tab.click("Close")
  for key in ["+", "+", "+", "enter"] { tab.press_in(css("canvas"), key) }
  expect note.starts_with("Rose") and shown(tab, ".sky-card li") == note

  // The ring shows where that was: 66% of the way down, for a gaze that's nearly level.
  ring = tab.bounding_box(css(".aim"))
  expect (ring.x + ring.width / 2.0).is_near(450.0, 1.0)
  expect (ring.y + ring.height / 2.0).is_near(525.9, 1.0)
}

test "a faint star can't be watched at a moment that daylight would hide" {
  set_time_limit(3m)
  tab = embark()
  for (star, name, can_watch_rise) in [
    (201, "A faint white star", true),
    (208, "A faint gold star", false),
  ] {
    tap_star(tab, star)
    expect shown(tab, ".sky-card h3") == name and tab.is_visible("Daylight hides part of its path.")
    expect tab.is_enabled("Watch it rise") == can_watch_rise and tab.is_disabled("Watch it peak")
    tab.click("Close")
  }
}
