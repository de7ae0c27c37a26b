import test_tabs { becomes_true, css, wait }
import ../navigator { Fix }
import ../rules/constellations { Constellation, Line }
import ../sailor {
  at_sea, embark, far_from_land, keep_as, knowing_ember, move_boat, saved_voyage, shown,
  with_risings,
}

with test_tabs

test "the helm turns the bow, and looking around doesn't" {
  set_time_limit(3m)
  tab = embark()
  expect shown(tab, ".situation p") == "Dusk · Bow west (270°)"
  tab.click("Turn to port")
  expect shown(tab, "#heading") == "Bow west (265°)"
  tab.click("Turn to starboard")
  tab.press_in(css("canvas"), "right")
  expect shown(tab, "#heading") == "Bow west (270°)"
  tab.click("Steer where I look")
  expect shown(tab, "#heading") == "Bow west (281°)"
}

test "the signs of land fade astern, and a lost sailor can turn back" {
  set_time_limit(3m)
  tab = embark()
  tab.click("Hoist sail")
  tab.click("Hurry")
  for sign in [
    "Oruma lies astern.",
    "Terns are flying home, astern.",
    "A cloud stands still, astern.",
    "",
  ] {
    expect becomes_true(4s, () => shown(tab, "#sign") == sign)
  }

  tab.click("Lost? Turn back to Oruma")
  tab.click("Cancel")
  expect tab.is_visible("Under sail")
  tab.click("Lost? Turn back to Oruma")
  tab.click("Turn back")
  expect tab.is_visible("At anchor off Oruma") and tab.is_disabled("Hurry")
}

// The white star 21 and the fainter amber star 79 rise at 60 and 58 from Oruma, at 62 and 61 from
// Kavu, and at 43.2 and 40.4 from latitude 50. Star 69 rises far from them, and is low enough to
// give her bearings.
test "the helm names the brightest noted star that rises ahead or astern in the boat's own waters" {
  set_time_limit(3m)
  tab = embark(book: with_risings([79, 21, 69]))
  for (latitude, heading, expected) in [
    (22.0, 59.0, "Ahead rises the lively white star"),
    (50.0, 59.0, ""),
    (50.0, 46.5, ""),
    (50.0, 46.0, "Ahead rises the lively white star"),
    (50.0, 41.0, "Ahead rises the lively white star"),
    (50.0, 39.0, "Ahead rises the quiet amber star"),
    (50.0, 223.0, "Astern rises the lively white star"),
    (50.0, 239.0, ""),
  ] {
    move_boat(tab, at_sea(latitude, 90.0, 12.0, heading, port: :kavu))
    expect shown(tab, ".rising") == expected
  }
}

// Kavu is at latitude 2 and longitude 27, and hasn't been found.
test "the lookout points from the bow toward the land, and doesn't name it" {
  set_time_limit(3m)
  tab = embark()
  for (latitude, longitude, heading, expected) in [
    (-8.0, 27.0, 30.0, "A cloud stands still, off the port bow."),
    (2.0, 20.0, 0.0, "Terns are flying home, to starboard."),
    (6.0, 27.0, 180.0, "Land, dead ahead!"),
  ] {
    move_boat(tab, at_sea(latitude, longitude, 12.0, heading))
    expect shown(tab, "#sign") == expected
  }
}

test "without her bearings she can still turn, steer by eye, read her notes and turn back" {
  set_time_limit(3m)
  tab = embark(book: knowing_ember(), voyage: at_sea(-40.0, 20.0, 22.0, 90.0))
  tab.click("Turn to starboard")
  expect shown(tab, "#heading") == "Bearings lost" and saved_voyage(tab).course == 95.0
  tab.press_in(css("canvas"), "right")
  tab.click("Steer where I look")
  expect saved_voyage(tab).course.round() == 101.0
  tab.click("Ember")
  expect shown(tab, ".sky-card li") == "Rose east (88°) at Oruma."
  for order in ["Lost? Turn back to Oruma", "Turn back"] { tab.click(order) }
  expect shown(tab, "#heading") == "Bow west (270°)" and tab.is_visible("Steer for its rising")
}

test "nothing is said to rise ahead or astern until she has her bearings again" {
  set_time_limit(3m)
  (bow, rising) = each((90.0, "Ahead rises Ember"), (270.0, "Astern rises Ember"))
  tab = embark(book: knowing_ember(), voyage: at_sea(-40.0, 20.0, 22.0, bow))
  expect (shown(tab, "#heading"), shown(tab, ".rising")) == ("Bearings lost", "")
  for order in ["Ember", "Watch it rise"] { tab.click(order) }
  expect becomes_true(8s, () => {
    is_over = tab.is_visible("Resting at sea")
    expect shown(tab, ".rising") == if is_over { rising } else { "" }
    is_over
  })
}

// Ember is 5 degrees high, and rises at 88.
test "under sail, the helm says what she steers by in place of what rises ahead or astern" {
  set_time_limit(3m)
  tab = embark(book: knowing_ember())
  tab.click("Ember")
  for (course, at_rest, under_sail) in [
    (97.0, "", "Steering by Ember"),
    (277.0, "", "Steering by Ember"),
    (88.0, "Ahead rises Ember", "Steering by Ember"),
    (268.0, "Astern rises Ember", "Steering by Ember"),
    (99.0, "", "Nothing to steer by"),
    (180.0, "", "Nothing to steer by"),
  ] {
    move_boat(tab, at_sea(-40.0, 20.0, 25.0, course))
    expect (shown(tab, ".rising"), shown(tab, "#steering")) == (at_rest, "")
    tab.click("Hoist sail")
    expect (shown(tab, ".rising"), shown(tab, "#steering")) == ("", under_sail)
    expect shown(tab, "#heading").ends_with("({course}°)")
      and tab.is_visible("Steer for its rising")
  }

  move_boat(tab, at_sea(12.0, 0.0, 12.0, 30.0))
  tab.click("Hoist sail")
  expect shown(tab, "#steering") == "Steering by the sign of land"
}

// Ember is 32 degrees high.
test "the helm follows a constellation's new name, and loses its star once it's forgotten" {
  set_time_limit(3m)
  var known = knowing_ember()
  known.constellations.add(Constellation { name: "the Heron", lines: [Line { from: 4, to: 24 }] })
  tab = embark(book: known, voyage: at_sea(-40.0, 20.0, 27.5, 90.0))
  for order in ["Hoist sail", "Constellations", "Rename the Heron"] { tab.click(order) }
  expect shown(tab, "#steering") == "Steering by Ember of the Heron"
  keep_as(tab, "the Egret")
  expect shown(tab, "#steering") == "Steering by Ember of the Egret"
  expect shown(tab, "#heading") == "Bow east (90°)"
  for order in ["Forget the Egret", "Forget it"] { tab.click(order) }
  expect shown(tab, "#steering") == "Nothing to steer by"
    and shown(tab, "#heading") == "Bearings lost"
}

// Unhurried, 6.5 seconds are 1.95 hours. Hurried, a second is 1.2.
test "the swell takes the bow from her course, and both are saved" {
  set_time_limit(5m)
  tab = embark(voyage: far_from_land())
  tab.click("Hoist sail")
  expect shown(tab, "#heading") == "Bearings lost"
    and shown(tab, "#steering") == "Nothing to steer by"
  wait(6500ms)
  tab.click("Lower sail")
  expect saved_voyage(tab).heading().round() == 106.0
  for order in ["Hoist sail", "Hurry"] { tab.click(order) }
  wait(4s)
  expect shown(tab, "#sailed") == "7 hours sailed"
  tab.click("Lower sail")
  wait(2s)
  tab.reload()
  expect (saved_voyage(tab).heading(), saved_voyage(tab).course) == (130.0, 90.0)
  tab.click("Turn to port")
  expect (saved_voyage(tab).heading(), saved_voyage(tab).course) == (125.0, 125.0)
}

// Ember rises ahead at about hour 24.3.
test "after a reload, the bow comes back to her course as a star rises on it" {
  set_time_limit(3m)
  tab = embark(book: knowing_ember(), voyage: at_sea(-40.0, 20.0, 22.0, 90.0))
  for order in ["Hoist sail", "Hurry"] { tab.click(order) }
  wait(1500ms)
  tab.reload()
  wait(1500ms)
  tab.set_reduced_motion(true)
  for order in ["Ember", "Watch it rise"] { tab.click(order) }
  wait(500ms)
  expect shown(tab, "#heading") == "Bow east-southeast (104°)"
  tab.click("Hoist sail")
  wait(500ms)
  expect shown(tab, "#heading") == "Bow east (90°)"
    and shown(tab, "#steering") == "Steering by Ember"
}

// A test can't read the glass behind the words, which was checked by eye in this very view.
test "the helm's glass spans all its words where the sun lies behind them, and fits a phone" {
  set_time_limit(3m)
  fix = Fix { latitude: -40.0, longitude: 20.0, hours: 22.0, heading: 90.0 }
  tab = embark(book: knowing_ember(), voyage: at_sea(-40.0, 20.0, 22.0, 90.0))
  sun = fix.pixel(fix.sun())
  glass = tab.bounding_box(css(".situation"))
  expect glass.x < sun.x < glass.x + glass.width and glass.y < sun.y < glass.y + glass.height
  for (width, height) in [(1280, 800), (360, 640)] {
    tab.resize(width, height)
    box = tab.bounding_box(css(".situation"))
    expect box.x >= 0.0 and not box.overlaps(tab.bounding_box(css(".tools")))
    for words in tab.bounding_boxes(css(".situation > *")) {
      expect box.x < words.x and words.x + words.width < box.x + box.width
      expect box.y < words.y and words.y + words.height < box.y + box.height
    }
  }
}

test "the ice stops her with the sail up or down, and she can turn back from it" {
  set_time_limit(3m)
  tab = embark(voyage: at_sea(69.0, 0.0, 30.0, 0.0))
  expect shown(tab, ".situation h2") == "Resting at sea"
  tab.click("Hoist sail")
  wait(7s)
  expect shown(tab, ".situation h2") == "At the edge of the ice"
  tab.click("Lower sail")
  expect shown(tab, ".situation h2") == "At the edge of the ice"
  at_the_ice = saved_voyage(tab)
  for order in ["Lost? Turn back to Oruma", "Turn back"] { tab.click(order) }
  expect shown(tab, ".situation h2") == "At anchor off Oruma"
  expect (saved_voyage(tab).hours - at_the_ice.hours).is_near(19.2, 0.05)
}
