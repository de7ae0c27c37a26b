import test_tabs { becomes_true, css, wait }
import ./rules/constellations { Constellation, Line }
import ./rules/islands { Island }
import ./rules/notebook { Note, Notebook }
import ./sailor { at_sea, embark, keep_as, shown, sketch, tap_sky, tap_star }

with test_tabs

test "the helm turns the bow, and looking around doesn't" {
  set_time_limit(3m)
  tab = embark()
  expect shown(tab, "#heading") == "Bow west (270°)"
  tab.click("Turn to port")
  expect shown(tab, "#heading") == "Bow west (265°)"
  tab.click("Turn to starboard")
  tab.press_in(css("canvas"), "right")
  expect shown(tab, "#heading") == "Bow west (270°)"
  tab.click("Steer where I look")
  expect shown(tab, "#heading") == "Bow west (281°)"
}

test "the signs of land fade astern, and a lost sailor can turn back" {
  set_time_limit(3m)
  tab = embark()
  tab.click("Hoist sail")
  tab.click("Hurry")
  for sign in [
    "Oruma lies astern.",
    "Terns are flying home, astern.",
    "A cloud stands still, astern.",
    "",
  ] {
    expect becomes_true(4s, () => shown(tab, "#sign") == sign)
  }

  tab.click("Lost? Turn back to Oruma")
  tab.click("Cancel")
  expect tab.is_visible("Under sail")
  tab.click("Lost? Turn back to Oruma")
  tab.click("Turn back")
  expect tab.is_visible("At anchor off Oruma") and tab.is_disabled("Hurry")
}

// Oruma is at latitude 22. Star 21 passes over 27.95, and acos(sin 27.95 / cos 22) is 59.6.
test "a star can be steered by once its rising is noted" {
  set_time_limit(3m)
  tab = embark()
  tap_star(tab, 21)
  expect shown(tab, "#standing") == "41° high in the west-northwest"
  expect not tab.is_visible("Steer for its rising")
  tab.click("Watch it rise")
  expect becomes_true(8s, () => tab.is_visible("Rose east-northeast (60°) at Oruma."))
  expect shown(tab, "#standing") == "Rising in the east-northeast"
  tab.click("Watch it peak")
  expect becomes_true(8s, () => tab.is_visible("Passed 6° north of overhead at Oruma."))
  expect tab.is_visible("Steer for its rising")
  tab.click("Put it astern")
  expect shown(tab, "#heading") == "Bow west-southwest (240°)"
  expect shown(tab, ".rising") == "Astern rises a bright white star"
}

test "a watch that's interrupted notes nothing" {
  set_time_limit(3m)
  tab = embark()
  tap_star(tab, 41)
  tab.click("Watch it rise")
  wait(500ms)
  tab.click("Stop waiting")
  tab.click("Watch it rise")
  tab.click("Watch it peak")
  wait(7s)
  expect shown(tab, ".sky-card li") == "Passed straight overhead at Oruma."
  tab.click("Watch it rise")
  expect tab.is_visible("Watching the sky")
  tab.click("Close")
  expect tab.is_visible("At anchor off Oruma")
}

test "a drag chooses no star, and a tap on the sea lets one go" {
  set_time_limit(3m)
  tab = embark()
  tap_star(tab, 26)
  expect shown(tab, ".sky-card h3") == "A bright green star"
  tap_sky(tab, 100.0, 650.0)
  at = sailor.place_of(tab, 26) else panic("it's in view")
  tab.point_at(css("canvas"), at.x, at.y)
  tab.pointer_down()
  tab.point_at(css("canvas"), at.x + 30.0, at.y)
  tab.pointer_up()
  expect shown(tab, ".sky-card h3") == ""
}

test "stars are joined into a constellation, through the usual mistakes" {
  set_time_limit(3m)
  tab = embark()
  sketch(tab, [21])
  keep_as(tab, "the Heron")
  expect tab.is_visible("Join at least two stars first.")
  for id in [26, 79, 56] { tap_star(tab, id) }
  tab.click("Undo")
  tap_sky(tab, 100.0, 650.0)
  expect shown(tab, "#lines") == "2 lines"
  keep_as(tab, "  ")
  expect tab.is_visible("A name needs 1 to 32 characters.")
  keep_as(tab, "the Heron")

  sketch(tab, [56, 21, 83])
  expect tab.is_visible("That star is already in the Heron.")
  keep_as(tab, "the Heron")
  expect tab.is_visible("Another constellation has that name.") and shown(tab, "#lines") == "1 line"
  tab.click("Cancel")
  tap_star(tab, 56)
  expect shown(tab, ".sky-card h3") == "A bright amber star"
  tap_star(tab, 79)
  expect shown(tab, ".sky-card h3") == "The third star of the Heron"
}

test "a half-typed name doesn't carry over to another star" {
  set_time_limit(3m)
  tab = embark()
  tap_star(tab, 21)
  tab.click("Name this star")
  tab.type("Star's name", "Pea")
  tap_star(tab, 26)
  tab.click("Name this star")
  expect tab.value("Star's name") == ""
  keep_as(tab, "Lime")
  expect shown(tab, ".sky-card h3") == "Lime"
  tab.click("Name this star")
  tab.click("Remove name")
  expect shown(tab, ".sky-card h3") == "A bright green star"
}

test "the directions lead to Kavu, which earns a page with the way back" {
  set_time_limit(5m)
  tab = embark()
  expect tab.texts(css(".leg h3")) == ["To a rumored island", "To a rumored island"]
  tab.click("a brilliant white star")
  expect shown(tab, "#standing") == "Below the horizon" and tab.is_disabled("Join to others")
  tab.click("Watch it rise")
  expect becomes_true(8s, () => tab.is_visible("Steer for its rising"))
  tab.click("Steer for its rising")
  tab.click("Hoist sail")
  tab.click("Hurry")

  // The first sign of land ends the hurry.
  expect becomes_true(10s, () => tab.attribute("Hurry", "aria-pressed") == "false")
  expect shown(tab, "#sign").starts_with("A cloud stands still")
  tab.click("Hurry")
  for _ in 0..6 {
    if not tab.is_visible("Look") { break }
    tab.click("Look")
    wait(500ms)
    if tab.is_visible("Look") { tab.click("Steer where I look") }
  }

  expect becomes_true(10s, () => tab.is_visible("You have found Kavu"))
  tab.click("Read its directions")
  expect shown(tab, "#found") == "2 of 12 islands" and tab.is_visible("At anchor off Kavu")
  expect tab.texts(css(".leg h3")) == ["To a rumored island", "To Oruma"]

  // Oruma's reef is 20 degrees north and 28 west, or 33 away, and the boat makes 2.5 an hour.
  expect tab.is_visible("Hold northwest for about 13 hours.")
  expect tab.texts(css(".leg"))[1].contains("Turn your stern to the rising of")
  expect shown(tab, "#rumors") == "Rumors still to follow: from Oruma."
  tab.click("Oruma")
  expect tab.texts(css(".leg h3")) == ["To a rumored island", "To Kavu"]
  expect tab.is_visible("These directions start from Oruma, but your last port was Kavu.")
}

// Star 4 is the guide from Oruma to Kavu, and star 24 passes over Kavu.
fn well_used_notebook() -> Notebook {
  var known = Notebook {}
  known.constellations.add(Constellation {
    name: "the Heron",
    lines: [Line { from: 4, to: 24 }, Line { from: 24, to: 300 }],
  })

  known.constellations.add(Constellation { name: "the Net", lines: [Line { from: 21, to: 26 }] })
  known.name_star(24, "Ember")
  for (star, degrees) in [(4, 126.5), (21, 59.6), (24, 88.1)] {
    known.add_note(Note { star, passage: :rising, degrees, whereabouts: :at(:oruma) })
  }

  known
}

test "renaming a constellation changes its name everywhere, and keeps its stars" {
  set_time_limit(3m)
  tab = embark(book: well_used_notebook())
  tab.click("the first star of the Heron")
  tab.click("Constellations")
  tab.click("Rename the Heron")
  keep_as(tab, "the Net")
  expect tab.is_visible("Another constellation has that name.")
  keep_as(tab, "the Eel")
  expect shown(tab, ".constellation h3") == "the Eel | the Net"
  expect shown(tab, ".constellation p") == "3 stars | 2 stars"
  expect tab.count(css(".portrait circle")) == 5 and tab.count(css(".portrait line")) == 3
  expect shown(tab, ".sky-card h3") == "The first star of the Eel"
  expect shown(tab, ".rising") == "Astern rises Ember of the Eel"
  tab.click("Star notes")
  expect shown(tab, ".rising-notes button")
    == "the first star of the Net | Ember of the Eel | the first star of the Eel"
  expect tab.texts(css(".rising-notes span"))[1] == "Rose east (88°) at Oruma."
  tab.click("Directions")
  directions =
    "a bright gold star | a bright white star | the first star of the Eel | Ember of the Eel"
  expect shown(tab, ".leg button") == directions
  tab.reload()
  expect shown(tab, ".leg button") == directions
}

test "forgetting a constellation asks first, and leaves its stars their own names" {
  set_time_limit(3m)
  tab = embark(book: well_used_notebook())
  tab.click("Constellations")
  tab.click("Forget the Net")
  tab.click("Cancel")
  tab.click("Forget the Heron")
  tab.click("Forget it")
  expect shown(tab, ".constellation h3") == "the Net"
  tab.click("Directions")
  expect shown(tab, ".leg button").ends_with("a brilliant white star | Ember")
}

test "a reload finds the boat where it was, with its sail down" {
  set_time_limit(3m)
  tab = embark(voyage: at_sea(-50.0, 0.0, 30.0, 90.0))
  tab.click("Hoist sail")
  tab.click("Hurry")
  wait(3s)
  tab.reload()
  expect tab.is_visible("Resting at sea") and shown(tab, "#sailed") == "3 hours sailed"
  expect shown(tab, "#heading") == "Bow east (90°)" and shown(tab, "#date") == "Day 2, night"
}

test "two tabs share one boat and one notebook" {
  set_time_limit(5m)
  (first, second) = (embark(), embark())
  sketch(first, [21, 26])
  sketch(second, [26, 83])
  keep_as(first, "the Heron")
  keep_as(second, "the Eel")
  expect second.is_visible("A star can be in only one constellation.")
  first.click("Hoist sail")
  first.click("Hurry")
  wait(2s)
  expect first.is_visible("Under sail") and second.is_visible("Resting at sea")
  expect shown(second, "#sailed") == "2 hours sailed"
}

test "coming home ends the voyage only once every island is found" {
  set_time_limit(5m)
  count = each(11, 12)
  tab = embark(
    book: Notebook { found: Island.all[..count] },
    voyage: at_sea(22.0, 3.0, 900.0, 270.0),
  )
  tab.click("Hoist sail")
  expect becomes_true(10s, () => shown(tab, ".situation h2") == "At anchor off Oruma")
  expect tab.is_visible("Home, under your own stars") == (count == 12)
  expect shown(tab, "#found") == "{count} of 12 islands"
}

test "the keyboard sails the boat and picks a star, but not while a name is being typed" {
  set_time_limit(3m)
  tab = embark()
  tab.press("d")
  tab.press_in(css("canvas"), "enter")
  tab.click("Name this star")
  for key in ["s", "a", "w"] { tab.press_in("Star's name", key) }
  expect shown(tab, "#heading") == "Bow west (275°)" and tab.is_visible("At anchor off Oruma")
  tab.press("escape")
  expect tab.is_visible("Name this star")
  tab.press("escape")
  tab.press("s")
  expect tab.is_visible("Under sail") and not tab.is_visible("Name this star")
}

test "the voyage waits for the help, and starting over erases everything" {
  set_time_limit(3m)
  known = Notebook { ..well_used_notebook(), found: [:oruma, :kavu] }
  tab = embark(book: known, voyage: at_sea(-50.0, 0.0, 30.0, 90.0))
  tab.click("Hoist sail")
  tab.click("Help")
  wait(3s)
  expect shown(tab, "#sailed") == "0 hours sailed"
  tab.click("Start over")
  tab.click("Erase them")
  tab.reload()
  expect shown(tab, "#found") == "1 of 12 islands" and shown(tab, "#date") == "Day 1, dusk"
  expect shown(tab, ".coach").starts_with("Drag to look around.")
  expect tab.is_visible("a brilliant white star")
}

test "with reduced motion, the sky doesn't wheel while she waits" {
  set_time_limit(3m)
  tab = embark()
  tab.set_reduced_motion(true)
  tap_star(tab, 21)
  tab.click("Watch it rise")
  wait(500ms)
  expect tab.is_visible("Rose east-northeast (60°) at Oruma.")
}

test "the helm fits a phone, and a star's card takes the notebook's place" {
  set_time_limit(3m)
  tab = embark()
  tab.resize(360, 740)
  tab.click("a brilliant white star")
  hoist = tab.bounding_box("Hoist sail")
  expect hoist.x + hoist.width <= 360.0 and not hoist.overlaps(tab.bounding_box(css(".sky-card")))
  expect not tab.is_visible("Directions")
  tab.click("Close")
  expect tab.is_visible("Directions") and tab.bounding_box(css("[role=tablist]")).height > 24.0
}

test "a reload in the middle of a landfall still earns the page" {
  set_time_limit(3m)
  tab = embark(voyage: at_sea(2.0, 24.0, 20.0, 90.0))
  tab.click("Hoist sail")
  expect becomes_true(5s, () => tab.is_visible("Rounding the reef"))
  tab.reload()
  expect shown(tab, ".island-page h2") == "Oruma" and tab.is_disabled("Hoist sail")
  expect becomes_true(8s, () => tab.is_visible("You have found Kavu"))
  expect shown(tab, ".island-page h2") == "Kavu"
}

test "damaged saves and random steps don't break the page" {
  set_time_limit(3m)
  tab = embark()
  tab.store(
    :local,
    "voyage",
    `{"place": {"latitude": 90, "longitude": 0}, "hours": 1, "port": "kavu"}`,
  )
  tab.store(:local, "notebook", "torn")
  tab.reload()
  expect tab.is_visible("At anchor off Oruma")
  tab.run_random_steps(40)
}
