import json
import test_tabs { becomes_true, css, wait }
import ./rules/islands { Island }
import ./rules/notebook { Notebook }
import ./sailor {
  at_sea, embark, far_from_land, keep_as, near_kavu, saved_voyage, shown, sketch,
  well_used_notebook, with_bearings,
}

with test_tabs

test "the coach and the directions lead to Kavu, which earns a page with the way back" {
  set_time_limit(5m)
  tab = embark()
  expect tab.texts(css(".leg h3")) == ["To a rumored island", "To a rumored island"]
  tab.click("the brilliant white star")
  expect shown(tab, "#standing") == "Below the horizon" and tab.is_disabled("Join to others")
  tab.click("Watch it rise")
  expect becomes_true(8s, () => tab.is_visible("Steer for its rising"))
  tab.set_reduced_motion(true)
  for (advice, star) in [
    ("Learn the whole path", "the brilliant green star"),
    ("Learn the whole path", "the proud amber star"),
    ("Learn the whole path", "the lively amber star"),
    ("You know the path", "the brilliant white star"),
  ] {
    expect shown(tab, ".coach").starts_with(advice)
    for order in [star, "Watch it rise"] { tab.click(order) }
    wait(500ms)
  }

  tab.set_reduced_motion(false)
  for (advice, order) in [
    ("steer for its rising.", "Steer for its rising"),
    ("Hoist the sail.", "Hoist sail"),
  ] {
    expect shown(tab, ".coach").ends_with(advice)
    tab.click(order)
  }

  expect shown(tab, "#heading") == "Bow southeast (127°)"
  expect shown(tab, "#steering") == "Steering by the brilliant white star"
  tab.click("Hurry")
  wait(4500ms)
  expect shown(tab, "#steering") == "Nothing to steer by"
    and shown(tab, "#heading") == "Bearings lost"
  wait(1s)
  expect shown(tab, "#steering") == "Steering by the brilliant green star"
  expect shown(tab, "#heading") == "Bow southeast (127°)"

  // The first sign of land ends the hurry.
  expect becomes_true(10s, () => tab.attribute("Hurry", "aria-pressed") == "false")
  expect shown(tab, "#sign").starts_with("A cloud stands still")
  expect shown(tab, ".coach").starts_with("A sign of land!")
  tab.click("Hurry")
  for _ in 0..6 {
    if not tab.is_visible("Look") { break }
    tab.click("Look")
    wait(500ms)
    if tab.is_visible("Look") { tab.click("Steer where I look") }
  }

  expect becomes_true(10s, () => tab.is_visible("You have found Kavu"))
  tab.click("Read its directions")
  expect shown(tab, "#found") == "2 of 12 islands" and tab.is_visible("At anchor off Kavu")
  expect tab.texts(css(".leg h3")) == ["To a rumored island", "To Oruma"]

  // Oruma's reef is 20 degrees north and 28 west, or 33 away, and the boat makes 2.5 an hour.
  expect tab.is_visible("Hold northwest for about 13 hours.")
  expect tab.texts(css(".leg"))[1].contains("Turn your stern to the rising of")
  expect shown(tab, "#rumors") == "Rumors still to follow: from Oruma."
  tab.click("Oruma")
  expect tab.texts(css(".leg h3")) == ["To a rumored island", "To Kavu"]
  expect tab.is_visible("These directions start from Oruma, but your last port was Kavu.")
}

test "a reload finds the boat where it was, with its sail down" {
  set_time_limit(3m)
  tab = embark(book: with_bearings(), voyage: far_from_land())
  tab.click("Hoist sail")
  tab.click("Hurry")
  wait(3s)
  expect shown(tab, "#sailed") == "4 hours sailed"
  tab.reload()
  expect tab.is_visible("Resting at sea") and shown(tab, "#sailed") == "4 hours sailed"

  // She had nothing to steer by for those 3.6 hours.
  expect shown(tab, "#heading") == "Bow east-southeast (119°)" and shown(tab, "#date") == "Night"
}

test "two tabs share one boat and one notebook" {
  set_time_limit(5m)
  (first, second) = (embark(), embark())
  sketch(first, [21, 26])
  sketch(second, [26, 83])
  keep_as(first, "the Heron")
  keep_as(second, "the Eel")
  expect second.is_visible("A star can be in only one constellation.")
  first.click("Hoist sail")
  first.click("Hurry")
  wait(2s)
  expect first.is_visible("Under sail") and second.is_visible("Resting at sea")
  expect shown(second, "#sailed") == "2 hours sailed"
}

test "coming home ends the voyage only once every island is found" {
  set_time_limit(5m)
  count = each(11, 12)
  tab = embark(
    book: Notebook { found: Island.all[..count] },
    voyage: at_sea(22.0, 3.0, 900.0, 270.0),
  )
  tab.click("Hoist sail")
  expect becomes_true(10s, () => shown(tab, ".situation h2") == "At anchor off Oruma")
  expect tab.is_visible("Home, under your own stars") == (count == 12)
  expect shown(tab, "#found") == "{count} of 12 islands"
}

test "the keyboard sails the boat and picks a star, but not while a name is being typed" {
  set_time_limit(3m)
  tab = embark()
  tab.press("d")
  tab.press_in(css("canvas"), "enter")
  tab.click("Name this star")
  for key in ["s", "a", "w"] { tab.press_in("Star's name", key) }
  expect shown(tab, "#heading") == "Bow west (275°)" and tab.is_visible("At anchor off Oruma")
  tab.press("escape")
  expect tab.is_visible("Name this star")
  tab.press("escape")
  tab.press("s")
  expect tab.is_visible("Under sail") and not tab.is_visible("Name this star")
}

test "the voyage waits for the help, and starting over erases everything" {
  set_time_limit(3m)
  known = Notebook { ..well_used_notebook(), found: [:oruma, :kavu] }
  tab = embark(book: known, voyage: far_from_land())
  tab.click("Hoist sail")
  tab.click("Help")
  wait(3s)
  expect shown(tab, "#sailed") == "0 hours sailed"
  tab.click("Start over")
  tab.click("Erase them")
  tab.reload()
  expect shown(tab, "#found") == "1 of 12 islands" and shown(tab, "#date") == "Dusk"
  expect shown(tab, ".coach").starts_with("Drag to look around.")
  expect tab.is_visible("the brilliant white star")
}

test "a reload in the middle of a landfall still earns the page" {
  set_time_limit(3m)
  tab = embark(voyage: near_kavu())
  tab.click("Hoist sail")
  expect becomes_true(5s, () => tab.is_visible("Rounding the reef"))
  tab.reload()
  expect shown(tab, ".island-page h2") == "Oruma" and tab.is_disabled("Hoist sail")
  expect becomes_true(8s, () => tab.is_visible("You have found Kavu"))
  expect shown(tab, ".island-page h2") == "Kavu"
}

test "damaged saves and random steps don't break the page" {
  set_time_limit(3m)
  tab = embark()
  tab.store(
    :local,
    "voyage",
    `{"place": {"latitude": 90, "longitude": 0}, "hours": 1, "port": "kavu"}`,
  )
  tab.store(:local, "notebook", "torn")
  tab.reload()
  expect tab.is_visible("At anchor off Oruma")
  tab.run_random_steps(40)
}

test "the voyage waits while she's asked about starting over, and a no loses nothing" {
  set_time_limit(3m)
  known = Notebook { ..well_used_notebook(), found: [:oruma, :kavu] }
  tab = embark(book: known, voyage: far_from_land())
  tab.click("Hoist sail")
  tab.click("Hurry")
  tab.click("Help")
  tab.click("Start over")
  wait(3s)
  tab.click("Cancel")
  expect shown(tab, "#sailed") == "0 hours sailed"
  wait(2s)
  tab.reload()
  expect shown(tab, "#sailed") == "2 hours sailed" and shown(tab, "#found") == "2 of 12 islands"
  expect tab.is_visible("Ember of the Heron")
}

test "a tab that slept through a voyage and a rename wakes to both" {
  set_time_limit(3m)
  var known = with_bearings(known: well_used_notebook())
  tab = embark(book: known)
  tab.hide()
  known.constellations.rename("the Heron", "the Eel")
  tab.store(:local, "notebook", json.encode(known), is_heard: false)
  tab.store(:local, "voyage", json.encode(at_sea(-50.0, 0.0, 60.0, 90.0)), is_heard: false)
  tab.show()
  tab.click("Turn to port")
  expect shown(tab, "#heading") == "Bow east (85°)" and shown(tab, "#date") == "Night"
  expect saved_voyage(tab).hours.is_near(60.0, 0.1)
  expect tab.is_visible("Ember of the Eel")
}

test "a tab that comes back to no news sails on, even with changes that couldn't be saved" {
  set_time_limit(3m)
  tab = embark(book: well_used_notebook(), voyage: far_from_land())
  tab.set_storage_full(each(false, true))
  tab.click("Constellations")
  tab.click("Rename the Net")
  keep_as(tab, "the Great Eel")
  for key in ["s", "d"] { tab.press_in(css("canvas"), key) }
  tab.hide()
  tab.show()
  wait(500ms)
  expect tab.is_visible("Under sail") and shown(tab, "#heading") == "Bow east (95°)"
  expect shown(tab, ".constellation h3") == "the Heron | the Great Eel"
}

test "an order in another tab doesn't put the boat back to the last whole hour" {
  set_time_limit(3m)
  (first, second) = (embark(book: with_bearings(), voyage: far_from_land()), embark())
  first.click("Hoist sail")
  wait(2500ms)
  expect shown(first, "#sailed") == "1 hour sailed"
  first.hide()
  second.click("Turn to port")
  first.show()

  // The swell had swung the bow to 96.
  expect shown(first, "#sailed") == "1 hour sailed" and shown(first, "#heading") == "Bow east (91°)"
}

// Under sail, a second is 0.3 hours. The first frame of a watch for star 21 is 2.5 hours.
test "however she leaves a tab that's under way, the boat is saved as she last saw it" {
  set_time_limit(5m)
  tab = embark(book: well_used_notebook(), voyage: far_from_land())
  (order, hours) = each(("Hoist sail", 0.15), ("Watch it peak", 2.5))
  tab.click("Star notes")
  tab.click("the first star of the Net")
  tab.click(order)
  start = saved_voyage(tab)
  wait(500ms)
  if each("hide", "reload") == "hide" { tab.hide() } else { tab.reload() }
  saved = saved_voyage(tab)
  expect (saved.hours - start.hours).is_near(hours, 0.01)
  expect (saved.place == start.place) == (order == "Watch it peak")
}

test "a tab that's at rest doesn't stop another's sailing when it's hidden" {
  set_time_limit(3m)
  (first, second) = (embark(voyage: far_from_land()), embark())
  first.click("Hoist sail")
  wait(2500ms)
  second.hide()
  expect first.is_visible("Under sail") and shown(first, "#sailed") == "1 hour sailed"
}
