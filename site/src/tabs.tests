// How tabs share one boat and one notebook. What comes of a save that fails is in saving.tests.
import json
import test_tabs { css, wait }
import ./rules/notebook { Notebook }
import ./rules/voyage { Voyage }
import ./sailor {
  at_sea, embark, far_from_land, keep_as, saved_voyage, shown, sketch, well_used_notebook,
  with_bearings,
}

with test_tabs

test "two tabs share one boat and one notebook" {
  set_time_limit(5m)
  (first, second) = (embark(), embark())
  sketch(first, [21, 26])
  sketch(second, [26, 83])
  keep_as(first, "the Heron")
  keep_as(second, "the Eel")
  expect second.is_visible("A star can be in only one constellation.")
  first.click("Hoist sail")
  first.click("Hurry")
  wait(2s)
  expect first.is_visible("Under sail") and second.is_visible("Resting at sea")
  expect shown(second, "#sailed") == "2 hours sailed"
}

test "an order in another tab doesn't put the boat back to the last whole hour" {
  set_time_limit(3m)
  (first, second) = (embark(book: with_bearings(), voyage: far_from_land()), embark())
  first.click("Hoist sail")
  wait(2500ms)
  expect shown(first, "#sailed") == "1 hour sailed"
  first.hide()
  second.click("Turn to port")
  first.show()

  // The swell had swung the bow to 96.
  expect shown(first, "#sailed") == "1 hour sailed" and shown(first, "#heading") == "Bow east (91°)"
}

// Under sail, a second is 0.3 hours. The first frame of a watch for star 21 is 2.5 hours.
test "however she leaves a tab that's under way, the boat is saved as she last saw it" {
  set_time_limit(5m)
  tab = embark(book: well_used_notebook(), voyage: far_from_land())
  (order, hours) = each(("Hoist sail", 0.15), ("Watch it peak", 2.5))
  tab.click("Star notes")
  tab.click("the first star of the Net")
  tab.click(order)
  start = saved_voyage(tab)
  wait(500ms)
  if each("hide", "reload") == "hide" { tab.hide() } else { tab.reload() }
  saved = saved_voyage(tab)
  expect (saved.hours - start.hours).is_near(hours, 0.01)
  expect (saved.place == start.place) == (order == "Watch it peak")
}

test "a tab that's at rest doesn't stop another's sailing when it's hidden" {
  set_time_limit(3m)
  (first, second) = (embark(voyage: far_from_land()), embark())
  first.click("Hoist sail")
  wait(2500ms)
  second.hide()
  expect first.is_visible("Under sail") and shown(first, "#sailed") == "1 hour sailed"
}

test "a tab that slept through a voyage and a rename wakes to both" {
  set_time_limit(3m)
  var known = with_bearings(known: well_used_notebook())
  tab = embark(book: known)
  tab.hide()
  known.constellations.rename("the Heron", "the Eel")
  tab.store(:local, "notebook", json.encode(known), is_heard: false)
  tab.store(:local, "voyage", json.encode(at_sea(-50.0, 0.0, 60.0, 90.0)), is_heard: false)
  tab.show()
  tab.click("Turn to port")
  expect shown(tab, "#heading") == "Bow east (85°)" and shown(tab, "#date") == "Night"
  expect saved_voyage(tab).hours.is_near(60.0, 0.1)
  expect tab.is_visible("Ember of the Eel")
}

test "a tab that slept while she started over doesn't bring back her last anchorage" {
  set_time_limit(3m)
  tab = embark(book: Notebook { found: [:oruma, :kavu] }, voyage: Voyage(port: :kavu))
  tab.click("Turn to port")
  tab.hide()
  tab.store(:local, "voyage", json.encode(Voyage()), is_heard: false)
  tab.store(:local, "notebook", json.encode(Notebook {}), is_heard: each(false, true))
  tab.show()
  tab.click("Turn to port")
  tab.reload()
  expect tab.is_visible("At anchor off Oruma") and shown(tab, "#found") == "1 of 12 islands"
}

test "a tab that comes back to no news sails on, even with changes that couldn't be saved" {
  set_time_limit(3m)
  tab = embark(book: well_used_notebook(), voyage: far_from_land())
  tab.set_storage_full(each(false, true))
  tab.click("Constellations")
  tab.click("Rename the Net")
  keep_as(tab, "the Great Eel")
  for key in ["s", "d"] { tab.press_in(css("canvas"), key) }
  tab.hide()
  tab.show()
  wait(500ms)
  expect tab.is_visible("Under sail") and shown(tab, "#heading") == "Bow east (95°)"
  expect shown(tab, ".constellation h3") == "the Heron | the Great Eel"
}
