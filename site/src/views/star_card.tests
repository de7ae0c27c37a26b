import test_tabs { becomes_true, css, wait }
import ../sailor { at_sea, embark, keep_as, shown, sketch, tap_sky, tap_star }

with test_tabs

// Oruma is at latitude 22. Star 21 passes over 27.95, and acos(sin 27.95 / cos 22) is 59.6.
test "a star can be steered by once its rising is noted" {
  set_time_limit(3m)
  tab = embark()
  tap_star(tab, 21)
  expect shown(tab, "#standing") == "41° high in the west-northwest"
  expect not tab.is_visible("Steer for its rising")
  tab.click("Watch it rise")
  expect becomes_true(8s, () => tab.is_visible("Rose east-northeast (60°) at Oruma."))
  expect shown(tab, "#standing") == "Rising in the east-northeast"
  tab.click("Watch it peak")
  expect becomes_true(8s, () => tab.is_visible("Passed 6° north of overhead at Oruma."))
  expect tab.is_visible("Steer for its rising")
  tab.click("Put it astern")
  expect shown(tab, "#heading") == "Bow west-southwest (240°)"
  expect shown(tab, ".rising") == "Astern rises a bright white star"
}

test "a watch that's interrupted notes nothing" {
  set_time_limit(3m)
  tab = embark()
  tap_star(tab, 41)
  tab.click("Watch it rise")
  wait(500ms)
  tab.click("Stop waiting")
  tab.click("Watch it rise")
  tab.click("Watch it peak")
  wait(7s)
  expect shown(tab, ".sky-card li") == "Passed straight overhead at Oruma."
  tab.click("Watch it rise")
  expect tab.is_visible("Watching the sky")
  tab.click("Close")
  expect tab.is_visible("At anchor off Oruma")
}

test "a drag chooses no star, and a tap on the sea lets one go" {
  set_time_limit(3m)
  tab = embark()
  tap_star(tab, 26)
  expect shown(tab, ".sky-card h3") == "A bright green star"
  tap_sky(tab, 100.0, 650.0)
  at = sailor.place_of(tab, 26) else panic("it's in view")
  tab.point_at(css("canvas"), at.x, at.y)
  tab.pointer_down()
  tab.point_at(css("canvas"), at.x + 30.0, at.y)
  tab.pointer_up()
  expect shown(tab, ".sky-card h3") == ""
}

test "a half-typed name doesn't carry over to another star" {
  set_time_limit(3m)
  tab = embark()
  tap_star(tab, 21)
  tab.click("Name this star")
  tab.type("Star's name", "Pea")
  tap_star(tab, 26)
  tab.click("Name this star")
  expect tab.value("Star's name") == ""
  keep_as(tab, "Lime")
  expect shown(tab, ".sky-card h3") == "Lime"
  tab.click("Name this star")
  tab.click("Remove name")
  expect shown(tab, ".sky-card h3") == "A bright green star"
}

test "with reduced motion, the sky doesn't wheel while she waits" {
  set_time_limit(3m)
  tab = embark()
  tab.set_reduced_motion(true)
  tap_star(tab, 21)
  tab.click("Watch it rise")
  wait(500ms)
  expect tab.is_visible("Rose east-northeast (60°) at Oruma.")
}
