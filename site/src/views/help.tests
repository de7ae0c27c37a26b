import test_tabs { css }
import ../sailor { embark, far_from_land, move_boat, path_button, shown, sketch, with_risings }

with test_tabs

test "the coach explains the swell even while she's drawing, until the sail is down" {
  set_time_limit(3m)
  tab = embark()
  sketch(tab, [21, 26])
  move_boat(tab, far_from_land())
  expect shown(tab, ".coach") == ""
  tab.click("Hoist sail")
  expect shown(tab, ".coach").starts_with("With nothing to steer by, the swell pushes your bow")
  tab.click("Lower sail")
  expect shown(tab, ".coach") == ""
}

test "the coach and the help name the button that watches a whole path" {
  set_time_limit(3m)
  tab = embark(book: with_risings(each([], [4])))
  [label] = tab.texts(path_button(2)) else panic("the leg has one button")
  expect shown(tab, ".coach").contains("“{label}”")
  tab.click("Help")
  expect tab.has_text(css(".help"), "“{label}”")
}

test "the help gives the rules for steering, and its way out stays in view" {
  set_time_limit(3m)
  tab = embark()
  tab.resize(360, 640)
  tab.click("Help")
  for rule in ["path of stars", "25°", "45°", "10°", "90°", "8° for each hour", "40°", "bearings"] {
    expect tab.has_text(css(".help"), rule)
  }

  way_out = tab.bounding_box("Back to the boat")
  expect way_out.y + way_out.height < 640.0
  tab.click("Back to the boat")
  expect tab.count(css("dialog")) == 0
}
