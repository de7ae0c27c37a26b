import test_tabs { BrowserTab, css, wait }
import ../sailor { embark, shown }

with test_tabs

fn is_hurrying(tab: BrowserTab) -> Bool { tab.attribute("Hurry", "aria-pressed") == "true" }

test "A turns to port, S works the sail, and F hurries only until the sail is lowered" {
  set_time_limit(3m)
  tab = embark()
  tab.press("f")
  expect tab.is_visible("At anchor off Oruma") and not is_hurrying(tab)
  for key in ["a", "a"] { tab.press(key) }
  expect shown(tab, "#heading") == "Bow west (260°)"
  for key in ["s", "f"] { tab.press(key) }
  expect tab.is_visible("Under sail") and is_hurrying(tab)
  tab.press("s")
  expect tab.is_visible("Hoist sail") and not tab.is_visible("Under sail")
  wait(1s)
  tab.press("s")
  expect tab.is_visible("Under sail") and not is_hurrying(tab)
}

test "a star's name turns only her eyes, and W brings the bow after them" {
  set_time_limit(3m)
  tab = embark()
  tab.click("the brilliant white star")
  wait(3s)
  expect shown(tab, "#heading") == "Bow west (270°)"
  tab.press("w")
  expect shown(tab, "#heading") == "Bow southeast (127°)"
}

test "the keyboard sails the boat and picks a star, but not while a name is being typed" {
  set_time_limit(3m)
  tab = embark()
  tab.press("d")
  tab.press_in(css("canvas"), "enter")
  tab.click("Name this star")
  for key in ["s", "a", "w"] { tab.press_in("Star's name", key) }
  expect shown(tab, "#heading") == "Bow west (275°)" and tab.is_visible("At anchor off Oruma")
  tab.press("escape")
  expect tab.is_visible("Name this star")
  tab.press("escape")
  tab.press("s")
  expect tab.is_visible("Under sail") and not tab.is_visible("Name this star")
}
