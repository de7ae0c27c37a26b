import test_tabs { becomes_true, css, wait }
import ../sailor { at_sea, embark, keep_as, shown, sketch, tap_sky, tap_star }

with test_tabs

test "the helm turns the bow, and looking around doesn't" {
  set_time_limit(3m)
  tab = embark()
  expect shown(tab, "#heading") == "Bow west (270°)"
  tab.click("Turn to port")
  expect shown(tab, "#heading") == "Bow west (265°)"
  tab.click("Turn to starboard")
  tab.press_in(css("canvas"), "right")
  expect shown(tab, "#heading") == "Bow west (270°)"
  tab.click("Steer where I look")
  expect shown(tab, "#heading") == "Bow west (281°)"
}

test "the signs of land fade astern, and a lost sailor can turn back" {
  set_time_limit(3m)
  tab = embark()
  tab.click("Hoist sail")
  tab.click("Hurry")
  for sign in [
    "Oruma lies astern.",
    "Terns are flying home, astern.",
    "A cloud stands still, astern.",
    "",
  ] {
    expect becomes_true(4s, () => shown(tab, "#sign") == sign)
  }

  tab.click("Lost? Turn back to Oruma")
  tab.click("Cancel")
  expect tab.is_visible("Under sail")
  tab.click("Lost? Turn back to Oruma")
  tab.click("Turn back")
  expect tab.is_visible("At anchor off Oruma") and tab.is_disabled("Hurry")
}
