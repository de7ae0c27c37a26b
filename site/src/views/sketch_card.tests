import test_tabs { css }
import ../sailor { embark, erase_everything, keep_as, shown, sketch, tap_sky, tap_star }

with test_tabs

test "stars are joined into a constellation, through the usual mistakes" {
  set_time_limit(3m)
  tab = embark()
  sketch(tab, [21])
  keep_as(tab, "the Heron")
  expect tab.is_visible("Join at least two stars first.")
  for id in [26, 79, 56] { tap_star(tab, id) }
  tab.click("Undo")
  tap_sky(tab, 100.0, 650.0)
  expect shown(tab, "#lines") == "2 lines"
  keep_as(tab, "  ")
  expect tab.is_visible("A name needs 1 to 32 characters.")
  keep_as(tab, "the Heron")

  sketch(tab, [56, 21, 83])
  expect tab.is_visible("That star is already in the Heron.")
  keep_as(tab, "the Heron")
  expect tab.is_visible("Another constellation has that name.") and shown(tab, "#lines") == "1 line"
  tab.click("Cancel")
  tab.click("Throw it away")
  tap_star(tab, 56)
  expect shown(tab, ".sky-card h3") == "The merry amber star"
  tap_star(tab, 79)
  expect shown(tab, ".sky-card h3") == "The third star of the Heron"
}

test "a sketch outlasts a reload, and can still be undone and kept" {
  set_time_limit(3m)
  tab = embark()
  sketch(tab, [21, 26, 79, 56])
  tab.reload()
  expect shown(tab, "#lines") == "3 lines"
  tab.click("Undo")
  keep_as(tab, "the Heron")
  tab.reload()
  tab.click("Constellations")
  expect shown(tab, ".constellation p") == "3 stars" and shown(tab, "#lines") == ""
}

test "Escape asks before it throws a sketch away" {
  set_time_limit(3m)
  tab = embark()
  sketch(tab, [21, 26, 79, 56])
  tab.click("Undo")
  tab.press("escape")
  expect shown(tab, "#lines") == "2 lines"
  tab.click("Go on drawing")
  expect shown(tab, "#lines") == "2 lines"
  tab.press_in("Its name", "escape")
  tab.click("Throw it away")
  tab.reload()
  expect shown(tab, "#lines") == ""
}

test "whatever interrupts a sketch, it's there afterward unless she has said yes" {
  set_time_limit(3m)
  tab = embark()
  sketch(tab, [21, 26, 79])
  for control in ["The sky", "Its name", "Keep", "Undo", "Cancel", "Hoist sail"] {
    for key in ["escape", "n", "?"] {
      tab.press_in(control, key)
      if tab.count(css("dialog")) > 0 { tab.press("escape") }
      expect (control, key, shown(tab, "#lines")) == (control, key, "2 lines")
    }
  }

  tab.click("Cancel")
  tab.reload()
  expect shown(tab, "#lines") == "2 lines"

  // Each tab has a pencil of its own.
  expect shown(embark(), "#lines") == "" and shown(tab, "#lines") == "2 lines"
}

test "a sketch with no lines goes without a question, and any sketch goes with the old voyage" {
  set_time_limit(3m)
  tab = embark()
  sketch(tab, [21])
  expect shown(tab, "#lines") == "0 lines"
  tab.click("Cancel")
  expect shown(tab, "#lines") == "" and tab.count(css("dialog")) == 0
  sketch(tab, [21, 26])
  erase_everything(tab)
  tab.reload()
  expect shown(tab, "#lines") == ""
}

test "she can still draw when nothing can be saved" {
  set_time_limit(3m)
  tab = embark()
  tab.set_storage_full(true)
  sketch(tab, [21, 26, 79, 56])
  tab.click("Undo")
  expect shown(tab, "#lines") == "2 lines"
  keep_as(tab, "the Heron")
  tab.click("Constellations")
  expect shown(tab, ".constellation p") == "3 stars" and shown(tab, "#lines") == ""
}
