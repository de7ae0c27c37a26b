import test_tabs { becomes_true, css, wait }
import ./rules/notebook { Notebook }
import ./sailor { embark, far_from_land, path_button, shown, well_used_notebook }

with test_tabs

test "README.md's first voyage goes as it says, whether she steers at once or a minute late" {
  set_time_limit(5m)
  tab = embark()
  expect tab.is_visible("At anchor off Oruma")
  tab.click(path_button(2))
  expect tab.is_visible("Watching the sky")
  expect becomes_true(20s, () => tab.is_visible("At anchor off Oruma"))
  expect tab.is_visible("Rose southeast (127°) at Oruma.")
  wait(each(0s, 60s))
  tab.click("Steer for its rising")
  expect shown(tab, "#heading") == "Bow southeast (127°)"
  tab.click("Hoist sail")
  for words in [
    "Under sail",
    "Steering by the brilliant white star",
    "Nothing to steer by",
    "Steering by the brilliant green star",
    "A cloud stands still, dead ahead.",
    "Rounding the reef",
    "You have found Kavu",
  ] {
    expect (words, becomes_true(20s, () => tab.is_visible(words))) == (words, true)
  }

  tab.click("Read its directions")
  expect tab.is_visible("At anchor off Kavu") and shown(tab, "#found") == "2 of 12 islands"
}

test "the coach and the directions lead to Kavu, which earns a page with the way back" {
  set_time_limit(5m)
  tab = embark()
  expect tab.texts(css(".leg h3")) == ["To a rumored island", "To a rumored island"]
  tab.click("the brilliant white star")
  expect shown(tab, "#standing") == "Below the horizon" and tab.is_disabled("Join to others")
  tab.click("Watch it rise")
  expect becomes_true(8s, () => tab.is_visible("Steer for its rising"))
  tab.set_reduced_motion(true)
  for (advice, star) in [
    ("Learn the whole path", "the brilliant green star"),
    ("Learn the whole path", "the proud amber star"),
    ("Learn the whole path", "the lively amber star"),
    ("You know the path", "the brilliant white star"),
  ] {
    expect shown(tab, ".coach").starts_with(advice)
    for order in [star, "Watch it rise"] { tab.click(order) }
    wait(500ms)
  }

  tab.set_reduced_motion(false)
  for (advice, order) in [
    ("steer for its rising.", "Steer for its rising"),
    ("Hoist the sail.", "Hoist sail"),
  ] {
    expect shown(tab, ".coach").ends_with(advice)
    tab.click(order)
  }

  expect shown(tab, "#heading") == "Bow southeast (127°)"
  expect shown(tab, "#steering") == "Steering by the brilliant white star"
  tab.click("Hurry")
  wait(4500ms)
  expect shown(tab, "#steering") == "Nothing to steer by"
    and shown(tab, "#heading") == "Bearings lost"
  wait(1s)
  expect shown(tab, "#steering") == "Steering by the brilliant green star"
  expect shown(tab, "#heading") == "Bow southeast (127°)"

  // The first sign of land ends the hurry.
  expect becomes_true(10s, () => tab.attribute("Hurry", "aria-pressed") == "false")
  expect shown(tab, "#sign").starts_with("A cloud stands still")
  expect shown(tab, ".coach").starts_with("A sign of land!")
  tab.click("Hurry")
  for _ in 0..6 {
    if not tab.is_visible("Look") { break }
    tab.click("Look")
    wait(500ms)
    if tab.is_visible("Look") { tab.click("Steer where I look") }
  }

  expect becomes_true(10s, () => tab.is_visible("You have found Kavu"))
  tab.click("Read its directions")
  expect shown(tab, "#found") == "2 of 12 islands" and tab.is_visible("At anchor off Kavu")
  expect tab.texts(css(".leg h3")) == ["To a rumored island", "To Oruma"]

  // Oruma's reef is 20 degrees north and 28 west, or 33 away, and the boat makes 2.5 an hour.
  expect tab.is_visible("Hold northwest for about 13 hours.")
  expect tab.texts(css(".leg"))[1].contains("Turn your stern to the rising of")
  expect shown(tab, "#rumors") == "Rumors still to follow: from Oruma."
  tab.click("Oruma")
  expect tab.texts(css(".leg h3")) == ["To a rumored island", "To Kavu"]
  expect tab.is_visible("These directions start from Oruma, but your last port was Kavu.")
}

test "the voyage waits for the help, and starting over erases everything" {
  set_time_limit(3m)
  known = Notebook { ..well_used_notebook(), found: [:oruma, :kavu] }
  tab = embark(book: known, voyage: far_from_land())
  tab.click("Hoist sail")
  tab.click("Help")
  wait(3s)
  expect shown(tab, "#sailed") == "0 hours sailed"
  tab.click("Start over")
  tab.click("Erase them")
  tab.reload()
  expect shown(tab, "#found") == "1 of 12 islands" and shown(tab, "#date") == "Dusk"
  expect shown(tab, ".coach").starts_with("Drag to look around.")
  expect tab.is_visible("the brilliant white star")
}

test "the voyage waits while she's asked about starting over, and a no loses nothing" {
  set_time_limit(3m)
  known = Notebook { ..well_used_notebook(), found: [:oruma, :kavu] }
  tab = embark(book: known, voyage: far_from_land())
  tab.click("Hoist sail")
  tab.click("Hurry")
  tab.click("Help")
  tab.click("Start over")
  wait(3s)
  tab.click("Cancel")
  expect shown(tab, "#sailed") == "0 hours sailed"
  wait(2s)
  tab.reload()
  expect shown(tab, "#sailed") == "2 hours sailed" and shown(tab, "#found") == "2 of 12 islands"
  expect tab.is_visible("Ember of the Heron")
}
