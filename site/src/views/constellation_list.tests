import json
import test_tabs { css, wait }
import ../rules/notebook { Notebook }
import ../sailor { embark, far_from_land, keep_as, shown, sketch, tap_star, well_used_notebook }

with test_tabs

test "renaming a constellation changes its name everywhere, and keeps its stars" {
  set_time_limit(3m)
  tab = embark(book: well_used_notebook())
  tab.click("the first star of the Heron")
  tab.click("Constellations")
  tab.click("Rename the Heron")
  keep_as(tab, "the Net")
  expect tab.is_visible("Another constellation has that name.")
  keep_as(tab, "the Eel")
  expect shown(tab, ".constellation h3") == "the Eel | the Net"
  expect shown(tab, ".constellation p") == "3 stars | 2 stars"
  expect tab.count(css(".portrait circle")) == 5 and tab.count(css(".portrait line")) == 3
  expect shown(tab, ".sky-card h3") == "The first star of the Eel"
  expect shown(tab, ".rising") == "Astern rises Ember of the Eel"
  tab.click("Star notes")
  expect shown(tab, ".rising-notes button")
    == "the first star of the Net | Ember of the Eel | the first star of the Eel"
  expect tab.texts(css(".rising-notes span"))[1] == "Rose east (88°) at Oruma."
  tab.click("Directions")
  directions =
    "the blazing gold star | the faithful white star | the first star of the Eel | Ember of the Eel"
  expect shown(tab, ".leg > p button") == directions
  tab.reload()
  expect shown(tab, ".leg > p button") == directions
}

test "forgetting a constellation asks first, and leaves its stars their own names" {
  set_time_limit(3m)
  tab = embark(book: well_used_notebook())
  tab.click("Constellations")
  tab.click("Forget the Net")
  tab.click("Cancel")
  tab.click("Forget the Heron")
  tab.click("Forget it")
  expect shown(tab, ".constellation h3") == "the Net"
  tab.click("Directions")
  expect shown(tab, ".leg > p button").ends_with("the brilliant white star | Ember")
}

test "two tabs that rename at once can't take the same name, and no star changes hands" {
  set_time_limit(3m)
  (first, second) = (embark(book: well_used_notebook()), embark())
  for (tab, name) in [(first, "the Heron"), (second, "the Net")] {
    tab.click("Constellations")
    tab.click("Rename {name}")
  }

  keep_as(first, "the Eel")
  keep_as(second, "the Eel")
  expect second.is_visible("Another constellation has that name.")
  keep_as(second, "the Heron")
  for tab in [first, second] {
    expect shown(tab, ".constellation h3") == "the Eel | the Heron"
  }

  saved = json.decode<Notebook>(first.stored(:local, "notebook") else "")
  before = well_used_notebook()
  expect saved.constellations.all.map(each => each.lines)
    == before.constellations.all.map(each => each.lines)
  expect saved == Notebook { ..before, constellations: saved.constellations }
}

test "a rename reaches a sketch's warning, and the question about forgetting" {
  set_time_limit(3m)
  tab = embark(book: well_used_notebook())
  sketch(tab, [79])
  tab.click("Constellations")
  tab.click("Rename the Net")
  tab.type("New name", "the Eel")
  tab.press("enter")
  tap_star(tab, 21)
  expect tab.is_visible("That star is already in the Eel.")
  tab.click("Forget the Eel")
  expect tab.is_visible("Forget the Eel?") and not tab.screen().contains("Net")
}

test "the voyage waits while she's asked about forgetting, and goes on after either answer" {
  set_time_limit(3m)
  tab = embark(book: well_used_notebook(), voyage: far_from_land())
  tab.click("Constellations")
  tab.click("Hoist sail")
  tab.click("Hurry")
  tab.click("Forget the Net")
  wait(3s)
  expect shown(tab, "#sailed") == "0 hours sailed"
  tab.click(each("Cancel", "Forget it"))
  wait(1s)
  expect shown(tab, "#sailed") == "1 hour sailed"
}

test "a name that reads like another's is refused, and so is one that can't be seen" {
  set_time_limit(3m)
  tab = embark(book: well_used_notebook())
  tab.click("Constellations")
  tab.click("Rename the Net")
  keep_as(tab, "the  Heron")
  expect shown(tab, ".constellation h3") == "the Heron | the Net"
  expect tab.is_visible("Another constellation has that name.")
  keep_as(tab, "\u{200b}")
  expect tab.is_visible("A name needs 1 to 32 characters.")
  keep_as(tab, "The Net")
  expect shown(tab, ".constellation h3") == "the Heron | The Net"
}

test "Find opens a constellation's first star, and turns her eyes to it but not the bow" {
  set_time_limit(3m)
  tab = embark(book: well_used_notebook())
  tab.click("Constellations")
  for (name, standing) in [
    ("the Net", "41° high in the west-northwest"),
    ("the Heron", "Below the horizon"),
  ] {
    tab.click("Find {name}")
    expect shown(tab, ".sky-card h3") == "The first star of {name}"
    expect shown(tab, "#standing") == standing
  }

  wait(3s)
  expect shown(tab, "#heading") == "Bow west (270°)"
  tab.click("Steer where I look")
  expect shown(tab, "#heading") == "Bow southeast (127°)"
}
