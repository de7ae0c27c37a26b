// Each change to the notebook leaves the rest of it alone.
import test_tabs { css, wait }
import ../rules/constellations { Constellation, Line }
import ../rules/notebook { Notebook }
import ../rules/voyage { Voyage }
import ../sailor {
  anchor_off_kavu, at_sea, embark, full_notebook, keep_as, near_kavu, saved_notebook, shown, sketch,
}

with test_tabs

test "finding an island adds its page, and leaves all the rest" {
  set_time_limit(3m)
  tab = embark(book: full_notebook(), voyage: near_kavu())
  anchor_off_kavu(tab)
  for _ in 0..2 {
    expect saved_notebook(tab) == Notebook { ..full_notebook(), found: [:oruma, :tessil, :kavu] }
    expect shown(tab, ".return button") == "Ember of the Heron"
    tab.click("Star notes")
    expect tab.count(css(".notebook li")) == 5
    tab.reload()
  }
}

test "keeping, renaming and forgetting constellations leaves her notes, names and islands" {
  set_time_limit(3m)
  var known = full_notebook()
  tab = embark(book: known)
  sketch(tab, [79, 56])
  keep_as(tab, "the Eel")
  known.constellations.add(Constellation { name: "the Eel", lines: [Line { from: 79, to: 56 }] })
  expect saved_notebook(tab) == known
  for order in ["Constellations", "Rename the Net"] { tab.click(order) }
  keep_as(tab, "the Snare")
  known.constellations.rename("the Net", "the Snare")
  expect saved_notebook(tab) == known
  for order in ["Forget the Heron", "Forget it"] { tab.click(order) }
  known.constellations.forget("the Heron")
  expect saved_notebook(tab) == known
}

test "naming and watching a star change just its name and add just its note" {
  set_time_limit(3m)
  var known = full_notebook()
  (voyage, waters) =
    each((Voyage(), "at Oruma"), (at_sea(22.0, 10.0, 10.0, 180.0), "at sea, 0 hours out of Oruma"))

  tab = embark(book: known, voyage: voyage)
  tab.set_reduced_motion(true)
  for order in ["Ember of the Heron", "Name this star"] { tab.click(order) }
  keep_as(tab, "Spark")
  known.given_names[24] = "Spark"
  expect saved_notebook(tab) == known
  for order in ["Name this star", "Remove name"] { tab.click(order) }
  known.given_names.swap_remove(24)
  expect saved_notebook(tab) == known
  tab.click("Watch it peak")
  wait(500ms)
  expect tab.is_visible("Passed 20° south of overhead {waters}.")
  noted = saved_notebook(tab)
  expect Notebook { ..noted, notes: noted.notes[..noted.notes.size - 1] } == known
}

test "no order to the boat, no abandoned sketch and no refusal changes her notebook" {
  set_time_limit(3m)
  tab = embark(book: full_notebook())
  sketch(tab, [79, 56])
  for order in [
    "Cancel", "Throw it away",
    "Ember of the Heron", "Steer for its rising", "Ember of the Heron", "Put it astern",
    "Turn to port", "Turn to starboard", "Steer where I look", "Hoist sail", "Hurry",
    "Lower sail", "Lost? Turn back to Oruma", "Turn back",
    "Constellations", "Forget the Net", "Cancel", "Help", "Start over", "Cancel",
  ] {
    tab.click(order)
    wait(500ms)
    expect (order, saved_notebook(tab)) == (order, full_notebook())
  }
}
