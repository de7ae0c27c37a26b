import json
import test_tabs { becomes_true, css, wait }
import ../rules/constellations { Constellation, Line }
import ../rules/notebook { Note, Notebook }
import ../rules/voyage { Voyage }
import ../sailor {
  anchor_off_kavu, at_sea, embark, erase_everything, far_from_land, keep_as, near_kavu,
  saved_notebook, saved_voyage, shown, sketch, well_used_notebook,
}

with test_tabs

test "a landfall that couldn't be saved still has its page, until she starts over" {
  set_time_limit(3m)
  tab = embark(voyage: near_kavu())
  tab.set_storage_full(true)
  anchor_off_kavu(tab)
  tab.set_storage_full(false)
  tab.click("Turn to port")
  tab.reload()
  expect tab.is_visible("At anchor off Kavu") and shown(tab, "#found") == "2 of 12 islands"
  expect shown(tab, ".island-page h2") == "Kavu"
  second = embark()
  erase_everything(tab)
  for open in [tab, second] { expect shown(open, "#found") == "1 of 12 islands" }
  for open in [tab, second] {
    open.reload()
    expect shown(open, "#found") == "1 of 12 islands"
  }
}

// Sails from Kavu to the reef of Ilune, which is at latitude 13 and longitude 62, or back to
// Kavu's.
fn mooring_from_kavu(latitude: F64, longitude: F64) -> Voyage {
  var voyage = at_sea(latitude, longitude - 3.0, 20.0, 90.0, port: :kavu)
  voyage.hoist_sail()
  while voyage.activity != :mooring { _ = voyage.advance(0.1, []) }
  voyage
}

test "wherever she has got to, her last anchorage has its page, and a landfall under way has none" {
  set_time_limit(5m)
  (voyage, later) = each(
    (Voyage(port: :kavu), "Oruma | Kavu"),
    (far_from_land(port: :kavu), "Oruma | Kavu"),
    (mooring_from_kavu(2.0, 27.0), "Oruma | Kavu"),
    (mooring_from_kavu(13.0, 62.0), "Oruma | Kavu | Ilune"),
  )

  tab = embark()
  tab.set_storage_full(each(false, true))
  tab.store(:local, "voyage", json.encode(voyage))
  if each("hears of it", "reloads") == "reloads" { tab.reload() }
  expect shown(tab, ".islands button") == "Oruma | Kavu"
  expect becomes_true(8s, () => not tab.is_visible("Rounding the reef"))
  expect shown(tab, ".islands button") == later
}

test "what couldn't be saved is saved with the next order, and another tab then starts over" {
  set_time_limit(3m)
  (first, second) = (embark(voyage: near_kavu()), embark())
  second.hide()
  first.set_storage_full(true)
  anchor_off_kavu(first)
  first.click(css(".return button"))
  first.click("Name this star")
  keep_as(first, "Ember")
  first.set_storage_full(false)
  first.click("Turn to port")
  second.show()
  expect shown(second, "#found") == "2 of 12 islands" and second.is_visible("Ember")
  erase_everything(second)
  for tab in [first, second] {
    expect shown(tab, "#found") == "1 of 12 islands" and not tab.is_visible("Ember")
  }
}

test "a tab that slept while she started over doesn't bring back her last anchorage" {
  set_time_limit(3m)
  tab = embark(book: Notebook { found: [:oruma, :kavu] }, voyage: Voyage(port: :kavu))
  tab.click("Turn to port")
  tab.hide()
  tab.store(:local, "voyage", json.encode(Voyage()), is_heard: false)
  tab.store(:local, "notebook", json.encode(Notebook {}), is_heard: each(false, true))
  tab.show()
  tab.click("Turn to port")
  tab.reload()
  expect tab.is_visible("At anchor off Oruma") and shown(tab, "#found") == "1 of 12 islands"
}

// Every part has something in it, and there's a note of each kind.
fn full_notebook() -> Notebook {
  var known = Notebook { ..well_used_notebook(), found: [:oruma, :tessil] }
  known.name_star(21, "Knot")
  older = Note { star: 24, passage: :highest, degrees: -13.2, whereabouts: :out_of(:oruma) }
  known.notes += [older, Note { ..older, passage: :rising, degrees: 88.2, hours_sailed: 3.0 }]
  known
}

test "finding an island adds its page, and leaves all the rest" {
  set_time_limit(3m)
  tab = embark(book: full_notebook(), voyage: near_kavu())
  anchor_off_kavu(tab)
  for _ in 0..2 {
    expect saved_notebook(tab) == Notebook { ..full_notebook(), found: [:oruma, :tessil, :kavu] }
    expect shown(tab, ".return button") == "Ember of the Heron"
    tab.click("Star notes")
    expect tab.count(css(".notebook li")) == 5
    tab.reload()
  }
}

test "keeping, renaming and forgetting constellations leaves her notes, names and islands" {
  set_time_limit(3m)
  var known = full_notebook()
  tab = embark(book: known)
  sketch(tab, [79, 56])
  keep_as(tab, "the Eel")
  known.constellations.add(Constellation { name: "the Eel", lines: [Line { from: 79, to: 56 }] })
  expect saved_notebook(tab) == known
  for order in ["Constellations", "Rename the Net"] { tab.click(order) }
  keep_as(tab, "the Snare")
  known.constellations.rename("the Net", "the Snare")
  expect saved_notebook(tab) == known
  for order in ["Forget the Heron", "Forget it"] { tab.click(order) }
  known.constellations.forget("the Heron")
  expect saved_notebook(tab) == known
}

test "naming and watching a star change just its name and add just its note" {
  set_time_limit(3m)
  var known = full_notebook()
  (voyage, waters) =
    each((Voyage(), "at Oruma"), (at_sea(22.0, 10.0, 10.0, 180.0), "at sea, 0 hours out of Oruma"))

  tab = embark(book: known, voyage: voyage)
  tab.set_reduced_motion(true)
  for order in ["Ember of the Heron", "Name this star"] { tab.click(order) }
  keep_as(tab, "Spark")
  known.given_names[24] = "Spark"
  expect saved_notebook(tab) == known
  for order in ["Name this star", "Remove name"] { tab.click(order) }
  known.given_names.swap_remove(24)
  expect saved_notebook(tab) == known
  tab.click("Watch it peak")
  wait(500ms)
  expect tab.is_visible("Passed 20° south of overhead {waters}.")
  noted = saved_notebook(tab)
  expect Notebook { ..noted, notes: noted.notes[..noted.notes.size - 1] } == known
}

test "no order to the boat, no abandoned sketch and no refusal changes her notebook" {
  set_time_limit(3m)
  tab = embark(book: full_notebook())
  sketch(tab, [79, 56])
  for order in [
    "Cancel", "Throw it away",
    "Ember of the Heron", "Steer for its rising", "Ember of the Heron", "Put it astern",
    "Turn to port", "Turn to starboard", "Steer where I look", "Hoist sail", "Hurry",
    "Lower sail", "Lost? Turn back to Oruma", "Turn back",
    "Constellations", "Forget the Net", "Cancel", "Help", "Start over", "Cancel",
  ] {
    tab.click(order)
    wait(500ms)
    expect (order, saved_notebook(tab)) == (order, full_notebook())
  }
}

test "a notebook and a voyage from before notes gave their hours open with all that they had" {
  set_time_limit(3m)
  tab = embark()
  older_notebook = """
    \{"constellations":\{"all":[\{"name":"the Heron","lines":[\{"from":4,"to":24}]}]},
    "given_names":[[24,"Ember"]],"found":["oruma","kavu"],"notes":[
    \{"star":4,"passage":"rising","degrees":126.5,"whereabouts":\{"at":"oruma"}},
    \{"star":24,"passage":"rising","degrees":88.1,"whereabouts":\{"out_of":"kavu"}}]}
    """
  older_voyage = """
    \{"place":\{"latitude":-50,"longitude":0},"hours":30,"heading":95,"port":"kavu",
    "activity":"sailing","hours_sailed":7.2,"is_clear":true}
    """
  tab.store(:local, "notebook", older_notebook)
  tab.store(:local, "voyage", older_voyage)
  tab.reload()
  expect shown(tab, ".situation p") == "Afternoon · Bow east (95°) · 7 hours sailed"
  expect shown(tab, ".islands button") == "Oruma | Kavu" and shown(tab, ".toast") == ""
  tab.click("Star notes")
  expect shown(tab, ".rising-notes button") == "Ember of the Heron | the first star of the Heron"
  expect shown(tab, ".rising-notes span")
    == "Rose east (88°) at sea out of Kavu. | Rose southeast (127°) at Oruma."
}

test "a voyage from before the swell takes its bow as her course, and keeps her notebook whole" {
  set_time_limit(3m)
  tab = embark(book: full_notebook())
  older_voyage = """
    \{"place":\{"latitude":-50,"longitude":0},"hours":30,"heading":95,"port":"tessil",
    "activity":"resting","hours_sailed":7.2,"is_clear":true,"earlier_port":"oruma"}
    """
  tab.store(:local, "voyage", older_voyage)
  tab.reload()
  tab.click("Hoist sail")
  opened = saved_voyage(tab)
  expect (opened.course, opened.heading(), opened.hours_sailed) == (95.0, 95.0, 7.2)
  expect (opened.place.latitude, opened.place.longitude, opened.port) == (-50.0, 0.0, :tessil)
  expect saved_notebook(tab) == full_notebook() and shown(tab, ".toast") == ""
}
