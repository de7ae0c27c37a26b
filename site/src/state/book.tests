import json
import test_tabs { BrowserTab, becomes_true, css, wait }
import ../rules/notebook { Notebook }
import ../rules/voyage { Voyage }
import ../sailor { anchor_off_kavu, at_sea, embark, erase_everything, keep_as, shown }

with test_tabs

test "a landfall that couldn't be saved still has its page, until she starts over" {
  set_time_limit(3m)
  tab = embark(voyage: at_sea(2.0, 24.0, 20.0, 90.0))
  tab.set_storage_full(true)
  anchor_off_kavu(tab)
  tab.set_storage_full(false)
  tab.click("Turn to port")
  tab.reload()
  expect tab.is_visible("At anchor off Kavu") and shown(tab, "#found") == "2 of 12 islands"
  expect shown(tab, ".island-page h2") == "Kavu"
  second = embark()
  erase_everything(tab)
  for open in [tab, second] { expect shown(open, "#found") == "1 of 12 islands" }
  for open in [tab, second] {
    open.reload()
    expect shown(open, "#found") == "1 of 12 islands"
  }
}

// Sails from Kavu to the reef of Ilune, which is at latitude 13 and longitude 62, or back to
// Kavu's.
fn mooring_from_kavu(latitude: F64, longitude: F64) -> Voyage {
  var voyage = at_sea(latitude, longitude - 3.0, 20.0, 90.0, port: :kavu)
  voyage.hoist_sail()
  while voyage.activity != :mooring { _ = voyage.advance(0.1) }
  voyage
}

test "wherever she has got to, her last anchorage has its page, and a landfall under way has none" {
  set_time_limit(5m)
  (voyage, later) = each(
    (Voyage(port: :kavu), "Oruma | Kavu"),
    (at_sea(-50.0, 0.0, 30.0, 90.0, port: :kavu), "Oruma | Kavu"),
    (mooring_from_kavu(2.0, 27.0), "Oruma | Kavu"),
    (mooring_from_kavu(13.0, 62.0), "Oruma | Kavu | Ilune"),
  )

  tab = embark()
  tab.set_storage_full(each(false, true))
  tab.store(:local, "voyage", json.encode(voyage))
  if each("hears of it", "reloads") == "reloads" { tab.reload() }
  expect shown(tab, ".islands button") == "Oruma | Kavu"
  expect becomes_true(8s, () => not tab.is_visible("Rounding the reef"))
  expect shown(tab, ".islands button") == later
}

test "what couldn't be saved is saved with the next order, and another tab then starts over" {
  set_time_limit(3m)
  (first, second) = (embark(voyage: at_sea(2.0, 24.0, 20.0, 90.0)), embark())
  second.hide()
  first.set_storage_full(true)
  anchor_off_kavu(first)
  first.click(css(".return button"))
  first.click("Name this star")
  keep_as(first, "Ember")
  first.set_storage_full(false)
  first.click("Turn to port")
  second.show()
  expect shown(second, "#found") == "2 of 12 islands" and second.is_visible("Ember")
  erase_everything(second)
  for tab in [first, second] {
    expect shown(tab, "#found") == "1 of 12 islands" and not tab.is_visible("Ember")
  }
}

test "a tab that slept while she started over doesn't bring back her last anchorage" {
  set_time_limit(3m)
  tab = embark(book: Notebook { found: [:oruma, :kavu] }, voyage: Voyage(port: :kavu))
  tab.click("Turn to port")
  tab.hide()
  tab.store(:local, "voyage", json.encode(Voyage()), is_heard: false)
  tab.store(:local, "notebook", json.encode(Notebook {}), is_heard: each(false, true))
  tab.show()
  tab.click("Turn to port")
  tab.reload()
  expect tab.is_visible("At anchor off Oruma") and shown(tab, "#found") == "1 of 12 islands"
}
