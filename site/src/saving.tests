// What's saved, and what she's told when it isn't. The tests are of reloads and older saves, then
// of her last anchorage's page, then of saves that can't be read, and last of full storage.
import json
import random
import test_tabs { BrowserTab, becomes_true, css, wait }
import ./rules/notebook { Notebook }
import ./rules/voyage { Voyage }
import ./sailor {
  anchor_off_kavu, at_sea, embark, erase_everything, far_from_land, full_notebook, keep_as,
  near_kavu, saved_notebook, saved_voyage, shown, stocked_tab, watch_at_once, well_used_notebook,
  with_bearings,
}

with test_tabs

const notebook_lost = "Your notebook couldn't be read, so this is a fresh one."
const voyage_lost = "Your voyage couldn't be read, so you're back at Oruma."
const changes_lost = "Another tab saved first, so your notebook's unsaved changes are lost."
const sailing_lost = "Another tab saved first, so your unsaved sailing is lost."

fn messages(tab: BrowserTab) -> List<Text> {
  screen = tab.screen()
  [notebook_lost, voyage_lost, changes_lost, sailing_lost]
    .filter(message => screen.contains(message))
    .map(it => "{it}")
}

// Reloads, and what older versions saved.

test "a reload finds the boat where it was, with its sail down" {
  set_time_limit(3m)
  tab = embark(book: with_bearings(), voyage: far_from_land())
  tab.click("Hoist sail")
  tab.click("Hurry")
  wait(3s)
  expect shown(tab, "#sailed") == "4 hours sailed"
  tab.reload()
  expect tab.is_visible("Resting at sea") and shown(tab, "#sailed") == "4 hours sailed"

  // She had nothing to steer by for those 3.6 hours.
  expect shown(tab, "#heading") == "Bow east-southeast (119°)" and shown(tab, "#date") == "Night"
}

test "a reload in the middle of a landfall still earns the page" {
  set_time_limit(3m)
  tab = embark(voyage: near_kavu())
  tab.click("Hoist sail")
  expect becomes_true(5s, () => tab.is_visible("Rounding the reef"))
  tab.reload()
  expect shown(tab, ".island-page h2") == "Oruma" and tab.is_disabled("Hoist sail")
  expect becomes_true(8s, () => tab.is_visible("You have found Kavu"))
  expect shown(tab, ".island-page h2") == "Kavu"
}

test "a notebook and a voyage from before notes gave their hours open with all that they had" {
  set_time_limit(3m)
  tab = embark()
  older_notebook = """
    \{"constellations":\{"all":[\{"name":"the Heron","lines":[\{"from":4,"to":24}]}]},
    "given_names":[[24,"Ember"]],"found":["oruma","kavu"],"notes":[
    \{"star":4,"passage":"rising","degrees":126.5,"whereabouts":\{"at":"oruma"}},
    \{"star":24,"passage":"rising","degrees":88.1,"whereabouts":\{"out_of":"kavu"}}]}
    """
  older_voyage = """
    \{"place":\{"latitude":-50,"longitude":0},"hours":30,"heading":95,"port":"kavu",
    "activity":"sailing","hours_sailed":7.2,"is_clear":true}
    """
  tab.store(:local, "notebook", older_notebook)
  tab.store(:local, "voyage", older_voyage)
  tab.reload()
  expect shown(tab, ".situation p") == "Afternoon · Bow east (95°) · 7 hours sailed"
  expect shown(tab, ".islands button") == "Oruma | Kavu" and shown(tab, ".toast") == ""
  tab.click("Star notes")
  expect shown(tab, ".rising-notes button") == "Ember of the Heron | the first star of the Heron"
  expect shown(tab, ".rising-notes span")
    == "Rose east (88°) at sea out of Kavu. | Rose southeast (127°) at Oruma."
}

test "a voyage from before the swell takes its bow as her course, and keeps her notebook whole" {
  set_time_limit(3m)
  tab = embark(book: full_notebook())
  older_voyage = """
    \{"place":\{"latitude":-50,"longitude":0},"hours":30,"heading":95,"port":"tessil",
    "activity":"resting","hours_sailed":7.2,"is_clear":true,"earlier_port":"oruma"}
    """
  tab.store(:local, "voyage", older_voyage)
  tab.reload()
  tab.click("Hoist sail")
  opened = saved_voyage(tab)
  expect (opened.course, opened.heading(), opened.hours_sailed) == (95.0, 95.0, 7.2)
  expect (opened.place.latitude, opened.place.longitude, opened.port) == (-50.0, 0.0, :tessil)
  expect saved_notebook(tab) == full_notebook() and shown(tab, ".toast") == ""
}

test "a voyage that an older version saved in a run opens with the boat at rest" {
  set_time_limit(3m)
  tab = embark()
  older_voyage = """
    \{"place":\{"latitude":-50,"longitude":0},"hours":30,"heading":95,"port":"oruma",
    "activity":\{"watching":\{"star":4,"passage":"rising","until":31,
    "run":\{"from":"oruma","to":"kavu","guide":4,"unseen":[4,18,25,46]}}}}
    """
  tab.store(:local, "voyage", older_voyage)
  tab.reload()
  expect tab.is_visible("Resting at sea") and messages(tab).is_empty()
}

// Her last anchorage's page.

test "a landfall that couldn't be saved still has its page, until she starts over" {
  set_time_limit(3m)
  tab = embark(voyage: near_kavu())
  tab.set_storage_full(true)
  anchor_off_kavu(tab)
  tab.set_storage_full(false)
  tab.click("Turn to port")
  tab.reload()
  expect tab.is_visible("At anchor off Kavu") and shown(tab, "#found") == "2 of 12 islands"
  expect shown(tab, ".island-page h2") == "Kavu"
  second = embark()
  erase_everything(tab)
  for open in [tab, second] { expect shown(open, "#found") == "1 of 12 islands" }
  for open in [tab, second] {
    open.reload()
    expect shown(open, "#found") == "1 of 12 islands"
  }
}

// Sails from Kavu to the reef of Ilune, which is at latitude 13 and longitude 62, or back to
// Kavu's.
fn mooring_from_kavu(latitude: F64, longitude: F64) -> Voyage {
  var voyage = at_sea(latitude, longitude - 3.0, 20.0, 90.0, port: :kavu)
  voyage.hoist_sail()
  while voyage.activity != :mooring { _ = voyage.advance(0.1, []) }
  voyage
}

test "wherever she has got to, her last anchorage has its page, and a landfall under way has none" {
  set_time_limit(5m)
  (voyage, later) = each(
    (Voyage(port: :kavu), "Oruma | Kavu"),
    (far_from_land(port: :kavu), "Oruma | Kavu"),
    (mooring_from_kavu(2.0, 27.0), "Oruma | Kavu"),
    (mooring_from_kavu(13.0, 62.0), "Oruma | Kavu | Ilune"),
  )

  tab = embark()
  tab.set_storage_full(each(false, true))
  tab.store(:local, "voyage", json.encode(voyage))
  if each("hears of it", "reloads") == "reloads" { tab.reload() }
  expect shown(tab, ".islands button") == "Oruma | Kavu"
  expect becomes_true(8s, () => not tab.is_visible("Rounding the reef"))
  expect shown(tab, ".islands button") == later
}

test "what couldn't be saved is saved with the next order, and another tab then starts over" {
  set_time_limit(3m)
  (first, second) = (embark(voyage: near_kavu()), embark())
  second.hide()
  first.set_storage_full(true)
  anchor_off_kavu(first)
  first.click(css(".return button"))
  first.click("Name this star")
  keep_as(first, "Ember")
  first.set_storage_full(false)
  first.click("Turn to port")
  second.show()
  expect shown(second, "#found") == "2 of 12 islands" and second.is_visible("Ember")
  erase_everything(second)
  for tab in [first, second] {
    expect shown(tab, "#found") == "1 of 12 islands" and not tab.is_visible("Ember")
  }
}

// Saves that can't be read.

// She was at anchor off Kavu with a well-used notebook, until one of them was damaged.
fn damaged(key: Str, text: Str = "torn") -> BrowserTab {
  known = Notebook { ..well_used_notebook(), found: [:oruma, :kavu] }
  tab = stocked_tab(book: known, voyage: Voyage(port: :kavu))
  tab.store(:local, key, text)
  tab.visit("/")
  tab
}

test "she's told that her notebook couldn't be read, and the boat stays where it was" {
  set_time_limit(3m)
  tab = damaged("notebook")
  expect messages(tab) == [notebook_lost] and tab.is_visible("At anchor off Kavu")
  expect shown(tab, ".islands button") == "Oruma | Kavu"
  tab.click("Dismiss")
  tab.reload()
  expect messages(tab).is_empty() and shown(tab, ".islands button") == "Oruma | Kavu"
}

test "she's told that her voyage couldn't be read, and keeps her notebook" {
  set_time_limit(3m)
  tab = damaged("voyage")
  expect messages(tab) == [voyage_lost] and tab.is_visible("At anchor off Oruma")
  expect shown(tab, "#found") == "2 of 12 islands"
  tab.click("Constellations")
  expect shown(tab, ".constellation h3") == "the Heron | the Net"
}

test "a first visit shows neither message, and nor does starting over" {
  set_time_limit(3m)
  tab = embark()
  expect messages(tab).is_empty()
  erase_everything(tab)
  expect messages(tab).is_empty()
  tab.reload()
  expect messages(tab).is_empty()
}

fn name_overhead_star(tab: BrowserTab, name: Str) {
  tab.click(css(".return button"))
  tab.click("Name this star")
  keep_as(tab, name)
}

test "whatever the damage, she's told of it" {
  set_time_limit(5m)
  (key, text, message) = each(
    ("notebook", "", notebook_lost),
    ("notebook", "null", notebook_lost),
    ("notebook", json.encode(well_used_notebook()).first_bytes(200), notebook_lost),
    ("notebook", `{"found": ["atlantis"]}`, notebook_lost),
    ("notebook", json.encode(well_used_notebook()).replace(":21,", ":24,"), notebook_lost),
    ("voyage", "", voyage_lost),
    ("voyage", json.encode(Voyage()).replace(":22,", ":90,"), voyage_lost),
  )

  expect messages(damaged(key, text: text)) == [message]
}

test "a message stays in every tab until she dismisses it, and returns only for new damage" {
  set_time_limit(5m)
  (key, message) = each(("notebook", notebook_lost), ("voyage", voyage_lost))
  first = damaged(key)
  if each("leaves the damage", "saves over it") == "saves over it" {
    first.click("Turn to port")
    name_overhead_star(first, "Spark")
  }

  first.reload()
  wait(12s)
  second = embark()
  for tab in [first, second] { expect messages(tab) == [message] }
  second.click("Dismiss")
  for tab in [first, second] { expect messages(tab).is_empty() }
  first.reload()
  expect messages(first).is_empty() and first.stored(:local, "{key}.unread") == "torn"
  first.store(:local, key, "torn", is_heard: false)
  first.reload()
  expect messages(first) == [message]
}

test "with storage full, dismissing a message still lasts, and loses nothing that's unsaved" {
  set_time_limit(5m)
  tab = embark()
  for key in ["notebook", "voyage"] { tab.store(:local, key, "torn", is_heard: false) }
  if each("told before it filled", "told after") == "told before it filled" { tab.reload() }
  tab.set_storage_full(true)
  tab.reload()
  tab.click("Turn to port")
  name_overhead_star(tab, "Spark")
  expect messages(tab) == [notebook_lost, voyage_lost]
  tab.click(css(".toast:first-of-type button", text: "OK"))
  expect messages(tab).size == 1
  tab.click("OK")
  expect shown(tab, "#heading") == "Bow west (265°)" and shown(tab, ".sky-card h3") == "Spark"
  tab.reload()
  expect messages(tab).is_empty()
}

test "a tab that's open as the damage is done has lost nothing, and saves its own copy" {
  set_time_limit(3m)
  tab = embark(book: well_used_notebook(), voyage: Voyage(port: :kavu))
  for key in ["notebook", "voyage"] { tab.store(:local, key, "torn") }
  expect messages(tab).is_empty()
  tab.click("Turn to port")
  name_overhead_star(tab, "Spark")
  tab.reload()
  expect messages(tab).is_empty() and tab.is_visible("At anchor off Kavu")
  expect tab.is_visible("Spark of the Heron")
}

test "dismissing a message in a tab that's behind doesn't erase what another has saved since" {
  set_time_limit(3m)
  tab = damaged("notebook")
  tab.store(:local, "notebook", json.encode(well_used_notebook()), is_heard: false)
  tab.click("Dismiss")
  tab.reload()
  expect messages(tab).is_empty() and tab.is_visible("Ember of the Heron")
}

test "starting over ends a message, since all that it was about is erased" {
  set_time_limit(3m)
  tab = damaged(each("notebook", "voyage"))
  expect messages(tab).size == 1
  erase_everything(tab)
  expect messages(tab).is_empty()
  tab.reload()
  expect messages(tab).is_empty() and shown(tab, "#found") == "1 of 12 islands"
}

test "a page that she has been shown stays, even if the voyage that earned it is lost next" {
  set_time_limit(3m)
  tab = damaged("notebook")
  tab.store(:local, "voyage", "torn")
  tab.reload()
  expect messages(tab) == [notebook_lost, voyage_lost] and tab.is_visible("At anchor off Oruma")
  expect shown(tab, ".islands button") == "Oruma | Kavu"
}

test "damaged saves and random steps don't break the page" {
  set_time_limit(3m)
  tab = embark()
  tab.store(
    :local,
    "voyage",
    `{"place": {"latitude": 90, "longitude": 0}, "hours": 1, "port": "kavu"}`,
  )
  tab.store(:local, "notebook", "torn")
  tab.reload()
  expect tab.is_visible("At anchor off Oruma")
  tab.run_random_steps(40)
}

// Full storage.

fn rename(tab: BrowserTab, from: Str, to: Str) {
  for order in ["Constellations", "Rename {from}"] { tab.click(order) }
  keep_as(tab, to)
}

// The Heron became the Egret while storage was full, and now there's room.
fn with_unsaved_egret() -> BrowserTab {
  tab = embark(book: Notebook { ..well_used_notebook(), notes: [] })
  tab.set_storage_full(true)
  rename(tab, "the Heron", "the Egret")
  expect tab.is_visible("Your changes couldn't be saved on this device.")
  tab.click("Dismiss")
  tab.set_storage_full(false)
  tab
}

test "a tab whose save failed goes on saving after another has saved, and tells what it lost" {
  set_time_limit(3m)
  (first, second) = (with_unsaved_egret(), embark())
  rename(second, "the Net", "the Trap")
  second.close()
  first.click("Directions")
  watch_at_once(first, 1)
  expect first.is_visible("At anchor off Oruma")
  first.click("Constellations")
  rename(first, first.texts(css(".constellation h3"))[0], "the Crane")
  first.reload()
  expect first.count(css(".leg:nth-of-type(1) .seen")) == 6 and messages(first) == [changes_lost]
  first.click("Constellations")
  expect shown(first, ".constellation h3") == "the Crane | the Trap"
  first.click("OK")
  first.reload()
  expect messages(first).is_empty()
}

test "a tab whose save failed goes on saving after another has started over" {
  set_time_limit(3m)
  (first, second) = (with_unsaved_egret(), embark())
  erase_everything(second)
  first.click("Directions")
  watch_at_once(first, 2)
  expect first.is_visible("At anchor off Oruma")
  first.reload()
  expect saved_notebook(first).constellations.all.is_empty()
  expect saved_notebook(first).known_star_ids() == [4, 18, 25, 46]
    and first.count(css(".seen")) == 4
}

test "with one tab, a change is saved once there's room, and nothing is said to be lost" {
  set_time_limit(3m)
  tab = with_unsaved_egret()
  if each("gives an order", "only reloads") == "gives an order" {
    tab.click("Turn to port")
    expect saved_notebook(tab).constellations.all[0].name == "the Egret"
  }

  tab.reload()
  expect tab.is_visible("Ember of the Egret") and messages(tab).is_empty()
}

// The two constellations are named by numbers, and a later name has a higher one.
fn shown_numbers(tab: BrowserTab) -> List<Int> {
  tab.texts(css(".constellation h3")).map(number_in)
}

fn saved_numbers(tab: BrowserTab) -> List<Int> {
  saved_notebook(tab).constellations.all.map(each => number_in(each.name))
}

fn number_in(name: Str) -> Int { name.to_int() else panic("{name} isn't a number") }

fn has_gone_back(before: [Int], after: [Int]) -> Bool {
  after[0] < before[0] or after[1] < before[1]
}

test "however storage fills and two tabs take turns, she loses nothing that she isn't told of" {
  set_time_limit(10m)
  var chance = random.new(each(1, 2, 3)), known = well_used_notebook(), is_full = false
  known.constellations.rename("the Heron", "0")
  known.constellations.rename("the Net", "1")
  tabs = [embark(book: known), embark()]
  for tab in tabs { tab.click("Constellations") }
  for turn in 2..16 {
    if chance.below(3) > 0 { is_full = not is_full }
    (active, which) = (chance.below(2), chance.below(2))
    (tab, other) = (tabs[active], tabs[1 - active])
    tab.set_storage_full(is_full)
    (saved_before, own_before, other_before) =
      (saved_numbers(tab), shown_numbers(tab), shown_numbers(other))
    if chance.below(4) == 0 {
      tab.click("Turn to port")
    } else {
      tab.click("Rename {shown_numbers(tab)[which]}")
      keep_as(tab, "{turn}")
      expect shown_numbers(tab)[which] == turn
    }

    // With room, all that she sees is saved. What was saved before is never undone.
    if not is_full {
      expect (turn, shown_numbers(tab)) == (turn, saved_numbers(tab))
    }

    expect not has_gone_back(saved_before, saved_numbers(tab))
    expect not has_gone_back(own_before, shown_numbers(tab))

    // She's told just when the other tab gives up a name that it hadn't saved.
    is_lost = other_before != saved_before and shown_numbers(other) != other_before
    for open in tabs {
      expect (turn, messages(open).has(changes_lost)) == (turn, is_lost)
    }

    for _ in messages(tab) { tab.click(css(".toast:first-of-type button", text: "OK")) }
  }
}

test "a tab whose save failed gives way to what's saved next, even if it slept or storage is full" {
  set_time_limit(5m)
  tab = with_unsaved_egret()
  var theirs = well_used_notebook()
  theirs.name_star(4, "Spark")
  (is_full, is_heard) = each((true, true), (true, false), (false, false))
  tab.set_storage_full(is_full)
  tab.store(:local, "notebook", json.encode(theirs), is_heard: is_heard)
  rename(tab, "the Net", "the Trap")
  tab.set_storage_full(false)
  tab.click("Turn to port")
  theirs.constellations.rename("the Net", "the Trap")
  expect messages(tab) == [changes_lost] and saved_notebook(tab) == theirs
}

test "a voyage that couldn't be saved doesn't undo another tab's starting over" {
  set_time_limit(3m)
  (first, second) = (embark(voyage: Voyage(port: :kavu)), embark())
  first.set_storage_full(true)
  first.click("Turn to port")
  first.set_storage_full(false)
  erase_everything(second)
  expect messages(first) == [sailing_lost]
  first.click("Turn to port")
  expect saved_voyage(first).port == :oruma and saved_notebook(first).found == [:oruma]
}

test "a tab that she left while storage was full saves as it closes, once there's room" {
  set_time_limit(3m)
  tab = with_unsaved_egret()
  tab.set_storage_full(true)
  tab.hide()
  tab.set_storage_full(false)
  tab.close()
  expect embark().is_visible("Ember of the Egret")
}

test "storage that fills again after a tab has given way is told of again" {
  set_time_limit(3m)
  tab = with_unsaved_egret()
  tab.store(:local, "notebook", json.encode(well_used_notebook()))
  tab.click("OK")
  expect not tab.is_visible("Your changes couldn't be saved on this device.")
  tab.set_storage_full(true)
  rename(tab, "the Heron", "the Crane")
  expect tab.is_visible("Your changes couldn't be saved on this device.")
}
