// What becomes of a name that she's typing, when something else happens meanwhile.
import test_tabs { BrowserTab, becomes_true, css, wait }
import ../rules/notebook { Notebook }
import ../sailor { embark, near_kavu, saved_notebook, shown, type_on, well_used_notebook }

with test_tabs

test "a landfall leaves her the constellation's name that she's typing, and then turns the page" {
  set_time_limit(3m)
  known = Notebook { ..well_used_notebook(), found: [:oruma, :kavu] }
  tab = embark(book: known, voyage: near_kavu())
  for order in ["Constellations", "Hoist sail", "Rename the Heron"] { tab.click(order) }
  tab.type("New name", "the Great")
  wait(15s)
  expect tab.is_visible("At anchor off Kavu") and tab.value("New name") == "the Great"
  type_on(tab, " swan")
  tab.press("enter")
  wait(1s)
  expect saved_notebook(tab).constellations.all[0].name == "the Great swan"
  expect tab.is_visible("At anchor off Kavu") and shown(tab, "#heading") == "Bow west (270°)"
  expect shown(tab, ".island-page h2") == "Kavu"
}

test "a new island is announced only once she's done with a star's name, and is hers meanwhile" {
  set_time_limit(5m)
  tab = embark(voyage: near_kavu())
  for order in ["the fierce amber star", "Hoist sail", "Name this star"] { tab.click(order) }
  tab.type("Star's name", "Old")
  wait(15s)
  expect tab.is_visible("At anchor off Kavu") and not tab.is_visible("You have found Kavu")
  ending = each("keeps it", "cancels it", "reloads")
  match ending {
    "keeps it" => {
      type_on(tab, "er swan")
      expect tab.count(css("dialog")) == 0 and shown(tab, ".island-page h2") == "Oruma"
      tab.press("enter")
    }
    "cancels it" => tab.press("escape")
    else => tab.reload()
  }

  wait(3s)
  name = saved_notebook(tab).given_names.get(24) else "no name"
  expect name == if ending == "keeps it" { "Older swan" } else { "no name" }
  if ending != "reloads" {
    expect tab.is_visible("You have found Kavu")
    tab.click("Read its directions")
  }

  expect shown(tab, ".island-page h2") == "Kavu" and shown(tab, "#found") == "2 of 12 islands"
}
