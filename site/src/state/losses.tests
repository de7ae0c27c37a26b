import json
import test_tabs { BrowserTab, css, open_blank_tab, wait }
import ../rules/notebook { Notebook }
import ../rules/voyage { Voyage }
import ../sailor { embark, erase_everything, shown, well_used_notebook }

with test_tabs

const notebook_lost = "Your notebook couldn't be read, so this is a fresh one."
const voyage_lost = "Your voyage couldn't be read, so you're back at Oruma."

fn messages(tab: BrowserTab) -> List<Text> {
  screen = tab.screen()
  [notebook_lost, voyage_lost].filter(message => screen.contains(message)).map(it => "{it}")
}

// She was at anchor off Kavu with a well-used notebook, until one of them was damaged.
fn damaged(key: Str, text: Str = "torn") -> BrowserTab {
  tab = open_blank_tab()
  tab.set_frame_rate(2)
  known = Notebook { ..well_used_notebook(), found: [:oruma, :kavu] }
  tab.store(:local, "notebook", json.encode(known))
  tab.store(:local, "voyage", json.encode(Voyage(port: :kavu)))
  tab.store(:local, key, text)
  tab.visit("/")
  tab
}

test "she's told that her notebook couldn't be read, and the boat stays where it was" {
  set_time_limit(3m)
  tab = damaged("notebook")
  expect messages(tab) == [notebook_lost] and tab.is_visible("At anchor off Kavu")
  expect shown(tab, ".islands button") == "Oruma | Kavu"
  tab.click("Dismiss")
  tab.reload()
  expect messages(tab).is_empty() and shown(tab, ".islands button") == "Oruma | Kavu"
}

test "she's told that her voyage couldn't be read, and keeps her notebook" {
  set_time_limit(3m)
  tab = damaged("voyage")
  expect messages(tab) == [voyage_lost] and tab.is_visible("At anchor off Oruma")
  expect shown(tab, "#found") == "2 of 12 islands"
  tab.click("Constellations")
  expect shown(tab, ".constellation h3") == "the Heron | the Net"
}

test "a first visit shows neither message, and nor does starting over" {
  set_time_limit(3m)
  tab = embark()
  expect messages(tab).is_empty()
  erase_everything(tab)
  expect messages(tab).is_empty()
  tab.reload()
  expect messages(tab).is_empty()
}
