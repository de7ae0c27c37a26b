import test_tabs { BrowserTab, becomes_true, css, wait }
import ../sailor { anchor_off_kavu, at_sea, embark, erase_everything, shown }

with test_tabs

test "a landfall that couldn't be saved still has its page, until she starts over" {
  set_time_limit(3m)
  tab = embark(voyage: at_sea(2.0, 24.0, 20.0, 90.0))
  tab.set_storage_full(true)
  anchor_off_kavu(tab)
  tab.set_storage_full(false)
  tab.click("Turn to port")
  tab.reload()
  expect tab.is_visible("At anchor off Kavu") and shown(tab, "#found") == "2 of 12 islands"
  expect shown(tab, ".island-page h2") == "Kavu"
  second = embark()
  erase_everything(tab)
  for open in [tab, second] { expect shown(open, "#found") == "1 of 12 islands" }
  for open in [tab, second] {
    open.reload()
    expect shown(open, "#found") == "1 of 12 islands"
  }
}
