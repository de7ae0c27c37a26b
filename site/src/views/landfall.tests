import test_tabs { becomes_true, css, wait }
import ../rules/islands { Island }
import ../rules/notebook { Notebook }
import ../sailor { at_sea, embark, shown }

with test_tabs

test "coming home ends the voyage only once every island is found" {
  set_time_limit(5m)
  count = each(11, 12)
  tab = embark(
    book: Notebook { found: Island.all[..count] },
    voyage: at_sea(22.0, 3.0, 900.0, 270.0),
  )
  tab.click("Hoist sail")
  expect becomes_true(10s, () => shown(tab, ".situation h2") == "At anchor off Oruma")
  expect tab.is_visible("Home, under your own stars") == (count == 12)
  expect shown(tab, "#found") == "{count} of 12 islands"
}

test "the ending comes once, and leaves her at home with every way known" {
  set_time_limit(3m)
  tab = embark(
    book: Notebook { found: Island.all },
    voyage: at_sea(22.0, 3.0, 900.0, 270.0, port: :wend),
  )
  expect shown(tab, ".coach") == "Every island is found. Carry your star names home to Oruma."
  tab.click("Hoist sail")
  expect becomes_true(10s, () => tab.is_visible("Home, under your own stars"))
  tab.click("Sail on")
  for _ in 0..2 {
    wait(2s)
    expect tab.is_visible("At anchor off Oruma") and tab.count(css("dialog")) == 0
    expect shown(tab, ".island-page h2") == "Oruma" and shown(tab, "#rumors") == ""
    expect shown(tab, ".leg h3") == "To Tessil | To Kavu | To Wend"
    tab.reload()
  }
}
