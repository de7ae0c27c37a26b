import test_tabs
import ../rules/notebook { Notebook }
import ../sailor { embark, shown, well_used_notebook }

test "a page names the star over its own island, wherever the boat is" with test_tabs {
  set_time_limit(3m)
  tab = embark(book: Notebook { ..well_used_notebook(), found: [:oruma, :kavu] })
  expect shown(tab, ".return button") == "a bright gold star"
  tab.click("Kavu")
  expect shown(tab, ".return button") == "Ember of the Heron"
}
