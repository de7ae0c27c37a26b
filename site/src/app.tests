import test_tabs { css, open_tab, wait }

test "the sea lies below the afterglow" with test_tabs {
  tab = open_tab("/")
  tab.resize(900, 800)
  wait(100ms)
  expect tab.color_at(css("canvas"), 100.0, 500.0).r
    > tab.color_at(css("canvas"), 100.0, 560.0).r + 15
}
