// Steps that the page tests share.
import test_tabs { BrowserTab, css, open_blank_tab, wait }

// Every frame is painted, so tests run few of them.
pub fn embark() -> BrowserTab {
  tab = open_blank_tab()
  tab.resize(1280, 800)
  tab.set_frame_rate(2)
  tab.visit("/")
  wait(1500ms)
  tab
}

pub fn shown(tab: BrowserTab, selector: Str) -> Text { tab.texts(css(selector)).join(" | ") }
