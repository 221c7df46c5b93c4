// Steps that the page tests share.
import json
import test_tabs { BrowserTab, css, open_blank_tab }
import ./rules/design { Design }

// Opens the page on a saved design, without the sway that it usually begins with.
pub fn open_with(drawn: Design) -> BrowserTab {
  tab = open_blank_tab()
  tab.set_reduced_motion(true)
  tab.resize(1400, 1400)
  tab.visit("/")
  tab.store(:local, "design", json.encode(drawn))
  tab.reload()
  tab.set_frame_rate(10)
  tab
}

pub fn saved_design(tab: BrowserTab) -> Design {
  json.decode<Design>(tab.stored(:local, "design") else "")
}

pub fn text_of(tab: BrowserTab, selector: Str) -> Text { tab.texts(css(selector)).join(" | ") }
pub fn lean(tab: BrowserTab) -> Text { text_of(tab, "#lean-now") }
