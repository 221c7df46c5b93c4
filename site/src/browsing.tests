// Steps that the page tests share.
import json
import test_tabs { BrowserTab, css, open_blank_tab }
import ./rules/design { Design }
import ./rules/siting { Site }

// Opens the page on a saved design, without the sway that it usually begins with.
pub fn open_with(drawn: Design, site: Site = Site {}) -> BrowserTab {
  tab = open_blank_tab()
  tab.set_reduced_motion(true)
  tab.resize(1400, 1400)
  tab.visit("/")
  tab.store(:local, "design", json.encode(drawn))
  if site != Site {} { tab.store(:local, "site", json.encode(site)) }
  tab.reload()
  tab.set_frame_rate(10)
  tab
}

pub fn saved_design(tab: BrowserTab) -> Design {
  json.decode<Design>(tab.stored(:local, "design") else "")
}

pub fn text_of(tab: BrowserTab, selector: Str) -> Text { tab.texts(css(selector)).join(" | ") }
pub fn lean(tab: BrowserTab) -> Text { text_of(tab, "#lean-now") }

// A test points at an SVG in its own units, which on the board are millimeters with y going down.
pub fn point_to(tab: BrowserTab, x: Int, y: Int) { tab.point_at(css("#board"), F64(x), F64(-y)) }

pub fn press_on(tab: BrowserTab, x: Int, y: Int) {
  point_to(tab, x, y)
  tab.pointer_down()
}

pub fn drop_on(tab: BrowserTab, x: Int, y: Int) {
  point_to(tab, x, y)
  tab.pointer_up()
}
