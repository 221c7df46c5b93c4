// Steps that the page tests share.
import json
import test_tabs { BrowserTab, css, open_blank_tab }
import ./rules/design { Design }
import ./rules/siting { Site }
import ./rules/vector { Vector }

// Opens the page on a saved design, without the sway that it usually begins with.
pub fn open_with(drawn: Design, site: Site = Site {}) -> BrowserTab {
  tab = open_blank_tab()
  tab.set_reduced_motion(true)
  tab.resize(1400, 1400)
  tab.visit("/")
  tab.store(:local, "design", json.encode(drawn))
  if site != Site {} { tab.store(:local, "site", json.encode(site)) }
  tab.reload()
  tab.set_frame_rate(10)
  tab
}

pub fn saved_design(tab: BrowserTab) -> Design {
  json.decode<Design>(tab.stored(:local, "design") else "")
}

pub fn text_of(tab: BrowserTab, selector: Str) -> Text { tab.texts(css(selector)).join(" | ") }
pub fn lean(tab: BrowserTab) -> Text { text_of(tab, "#lean-now") }

// A test points at an SVG in its own units, which on the board are millimeters with y going down.
pub fn point_to(tab: BrowserTab, x: Int, y: Int) { tab.point_at(css("#board"), F64(x), F64(-y)) }

pub fn press_on(tab: BrowserTab, x: Int, y: Int) {
  point_to(tab, x, y)
  tab.pointer_down()
}

pub fn drop_on(tab: BrowserTab, x: Int, y: Int) {
  point_to(tab, x, y)
  tab.pointer_up()
}

// Where a place on the board is now, in pixels from the window's top left corner.
pub fn in_window(tab: BrowserTab, x: Int, y: Int) -> Vector {
  board = tab.bounding_box(css("#board"))
  Vector { x: board.x, y: board.y }
    + Vector { x: F64(x + 1580), y: F64(1380 - y) } * board.width / 3160.0
}

pub fn middle_of(tab: BrowserTab, target: Str) -> Vector {
  box = tab.bounding_box(target)
  Vector { x: box.x + box.width / 2.0, y: box.y + box.height / 2.0 }
}

// Scrolls the page until the target's middle is this many pixels down the window, or as near as it
// goes.
pub fn scroll_to(tab: BrowserTab, target: Str, y: Int) {
  tab.hover(target)
  tab.scroll_by(target, 0.0, (middle_of(tab, target).y - F64(y)).round())
}

// A finger or a mouse. It goes to places in the window, so it doesn't follow a board that moves.
pub type Hand = finger | mouse

fn on_page(tab: BrowserTab, at: Vector) -> Vector {
  page = tab.bounding_box(css("body"))
  at - Vector { x: page.x, y: page.y }
}

pub fn Hand.press(self, tab: BrowserTab, at: Vector) {
  Vector { x, y } = on_page(tab, at)
  if self == :finger { return tab.finger_down(css("body"), x, y) }
  tab.point_at(css("body"), x, y)
  tab.pointer_down()
}

pub fn Hand.move(self, tab: BrowserTab, to: Vector) {
  Vector { x, y } = on_page(tab, to)
  if self == :finger { tab.finger_move(css("body"), x, y) } else { tab.point_at(css("body"), x, y) }
}

pub fn Hand.lift(self, tab: BrowserTab) {
  if self == :finger { tab.finger_up() } else { tab.pointer_up() }
}
