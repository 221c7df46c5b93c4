// Steps that the page tests share.
import json
import test_tabs { BoundingBox, BrowserTab, css, open_blank_tab }
import ./rules/design { Design }
import ./rules/siting { Site }
import ./rules/vector { Vector }

// Opens the page on a saved design, without the sway that it usually begins with.
pub fn open_with(drawn: Design, site: Site = Site {}) -> BrowserTab {
  tab = open_blank_tab()
  tab.set_reduced_motion(true)
  tab.resize(1400, 1400)
  tab.visit("/")
  tab.store(:local, "design", json.encode(drawn))
  if site != Site {} { tab.store(:local, "site", json.encode(site)) }
  tab.reload()
  tab.set_frame_rate(10)
  tab
}

pub fn saved_design(tab: BrowserTab) -> Design {
  json.decode<Design>(tab.stored(:local, "design") else "")
}

pub fn text_of(tab: BrowserTab, selector: Str) -> Text { tab.texts(css(selector)).join(" | ") }
pub fn lean(tab: BrowserTab) -> Text { text_of(tab, "#lean-now") }

// The summary's figure that has this name, such as "Mass".
pub fn figure(tab: BrowserTab, name: Str) -> Text {
  place = tab.texts(css(".summary dt")).find(name) else panic("the summary has no {name}")
  tab.texts(css(".summary dd"))[place]
}

pub fn enter_height(tab: BrowserTab, typed: Str) {
  tab.type("Height", typed)
  tab.press("enter")
}

pub fn open_file(tab: BrowserTab, contents: [u8]) {
  tab.add_file("chosen.json", "application/json", contents)
  tab.type("Open design", "chosen.json")
}

// The board is 3,160 mm wide, with the plate's middle in its own.
pub fn millimeters_per_pixel(board: BoundingBox) -> F64 { 3160.0 / board.width }

// These two give where something is now, in pixels from the window's top left corner.
pub fn middle_of(tab: BrowserTab, target: Str) -> Vector { middle(tab.bounding_box(target)) }

pub fn on_board(tab: BrowserTab, x: Int, y: Int) -> Vector {
  board = tab.bounding_box(css("#board"))
  middle(board) + Vector { x: F64(x), y: F64(-y) } / millimeters_per_pixel(board)
}

fn middle(box: BoundingBox) -> Vector {
  Vector { x: box.x + box.width / 2.0, y: box.y + box.height / 2.0 }
}

// Scrolls the page until the target's middle is this many pixels down the window, or as near as it
// goes.
pub fn scroll_to(tab: BrowserTab, target: Str, y: Int) {
  tab.hover(target)
  tab.scroll_by(target, 0.0, (middle_of(tab, target).y - F64(y)).round())
}

// A hand goes to places in the window, so it doesn't follow a board that moves.
pub type Hand = mouse | finger(Int)

pub const mouse = Hand.mouse
pub const finger = Hand.finger(1)
pub const second_finger = Hand.finger(2)

fn on_page(tab: BrowserTab, at: Vector) -> Vector {
  page = tab.bounding_box(css("body"))
  at - Vector { x: page.x, y: page.y }
}

pub fn Hand.press(self, tab: BrowserTab, at: Vector) {
  Vector { x, y } = on_page(tab, at)
  if self is :finger(number) { return tab.finger_down(css("body"), x, y, finger: number) }
  tab.point_at(css("body"), x, y)
  tab.pointer_down()
}

pub fn Hand.move(self, tab: BrowserTab, to: Vector) {
  Vector { x, y } = on_page(tab, to)
  if self is :finger(number) { return tab.finger_move(css("body"), x, y, finger: number) }
  tab.point_at(css("body"), x, y)
}

pub fn Hand.lift(self, tab: BrowserTab) {
  if self is :finger(number) { tab.finger_up(finger: number) } else { tab.pointer_up() }
}

pub fn Hand.click(self, tab: BrowserTab, at: Vector) {
  @press(tab, at)
  @lift(tab)
}

pub fn Hand.drag(self, tab: BrowserTab, from: Vector, to: Vector) {
  @press(tab, from)
  @move(tab, to)
  @lift(tab)
}
