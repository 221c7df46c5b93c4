import json
import random
import test_tabs { BrowserTab, css }
import ../browsing {
  figure, finger, millimeters_per_pixel, mouse, on_board, open_with, saved_design, second_finger,
  text_of,
}
import ../rules/design { Design }
import ../rules/plane { Point }
import ../rules/presets { Preset }
import ../rules/samples { box, corner, half_disc, post, regular, slab, smooth, weight_at }
import ../rules/siting { Site }

with test_tabs

test "a corner is pulled, as one step that can be undone and redone" {
  tab = open_with(slab())
  mouse.press(tab, on_board(tab, 500, 1000))
  mouse.move(tab, on_board(tab, 700, 900))
  mouse.move(tab, on_board(tab, 1000, 1000))
  mouse.lift(tab)
  expect saved_design(tab).outline[2] == corner(1000, 1000)

  // The pull adds a triangle of 0.5 m², whose center is at (667, 333), to the slab's 2 m².
  expect tab.attribute(css("#board .center-mark"), "transform") == "translate(133.33 66.67)"
  tab.click("Undo")
  expect saved_design(tab) == slab() and tab.is_disabled("Undo")
  tab.click("Redo")
  expect saved_design(tab).outline[2] == corner(1000, 1000)
}

test "a new point is pulled out of an edge, and a hole is moved and then reshaped" {
  tab = open_with(Design { ..slab(), holes: [box(-200, 0, 200, 400)] })
  mouse.drag(tab, on_board(tab, 0, -1000), on_board(tab, 0, -1100))
  expect saved_design(tab).outline[1] == smooth(0, -1100)
  mouse.drag(tab, on_board(tab, 0, 200), on_board(tab, 100, 300))
  expect saved_design(tab).holes == [box(-100, 100, 300, 500)]
  mouse.drag(tab, on_board(tab, -100, 500), on_board(tab, -300, 800))
  expect saved_design(tab).holes[0][3] == corner(-300, 800)
}

test "a weight that's dragged out of the steel stays where it last fitted" {
  tab = open_with(Design { ..slab(), weights: [weight_at(0, -500, 100)] })
  mouse.press(tab, on_board(tab, 0, -500))
  mouse.move(tab, on_board(tab, 300, -500))
  mouse.move(tab, on_board(tab, 450, -500))
  expect text_of(tab, "#refusal") == "A weight needs 20 mm of steel all round it."
  mouse.lift(tab)
  expect saved_design(tab).weights == [weight_at(300, -500, 100)]
  expect tab.count(css("#refusal")) == 0
}

test "a second finger is ignored, and a canceled touch puts everything back" {
  tab = open_with(slab())
  finger.press(tab, on_board(tab, 500, 1000))
  second_finger.click(tab, on_board(tab, 20, -20))
  finger.move(tab, on_board(tab, 1000, 1000))
  expect figure(tab, "Size") == "1.50 × 2.00 m"
  tab.cancel_touch()
  expect figure(tab, "Size") == "1.00 × 2.00 m" and tab.is_disabled("Undo")
}

test "another tab's save ends a drag, and isn't overwritten by it" {
  tab = open_with(slab())
  mouse.press(tab, on_board(tab, 500, 1000))
  mouse.move(tab, on_board(tab, 700, 900))
  tab.store(:local, "design", json.encode(half_disc()))
  mouse.move(tab, on_board(tab, 800, 900))
  mouse.lift(tab)
  expect saved_design(tab) == half_disc() and tab.is_disabled("Undo")
}

test "keys undo and redo a change, but can't undo another tab's save" {
  tab = open_with(slab())
  tab.press_in("Point 3", "right")
  tab.press("ctrl+z")
  expect saved_design(tab) == slab()
  tab.press("ctrl+shift+z")
  expect saved_design(tab).outline[2] == corner(510, 1000)
  tab.store(:local, "design", json.encode(half_disc()))
  tab.press("ctrl+z")
  expect saved_design(tab) == half_disc() and tab.is_disabled("Undo")
}

test "the ground is drawn where a leaning piece touches it" {
  // This piece leans 7.0° to the right, so it touches at 1 m times (sin 7°, -cos 7°).
  tab = open_with(Design { ..half_disc(), weights: [weight_at(600, -300, 200, :tungsten)] })
  placed = tab.attribute(css("#ground-line"), "transform") else ""
  expect placed.starts_with("translate(121.") and placed.contains(" -992.")
  expect placed.contains("rotate(7")
}

test "on a slope, it's drawn where the piece meets that slope" {
  // A half disc leans 9.5° on 4°, so it's turned 5.5° from the ground.
  tab = open_with(half_disc(), site: Site { along: 40 })
  placed = tab.attribute(css("#ground-line"), "transform") else ""
  expect placed.starts_with("translate(95.") and placed.contains(" -995.")
  expect placed.ends_with("rotate(5.5)")

  standing = open_with(post(400), site: Site { along: -50 })
  along_base = standing.attribute(css("#ground-line"), "transform") else ""
  expect along_base.ends_with(" -1000) rotate(0)")
}

// The y that the tools give for the selected point.
fn selected_y(tab: BrowserTab) -> Int {
  text_of(tab, "#selected").words().list()[3].to_int() else panic("a point is selected")
}

test "in one column, the board keeps still while the tern's head is pulled until it falls" {
  set_time_limit(120s)
  (hand, wide, tall) = each((finger, 820, 1180), (mouse, 950, 1080))
  tab = open_with(Preset.tern.design())
  tab.resize(wide, tall)
  (board, head) = (tab.bounding_box(css("#board")), on_board(tab, 690, 790))
  hand.press(tab, head)
  var last_y = selected_y(tab)

  // A finger makes eight moves on its way to each place.
  stride = if hand == finger { 5 } else { 1 }
  for pixels in stride..=100 by stride {
    hand.move(tab, head - Vector { y: F64(pixels) })
    expect tab.bounding_box(css("#board")) == board and selected_y(tab) >= last_y
    last_y = selected_y(tab)
  }

  expect text_of(tab, ".poor #verdict strong") == "It won’t stand up."
  hand.lift(tab)
  under_hand = Vector { x: 690.0, y: 790.0 + 100.0 * millimeters_per_pixel(board) }
  expect (Vector.from(saved_design(tab).outline[6].at) - under_hand).length() <= 5.0
}

// Whether a place on the board can be reached without scrolling.
fn is_in_reach(tab: BrowserTab, at: Point, window_height: Int) -> Bool {
  0.0 < on_board(tab, at.x, at.y).y < F64(window_height)
}

test "in any window, however it's scrolled, a dragged point stays under the pointer on a still board" {
  set_time_limit(120s)

  // The last two are at the end of the page, which gets shorter as the polygon loses poses.
  (wide, tall, scroll): (Int, Int, Int) = each(
    (360, 1400, 0),
    (390, 844, 500),
    (844, 390, 900),
    (820, 1180, 0),
    (820, 1180, 200),
    (1280, 800, 150),
    (1400, 1600, 9000),
    (700, 2600, 9000),
  )

  var rng = random.new(wide + scroll)
  for drawn in [Preset.seed.design(), Design { outline: regular(12, 500) }] {
    tab = open_with(drawn, site: Site { gust: 20 })
    tab.resize(wide, tall)
    tab.scroll_by(css("h1"), 0.0, F64(scroll))
    board = tab.bounding_box(css("#board"))
    shown = drawn.outline.filter(knot => is_in_reach(tab, knot.at, tall))
    held = shown[rng.below(shown.size)].at
    mouse.press(tab, on_board(tab, held.x, held.y))
    for _ in 0..12 {
      to = Point { x: held.x + rng.between(-500, 500), y: rng.between(-1300, 1300) }
      if not is_in_reach(tab, to, tall) { continue }
      mouse.move(tab, on_board(tab, to.x, to.y))
      expect tab.bounding_box(css("#board")) == board
      expect tab.is_visible(css("#refusal")) or (selected_y(tab) - to.y).abs() <= 10
    }

    verdict = text_of(tab, "#verdict")
    mouse.lift(tab)
    expect text_of(tab, "#verdict") == verdict
    tab.close()
  }
}
