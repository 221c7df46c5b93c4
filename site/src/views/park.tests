import test_tabs { css, open_blank_tab, open_tab, wait }
import ../browsing { lean, open_with }
import ../rules/samples { slab }
import ../rules/siting { Site }

with test_tabs

test "the page opens with a sway, unless the visitor has asked for less motion" {
  is_calm = each(true, false)
  tab = open_blank_tab()
  tab.set_reduced_motion(is_calm)
  tab.visit("/")
  at_first = lean(tab)
  wait(500ms)
  expect (lean(tab) == at_first) == is_calm
}

test "a nudged piece sways that way, swings back and settles where it was" {
  tab = open_tab("/")
  tab.set_frame_rate(10)
  tab.click("Stand it up")
  at_rest = lean(tab)
  tab.click("Nudge left")
  wait(800ms)
  expect lean(tab).ends_with("left")
  wait(2s)
  expect lean(tab).ends_with("right")
  wait(30s)
  expect lean(tab) == at_rest
}

test "a slab that's dragged over and let go is drawn lying on the ground, beside where it stood" {
  tab = open_with(slab())
  standing = tab.bounding_box(css("#park .plate"))
  tab.point_at(css("#park"), 0.0, -1000.0)
  tab.pointer_down()
  tab.point_at(css("#park"), 1520.0, -1000.0)
  expect lean(tab) == "54.0° right"
  expect (tab.attribute(css("#park .plate"), "transform") else "").starts_with("rotate(-5")
  tab.pointer_up()
  wait(5s)
  lying = tab.bounding_box(css("#park .plate"))
  expect lying.x.is_near(standing.x + standing.width, 2.0)
  expect lying.width.is_near(standing.height, 1.0)
  expect (lying.y + lying.height).is_near(tab.bounding_box(css("#park .ground")).y, 1.0)
}

test "on a slope, a slab is drawn standing on the tilted ground, and its plumb line stays plumb" {
  tab = open_with(slab(), site: Site { along: 50 })
  (park, plate) = (tab.bounding_box(css("#park")), tab.bounding_box(css("#park .plate")))
  millimeters = 7600.0 / park.width

  // Its lowest corner is on the right, and is on ground that falls 87.5 mm in a meter.
  corner_x = (plate.x + plate.width - park.x) * millimeters - 3800.0 - 174.3
  corner_y = (plate.y + plate.height - park.y) * millimeters - 3000.0
  expect (plate.width * millimeters).is_near(1170.5, 15.0)
    and corner_y.is_near(corner_x * 0.0875, 10.0)
  expect (tab.bounding_box(css("#park .ground")).y - park.y) * millimeters < 2660.0
  expect tab.bounding_box(css("#park .plumb")).width * millimeters < 15.0
}
