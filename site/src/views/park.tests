import test_tabs { BrowserTab, css, open_blank_tab, open_tab, wait }
import ../browsing { lean, open_with, text_of }
import ../rules/design { Design }
import ../rules/samples { slab, weight_at, weighted_disc }
import ../rules/siting { Site }

with test_tabs

test "the page opens with a sway, unless the visitor has asked for less motion" {
  is_calm = each(true, false)
  tab = open_blank_tab()
  tab.set_reduced_motion(is_calm)
  tab.visit("/")
  at_first = lean(tab)
  wait(500ms)
  expect (lean(tab) == at_first) == is_calm
}

test "a nudged piece sways that way, swings back and settles where it was" {
  tab = open_tab("/")
  tab.set_frame_rate(10)
  tab.click("Stand it up")
  at_rest = lean(tab)
  tab.click("Nudge left")
  wait(800ms)
  expect lean(tab).ends_with("left")
  wait(2s)
  expect lean(tab).ends_with("right")
  wait(30s)
  expect lean(tab) == at_rest
}

test "a slab that's dragged over and let go is drawn lying on the ground, beside where it stood" {
  tab = open_with(slab())
  standing = tab.bounding_box(css("#park .plate"))
  tab.point_at(css("#park"), 0.0, -1000.0)
  tab.pointer_down()
  tab.point_at(css("#park"), 1520.0, -1000.0)
  expect lean(tab) == "54.0° right"
  expect (tab.attribute(css("#park .plate"), "transform") else "").starts_with("rotate(-5")
  tab.pointer_up()
  wait(5s)
  lying = tab.bounding_box(css("#park .plate"))
  expect lying.x.is_near(standing.x + standing.width, 2.0)
  expect lying.width.is_near(standing.height, 1.0)
  expect (lying.y + lying.height).is_near(tab.bounding_box(css("#park .ground")).y, 1.0)
}

test "on a slope, a slab is drawn standing on the tilted ground, and its plumb line stays plumb" {
  tab = open_with(slab(), site: Site { along: 50 })
  (park, plate) = (tab.bounding_box(css("#park")), tab.bounding_box(css("#park .plate")))
  millimeters = 7600.0 / park.width

  // Its lowest corner is on the right, and is on ground that falls 87.5 mm in a meter.
  corner_x = (plate.x + plate.width - park.x) * millimeters - 3800.0 - 174.3
  corner_y = (plate.y + plate.height - park.y) * millimeters - 3000.0
  expect (plate.width * millimeters).is_near(1170.5, 15.0)
    and corner_y.is_near(corner_x * 0.0875, 10.0)
  expect (tab.bounding_box(css("#park .ground")).y - park.y) * millimeters < 2660.0
  expect tab.bounding_box(css("#park .plumb")).width * millimeters < 15.0
}

// How many millimeters the piece has rolled to the right.
fn rolled(tab: BrowserTab) -> F64 {
  placed = tab.attribute(css("#rolled"), "transform") else ""
  placed.cut_text("translate(").1?.cut(' ').0.to_float() else panic("{placed} has no place")
}

test "a disc with no pose rolls away downhill, is stopped within two turns, and can roll on" {
  set_time_limit(120s)
  (along, side) = each((20, "right"), (-20, "left"))
  tab = open_with(weighted_disc(), site: Site { along })
  tab.set_frame_rate(10)
  expect text_of(tab, ".poor #verdict strong") == "It rolls away downhill."

  // A turn is 5,027 mm.
  for turns in [1.0, 2.0] {
    expect text_of(tab, ".invitation") == "Drag it over, and let go"
    wait(15s)
    expect text_of(tab, ".invitation") == "Stopped here, or it would roll on"
    expect rolled(tab).is_near(5027.0 * turns * F64(along / 20), 5.0)
    tab.click("Nudge {side}")
  }
}

test "a piece that has a pose, but rolls on over it, is stopped in that pose" {
  tab = open_with(
    Design { ..weighted_disc(), weights: [weight_at(0, -500, 250, :tungsten)] },
    site: Site { along: 35 },
  )
  at_rest = lean(tab)
  tab.point_at(css("#plot"), tab.bounding_box(css("#plot")).width * 0.99, 50.0)
  tab.pointer_down()
  from = rolled(tab)
  tab.pointer_up()
  wait(15s)
  expect 5027.0 < rolled(tab) - from < 2.0 * 5027.0 and lean(tab) == at_rest
  expect text_of(tab, ".pose[aria-pressed=true] b") == at_rest
}
