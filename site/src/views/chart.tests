import test_tabs { css, wait }
import ../browsing { lean, open_with, text_of }
import ../rules/samples { slab }

with test_tabs

test "a slab's chart has four dips, with a crest over each corner" {
  tab = open_with(slab())
  expect text_of(tab, ".level") == "500 mm | 1,118 mm"
  points = tab.attribute(css("#plot polyline"), "points") else ""
  expect points.contains(" 25,86 ") and points.contains(" 50,27.75 ")

  plot = tab.bounding_box(css("#plot"))
  turns = ["#plot .pose-number", "#plot .crest", "#plot .ball"]
    .flat_map(selector => tab.bounding_boxes(css(selector)))
    .map(spot => ((spot.x + spot.width / 2.0 - plot.x) / plot.width * 360.0 - 180.0).round())
  expect turns == [-180.0, -90.0, 0.0, 90.0, -153.0, -27.0, 27.0, 153.0, 0.0]
}

test "the chart holds the piece past its tipping point, and it falls when it's let go" {
  tab = open_with(slab())
  tab.point_at(css("#plot"), tab.bounding_box(css("#plot")).width * 0.625, 50.0)
  tab.pointer_down()
  wait(1s)
  expect lean(tab) == "45.0° right"
  tab.pointer_up()
  wait(4s)
  expect lean(tab) == "90.0° right"
  tab.click("Stand it up")
  expect lean(tab) == "upright"
}

test "an arrow key rolls the piece for as long as it's held" {
  tab = open_with(slab())
  tab.focus("Roll the sculpture")
  tab.key_down("left")
  tab.key_repeat("left")
  wait(1s)
  expect lean(tab) == "6.0° left"
  tab.key_up("left")
  wait(4s)
  expect lean(tab) == "upright"
}
