import test_tabs { BrowserTab, css, wait }
import ../browsing { lean, open_with, text_of }
import ../rules/design { Design }
import ../rules/samples { corner, slab }

with test_tabs

// The whole degrees at which some marks stand on the plot.
fn leans_of(tab: BrowserTab, marks: Str) -> List<F64> {
  plot = tab.bounding_box(css("#plot"))
  tab.bounding_boxes(css("#plot {marks}"))
    .map(spot => ((spot.x + spot.width / 2.0 - plot.x) / plot.width * 360.0 - 180.0).round())
}

test "a slab's chart has four dips, with a crest over each corner" {
  tab = open_with(slab())
  expect text_of(tab, ".level") == "500 mm | 1,118 mm"
  points = tab.attribute(css("#plot polyline"), "points") else ""
  expect points.contains(" 25,86 ") and points.contains(" 50,27.75 ")

  expect leans_of(tab, ".pose-number") == [-180.0, -90.0, 0.0, 90.0]
  expect leans_of(tab, ".crest") == [-153.0, -27.0, 27.0, 153.0]
  expect leans_of(tab, ".ball") == [0.0]
}

test "a wedge's crests aren't evenly spaced about its dips" {
  tab = open_with(Design { outline: [corner(0, 0), corner(900, 0), corner(0, 600)] })
  expect leans_of(tab, ".pose-number") == [-90.0, 0.0, 146.0]
  expect leans_of(tab, ".crest") == [-56.0, 72.0, -143.0]
}

test "the chart holds the piece past its tipping point, and it falls when it's let go" {
  tab = open_with(slab())
  tab.point_at(css("#plot"), tab.bounding_box(css("#plot")).width * 0.625, 50.0)
  tab.pointer_down()
  wait(1s)
  expect lean(tab) == "45.0° right"
  tab.pointer_up()
  wait(4s)
  expect lean(tab) == "90.0° right"
  tab.click("Stand it up")
  expect lean(tab) == "upright"
}

test "an arrow key rolls the piece for as long as it's held" {
  tab = open_with(slab())
  tab.focus("Roll the sculpture")
  tab.key_down("left")
  tab.key_repeat("left")
  wait(1s)
  expect lean(tab) == "6.0° left"
  tab.key_up("left")
  wait(4s)
  expect lean(tab) == "upright"
}
