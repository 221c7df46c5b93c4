import test_tabs { BrowserTab, css, wait }
import ../browsing { lean, open_with, text_of }
import ../rules/samples { slab, wedge }
import ../rules/siting { Site }

with test_tabs

// The whole degrees at which some marks stand on the plot.
fn leans_of(tab: BrowserTab, marks: Str) -> List<F64> {
  plot = tab.bounding_box(css("#plot"))
  tab.bounding_boxes(css("#plot {marks}"))
    .map(spot => ((spot.x + spot.width / 2.0 - plot.x) / plot.width * 360.0 - 180.0).round())
}

test "a slab's chart has four dips, with a crest over each corner" {
  tab = open_with(slab())
  expect text_of(tab, ".level") == "500 mm | 1,118 mm"
  points = tab.attribute(css("#plot polyline"), "points") else ""
  expect points.contains(" 25,86 ") and points.contains(" 50,27.75 ")

  expect leans_of(tab, ".pose-number") == [-180.0, -90.0, 0.0, 90.0]
  expect leans_of(tab, ".crest") == [-153.0, -27.0, 27.0, 153.0]
  expect leans_of(tab, ".ball") == [0.0]
}

test "a wedge's crests aren't evenly spaced about its dips" {
  tab = open_with(wedge(150))
  expect leans_of(tab, ".pose-number") == [-90.0, 0.0, 146.0]
  expect leans_of(tab, ".crest") == [-56.0, 72.0, -143.0]
}

// The wedge's plot runs from 166.4 mm, 86% of the way down, to 632.5 mm at 14%.
fn wedge_height(share_down: F64) -> F64 { 166.4 + (0.86 - share_down) / 0.72 * 466.1 }

// `anchor` is how far down a mark the place that it stands for is.
fn wedge_heights_of(tab: BrowserTab, marks: Str, anchor: F64) -> List<F64> {
  plot = tab.bounding_box(css("#plot"))
  tab.bounding_boxes(css("#plot {marks}"))
    .map(spot => wedge_height((spot.y + spot.height * anchor - plot.y) / plot.height))
}

test "a wedge's line and marks are at the heights of its center" {
  tab = open_with(wedge(150))

  // These are the distances from its center to its three sides, and then to its corners.
  drawn = wedge_heights_of(tab, ".pose-number", -0.12) + wedge_heights_of(tab, ".crest", 0.5)
  expect drawn.size == 6
  for i, height in [300.0, 200.0, 166.4, 360.6, 632.5, 500.0] {
    expect drawn[i].is_near(height, 0.5)
  }

  // It's 300 mm up at 90° left, and 600 mm up at 90° right.
  points = (tab.attribute(css("#plot polyline"), "points") else "").words().list()
  for (prefix, height) in [("25,", 300.0), ("75,", 600.0)] {
    [percent] = points.filter_map(point => point.strip_prefix(prefix)?.to_float()) else {
      panic("the line has one point at each place")
    }

    expect wedge_height(percent / 100.0).is_near(height, 0.5)
  }
}

test "on a slope, the chart's downhill end is lower by what a turn descends" {
  // A slab rolls 6 m in a turn, which on 5° is 523 mm down.
  tab = open_with(slab(), site: Site { along: each(50, -50) })
  downhill = if tab.value("Slope along") == "5" { 1.0 } else { -1.0 }
  [low, high] = tab.texts(css(".level"))
      .filter_map(label => label.replace(",", "").cut(' ').0.to_float())
    else panic("the chart has two labels")
  downs = (tab.attribute(css("#plot polyline"), "points") else "").words()
    .list()
    .filter_map(point => point.cut(',').1?.to_float())
  expect downs.size == 721
  expect ((downs[720] - downs[0]) / 72.0 * (high - low)).is_near(523.0 * downhill, 2.0)

  // It rests with the ground, but tips where its center is plumb over a corner, as on the level.
  expect leans_of(tab, ".pose-number").has(5.0 * downhill)
    and leans_of(tab, ".ball") == [5.0 * downhill]
  expect leans_of(tab, ".crest").sorted() == [-153.0, -27.0, 27.0, 153.0]

  plot = tab.bounding_box(css("#plot"))
  for (marks, anchor) in [(".ball", 0.9), (".crest", 0.5), (".pose-number", -0.12)] {
    for spot in tab.bounding_boxes(css("#plot {marks}")) {
      at = ((spot.x + spot.width / 2.0 - plot.x) / plot.width * 720.0).round().to_int_clamped()
      expect ((spot.y + spot.height * anchor - plot.y) / plot.height * 100.0).is_near(
        downs[at],
        0.5,
      )
    }
  }
}

test "the chart holds the piece past its tipping point, and it falls when it's let go" {
  tab = open_with(slab())
  tab.point_at(css("#plot"), tab.bounding_box(css("#plot")).width * 0.625, 50.0)
  tab.pointer_down()
  wait(1s)
  expect lean(tab) == "45.0° right"
  tab.pointer_up()
  wait(4s)
  expect lean(tab) == "90.0° right"
  tab.click("Stand it up")
  expect lean(tab) == "upright"
}

test "an arrow key rolls the piece for as long as it's held" {
  tab = open_with(slab())
  tab.focus("Roll the sculpture")
  tab.key_down("left")
  tab.key_repeat("left")
  wait(1s)
  expect lean(tab) == "6.0° left"
  tab.key_up("left")
  wait(4s)
  expect lean(tab) == "upright"
}
