import test_tabs { BrowserTab, css, wait }
import ../browsing {
  enter_height, figure, finger, middle_of, mouse, on_board, open_file, open_with, saved_design,
  scroll_to, text_of,
}
import ../rules/design { Design }
import ../rules/presets { Preset }
import ../rules/samples { box, corner, pierced_twice, slab, smooth, weight_at }
import ../rules/vector { Vector }

with test_tabs

test "a weight is hidden, enlarged, changed to tungsten and removed" {
  tab = open_with(slab())
  tab.click("Hide a weight")
  expect text_of(tab, "#selected") == "82 kg, 320 mm across"
  tab.click("Larger")
  tab.click("Tungsten")
  expect text_of(tab, "#selected") == "158 kg, 352 mm across"
  tab.type("Thickness", "200 mm thick")
  expect text_of(tab, "#selected") == "315 kg, 352 mm across"
  tab.click("Remove")
  expect saved_design(tab) == Design { ..slab(), thickness: 200 }
}

test "the Thickness menu has the design's own thickness, in its place among the stock ones" {
  tab = open_with(Design { ..slab(), thickness: 120 })
  expect tab.value("Thickness") == "120"
  expect tab.count(css("[aria-label=Thickness] option[value='100'] + option[value='120']")) == 1
  tab.type("Thickness", "200 mm thick")
  expect tab.value("Thickness") == "200" and tab.count(css("[aria-label=Thickness] option")) == 7
  tab.click("Undo")
  expect tab.value("Thickness") == "120"
}

test "a hole is cut if there's room, and the page says so if there isn't" {
  tab = open_with(Design { outline: box(0, 0, 70, 1000) })
  tab.click("Cut a hole")
  expect text_of(tab, "#refusal") == "There’s no room for a hole."
  tab.click("Moon")
  tab.click("Cut a hole")
  expect saved_design(tab).holes.size == 1 and text_of(tab, "#selected") == "Hole 1"
  tab.focus("Hole point 2")
  tab.press("ctrl+z")
  expect saved_design(tab).holes.is_empty() and text_of(tab, "#selected") == ""
}

test "points are moved and removed by keys, but three must be left" {
  tab = open_with(slab())
  tab.press_in("Point 3", "right")
  tab.press("down")
  expect saved_design(tab).outline[2] == corner(510, 990)
  tab.click("Smooth")
  expect saved_design(tab).outline[2] == smooth(510, 990)
  tab.press_in("Point 3", "delete")
  tab.press_in("Point 1", "delete")
  expect text_of(tab, "#refusal") == "A shape needs at least three points."
  expect saved_design(tab).outline.size == 3
}

test "Escape or Undo in the middle of a drag puts the shape back for good" {
  tab = open_with(slab())
  mouse.press(tab, on_board(tab, -500, 0))
  mouse.move(tab, on_board(tab, -700, 0))
  tab.press(each("escape", "ctrl+z"))
  mouse.move(tab, on_board(tab, -800, 0))
  mouse.lift(tab)
  expect saved_design(tab) == slab()
  expect figure(tab, "Size") == "1.00 × 2.00 m"
}

// Goes to a control by the Tab key alone, as someone without a mouse has to.
fn tab_to(tab: BrowserTab, label: Str) {
  for _ in 0..20 {
    if tab.is_visible(label) and tab.is_focused(label) { return }
    tab.press("tab")
  }

  panic("Tab never reaches {label}")
}

// Tabs from the tools above the board to each of these in turn.
fn reach(labels: [Text]) -> BrowserTab {
  tab = open_with(pierced_twice())
  tab.focus("Thickness")
  for label in labels { tab_to(tab, label) }
  tab
}

fn use_tool(tab: BrowserTab, label: Str) {
  tab.press("enter")
  tab_to(tab, label)
  tab.press("enter")
}

test "keys alone enlarge a weight" {
  tab = reach(["Weight 1"])
  use_tool(tab, "Larger")
  expect saved_design(tab).weights[0].radius == 110
}

test "keys alone reshape a hole" {
  tab = reach(["Hole 1", "Hole point 2"])
  tab.press("right")
  expect saved_design(tab).holes[0][1] == corner(210, 400)
}

test "keys alone pull a new point out of an edge" {
  tab = reach(["Point 1"])
  use_tool(tab, "Add a point")
  tab.press("down")
  expect saved_design(tab).outline[1] == smooth(0, -1010)
}

test "whatever a click on a part and then on a tool does, the keys do too" {
  set_time_limit(120s)
  (labels, presses, tool): (List<Text>, List<(Int, Int)>, Text) = each(
    (["Weight 1"], [(0, -500)], "Tungsten"),
    (["Weight 2"], [(200, 0)], "Smaller"),
    (["Hole 1"], [(100, 500)], "Larger"),
    (["Hole 2"], [(-200, 100)], "Remove"),
    (["Hole 1", "Hole point 3"], [(100, 500), (200, 600)], "Remove"),
    (["Hole 2", "Hole point 1"], [(-200, 100), (-300, 0)], "Smooth"),
    (["Hole 2", "Hole point 4"], [(-200, 100), (-300, 200)], "Add a point"),
    (["Point 2"], [(500, -1000)], "Smooth"),
  )
  tab = reach(labels)
  use_tool(tab, tool)
  by_keys = saved_design(tab)
  expect by_keys != pierced_twice()
  tab.click("Undo")
  for (x, y) in presses { mouse.click(tab, on_board(tab, x, y)) }

  tab.click(tool)
  expect saved_design(tab) == by_keys
}

fn expect_reason_in_sight(tab: BrowserTab, window: (Int, Int), control: Str) {
  reason = tab.bounding_box(css("#refusal"))
  expect 0.0 <= reason.x and reason.x + reason.width <= F64(window.0)
  expect 0.0 <= reason.y and reason.y + reason.height <= F64(window.1)
  expect not reason.overlaps(tab.bounding_box(control))
}

test "in a short window, the reason that a weight can't be larger is in sight" {
  (hand, window) = each((finger, (844, 390)), (mouse, (900, 700)))
  tab = open_with(Preset.tern.design())
  tab.resize(window.0, window.1)
  scroll_to(tab, css("#part-tools"), window.1 - 40)
  hand.click(tab, middle_of(tab, "Weight 1"))
  larger = tab.bounding_box("Larger")
  for _ in 0..3 { hand.click(tab, middle_of(tab, "Larger")) }
  expect text_of(tab, "#selected").ends_with("412 mm across")
  expect text_of(tab, "#refusal") == "A weight needs 20 mm of steel all round it."
  expect_reason_in_sight(tab, window, "Larger")
  expect tab.bounding_box("Larger") == larger
}

// Nothing more fits in this post, whose weight is just where a reason is usually drawn.
fn full_post() -> Design {
  Design { outline: box(-40, -1300, 40, 1300), weights: [weight_at(0, 1200, 20)] }
}

type Attempt = click | arrow | drag | height | file

fn Attempt.make(self, tab: BrowserTab, control: Str) {
  match self {
    :click => mouse.click(tab, middle_of(tab, control))
    :arrow => tab.press_in(control, "right")
    :drag => {
      mouse.press(tab, middle_of(tab, control))
      mouse.move(tab, middle_of(tab, control) + Vector { x: 30.0 })
    }
    :height => enter_height(tab, "tall")
    :file => open_file(tab, [])
  }
}

test "any reason is in the window and clear of its control, wherever that is, and nothing moves" {
  set_time_limit(120s)
  window: (Int, Int) = each((844, 390), (360, 640), (1280, 500))
  tab = open_with(full_post())
  tab.resize(window.0, window.1)
  attempts: List<(Attempt, Text)> = [
    (:click, "Larger"),
    (:click, "Cut a hole"),
    (:arrow, "Weight 1"),
    (:drag, "Weight 1"),
    (:height, "Height"),
    (:file, css("button", text: "Open design")),
  ]

  for (attempt, control) in attempts {
    tab.focus("Weight 1")

    // Each refusal is made again while its reason is still up, but has been scrolled away.
    for y in [20, window.1 - 20] {
      scroll_to(tab, control, y)
      before = tab.bounding_box(control)
      attempt.make(tab, control)
      expect_reason_in_sight(tab, window, control)
      expect (tab.bounding_box(control).y - before.y).abs() < 1.0
      if attempt == :drag { mouse.lift(tab) }
    }

    tab.press("escape")
  }
}

test "a height's reason is in sight wherever she has gone from the field" {
  tab = open_with(Preset.tern.design())
  tab.resize(844, 390)
  next: Text = each("Weight 1", "With lead", "Nudge left")
  tab.type("Height", "2400")

  // With nothing to undo, Tab goes to the weight, and the page scrolls to show it.
  if next == "Weight 1" {
    tab.press("tab")
  } else {
    scroll_to(tab, next, 20)
    mouse.click(tab, middle_of(tab, next))
  }

  wait(200ms)
  expect_reason_in_sight(tab, (844, 390), next)
}

test "the reason that a + adds no point is clear of that +" {
  tab = open_with(Design { outline: box(-35, -1250, 35, 1250) })
  mouse.press(tab, on_board(tab, 0, 1250))
  expect text_of(tab, "#refusal") == "Those two points would be too close together."
  expect not tab.bounding_box(css("#refusal")).overlaps(tab.bounding_boxes(css(".bud"))[2])
}

test "where the top of the board is in sight, that's where a reason goes" {
  tab = open_with(Design { outline: box(0, 0, 70, 1000) })
  tab.click("Cut a hole")
  expect (tab.bounding_box(css("#refusal")).y - tab.bounding_box(css("#board")).y).is_near(
    12.0,
    1.0,
  )
}
