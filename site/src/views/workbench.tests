import test_tabs
import ../browsing { drop_on, open_with, point_to, press_on, saved_design, text_of }
import ../rules/design { Design }
import ../rules/samples { box, corner, slab, smooth }

with test_tabs

test "a weight is hidden, enlarged, changed to tungsten and removed" {
  tab = open_with(slab())
  tab.click("Hide a weight")
  expect text_of(tab, "#selected") == "82 kg, 320 mm across"
  tab.click("Larger")
  tab.click("Tungsten")
  expect text_of(tab, "#selected") == "158 kg, 352 mm across"
  tab.type("Thickness", "200 mm thick")
  expect text_of(tab, "#selected") == "315 kg, 352 mm across"
  tab.click("Remove")
  expect saved_design(tab) == Design { ..slab(), thickness: 200 }
}

test "a hole is cut if there's room, and the page says so if there isn't" {
  tab = open_with(Design { outline: box(0, 0, 70, 1000) })
  tab.click("Cut a hole")
  expect text_of(tab, "#refusal") == "There’s no room for a hole."
  tab.click("Moon")
  tab.click("Cut a hole")
  expect saved_design(tab).holes.size == 1 and text_of(tab, "#selected") == "Hole 1"
  tab.focus("Hole point 2")
  tab.press("ctrl+z")
  expect saved_design(tab).holes.is_empty() and text_of(tab, "#selected") == ""
}

test "points are moved and removed by keys, but three must be left" {
  tab = open_with(slab())
  tab.press_in("Point 3", "right")
  tab.press("down")
  expect saved_design(tab).outline[2] == corner(510, 990)
  tab.click("Smooth")
  expect saved_design(tab).outline[2] == smooth(510, 990)
  tab.press_in("Point 3", "delete")
  tab.press_in("Point 1", "delete")
  expect text_of(tab, "#refusal") == "A shape needs at least three points."
  expect saved_design(tab).outline.size == 3
}

test "Escape or Undo in the middle of a drag puts the shape back for good" {
  tab = open_with(slab())
  press_on(tab, -500, 0)
  point_to(tab, -700, 0)
  tab.press(each("escape", "ctrl+z"))
  drop_on(tab, -800, 0)
  expect saved_design(tab) == slab()
  expect text_of(tab, ".summary dd").starts_with("1.00 × 2.00 m")
}
