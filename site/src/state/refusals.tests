import test_tabs { BrowserTab, css }
import ../browsing { enter_height, finger, mouse, on_board, open_with, saved_design, text_of }
import ../rules/presets { Preset }
import ../rules/samples { box, smooth, weight_at }

with test_tabs

const too_wide = "It can’t be 2,400 mm tall. It would be 3.2 m wide, and the plate is 3 m."
const not_a_height = "The height has to be a whole number from 300 to 2,600 mm."
const too_many_holes = "Six holes is the most that it can have."

fn reason(tab: BrowserTab) -> Text { text_of(tab, "#refusal") }

fn tern_refused_2400() -> BrowserTab {
  tab = open_with(Preset.tern.design())
  enter_height(tab, "2400")
  tab
}

fn click_bare_paper(tab: BrowserTab) { mouse.click(tab, on_board(tab, -1400, -1200)) }

test "a height's reason outlasts a press on a point, and goes for good when the point moves" {
  tab = tern_refused_2400()
  mouse.press(tab, on_board(tab, 690, 790))
  expect reason(tab) == too_wide
  mouse.move(tab, on_board(tab, 690, 850))
  expect reason(tab) == ""
  mouse.lift(tab)
  expect reason(tab) == "" and saved_design(tab).outline[6] == smooth(690, 850)
}

test "a refused drag's reason takes the place of a height's, and goes when the pointer lifts" {
  tab = tern_refused_2400()
  mouse.press(tab, on_board(tab, -250, -660))
  mouse.move(tab, on_board(tab, -250, -900))
  expect reason(tab) == "A weight needs 20 mm of steel all round it."
  expect tab.attribute(css(".refused circle"), "cy") == "-900"
  mouse.lift(tab)
  expect reason(tab) == "" and tab.count(css(".refused")) == 0
  expect saved_design(tab) == Preset.tern.design() and tab.is_disabled("Undo")
}

test "a click on bare paper clears a button's reason, unless it was given with a height's" {
  tab = open_with(Preset.boulder.design())
  for _ in 0..6 { tab.click("Cut a hole") }
  expect saved_design(tab).holes.size == 6 and reason(tab) == too_many_holes
  click_bare_paper(tab)
  expect reason(tab) == ""
  tab.type("Height", "tall")
  tab.click("Cut a hole")
  expect reason(tab) == "{not_a_height} {too_many_holes}"
  click_bare_paper(tab)
  expect reason(tab) == "{not_a_height} {too_many_holes}"
  tab.press("escape")
  expect reason(tab) == ""
}

test "a touch that's canceled clears its reason, even if it took hold of nothing" {
  tab = open_with(Design { outline: box(-35, -1250, 35, 1250) })
  finger.press(tab, on_board(tab, 0, 1250))
  expect reason(tab) == "Those two points would be too close together."
  tab.cancel_touch()
  expect reason(tab) == ""
}

test "a key moves on from the click that left Height, even if nothing has the focus" {
  tab = open_with(Preset.tern.design())
  tab.click("Cut a hole")
  tab.type("Height", "tall")
  tab.click(css("h1"))
  expect reason(tab) == not_a_height
  tab.press("ctrl+z")
  expect reason(tab) == "" and saved_design(tab) == Preset.tern.design()
}

// This is a known fault, which README.md lists.
test "a key that's refused straight after two reasons adds a third" {
  tab = open_with(Design { outline: box(-40, 0, 40, 1000), weights: [weight_at(0, 500, 20)] })
  shows = "A weight needs 20 mm of steel all round it."
  tab.focus("Weight 1")
  tab.type("Height", "tall")
  tab.click("Larger")
  tab.press("right")
  expect reason(tab) == "{not_a_height} {shows} {shows}"
  tab.press("right")
  expect reason(tab) == shows
}
