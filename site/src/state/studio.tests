import random
import test_tabs { BrowserTab, css, open_tab }
import ../browsing { saved_design }

with test_tabs

fn new_tab() -> BrowserTab {
  tab = open_tab("/")
  tab.set_frame_rate(10)
  tab
}

fn mass_shown(tab: BrowserTab) -> Text { tab.texts(css(".summary dd"))[1] }

test "a reshaped tern outlasts two starting shapes and a reload" {
  tab = new_tab()
  expect not tab.is_visible("My last design")
  tab.type("Thickness", "100 mm thick")
  tab.click("Moon")
  tab.click("Seed")
  tab.reload()
  expect saved_design(tab) == Preset.seed.piece().design
  tab.click("My last design")
  expect saved_design(tab) == Design { ..Preset.tern.piece().design, thickness: 100 }
  expect mass_shown(tab) == "1,813 kg"
}

// Makes a design of her own from whatever is on the board. Each number gives a different one.
fn reshape(tab: BrowserTab, number: Int) {
  tab.press_in("Point 1", "down")
  tab.type("Thickness", "{[75, 100, 200, 300][number % 4]} mm thick")
}

test "whatever came before, no choice of a shape loses the design that she was working on" {
  set_time_limit(120s)
  var rng = random.new(each(0..3))
  tab = new_tab()
  for round in 0..4 {
    reshape(tab, round)
    if rng.chance(0.5) { tab.reload() }
    hers = saved_design(tab)

    // This takes any button that the page offers as a place to start.
    offered = tab.texts(css(".presets button"))
    tab.click(offered[rng.below(offered.size)])
    tab.reload()
    if saved_design(tab) != hers and tab.is_visible("My last design") {
      tab.click("My last design")
    }

    expect saved_design(tab) == hers
  }
}
