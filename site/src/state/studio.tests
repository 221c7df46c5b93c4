import json
import random
import test_tabs { BrowserTab, becomes_true, css, open_tab }
import ../browsing { figure, open_with, saved_design }
import ../rules/figures
import ../rules/presets { Preset }
import ../rules/samples { corner, half_disc, slab, weight_at }

with test_tabs

fn new_tab() -> BrowserTab {
  tab = open_tab("/")
  tab.set_frame_rate(10)
  tab
}

test "a reshaped tern outlasts two starting shapes and a reload" {
  tab = new_tab()
  expect not tab.is_visible("My last design")
  tab.type("Thickness", "100 mm thick")
  tab.click("Moon")
  tab.click("Seed")
  tab.reload()
  expect saved_design(tab) == Preset.seed.design()
  tab.click("My last design")
  expect saved_design(tab) == Design { ..Preset.tern.design(), thickness: 100 }
  expect figure(tab, "Mass") == "1,813 kg"
}

// The page draws the kept design, so its picture says which that is.
fn is_offered(tab: BrowserTab, drawn: Design) -> Bool {
  tab.attribute(css(".presets button:nth-child(6) path"), "d") == figures.plate_path(drawn)
}

// The half disc is on the board, and the slab is kept.
fn with_two_designs() -> BrowserTab {
  tab = open_with(half_disc())
  tab.store(:local, "last-design", json.encode(slab()))
  tab
}

test "two designs of her own swap places, and Undo and Redo swap them too" {
  tab = with_two_designs()
  tab.click("My last design")
  expect saved_design(tab) == slab() and is_offered(tab, half_disc())
  tab.click("Undo")
  expect saved_design(tab) == half_disc() and is_offered(tab, slab())
  tab.click("Redo")
  tab.reload()
  expect figure(tab, "Mass") == "1,570 kg" and is_offered(tab, half_disc())
}

test "only the latest is kept, and it stays through other changes" {
  tab = with_two_designs()
  tab.click("Moon")
  tab.click("My last design")
  tab.press_in("Point 1", "down")
  tab.reload()
  expect is_offered(tab, half_disc()) and tab.count(css(".presets button")) == 6
}

test "nothing is offered after an unchanged starting shape, or once a first choice is undone" {
  tab = new_tab()
  tab.click("Moon")
  expect not tab.is_visible("My last design")
  tab.type("Thickness", "100 mm thick")
  tab.click("Moon")
  expect tab.is_visible("My last design")
  tab.click("Undo")
  tab.reload()
  expect saved_design(tab).thickness == 100 and not tab.is_visible("My last design")
}

test "two tabs share the kept design, and neither's Undo takes it from the other" {
  first = open_with(slab())
  second = new_tab()
  second.click("Moon")
  expect becomes_true(5s, () => is_offered(first, slab()))
  first.type("Thickness", "100 mm thick")
  first.click("My last design")
  expect becomes_true(5s, () => figure(second, "Mass") == "1,570 kg")
  expect is_offered(second, Preset.moon.design()) and second.is_disabled("Undo")
}

test "a design that there was no room to keep is kept at the next save, or else isn't saved over" {
  tab = open_with(slab())
  tab.set_storage_full(true)
  tab.click("Moon")
  expect saved_design(tab) == slab() and is_offered(tab, slab())
  tab.set_storage_full(false)
  tab.click("Seed")
  tab.reload()
  expect saved_design(tab) == Preset.seed.design() and is_offered(tab, slab())
}

test "a kept design that couldn't be built isn't offered" {
  tab = with_two_designs()
  tab.store(:local, "last-design", json.encode(Design {
    ..slab(),
    weights: [weight_at(490, 0, 100)],
  }))

  tab.reload()
  expect figure(tab, "Mass") == "1,233 kg" and not tab.is_visible("My last design")
}

// Makes a design of her own from whatever is on the board. Each number gives a different one.
fn reshape(tab: BrowserTab, number: Int) {
  tab.press_in("Point 1", "down")
  tab.type("Thickness", "{[75, 100, 200, 300][number % 4]} mm thick")
}

test "whatever came before, no choice of a shape loses the design that she was working on" {
  set_time_limit(120s)
  var rng = random.new(each(0..3))
  tab = new_tab()
  for round in 0..4 {
    reshape(tab, round)
    if rng.chance(0.5) { tab.reload() }
    hers = saved_design(tab)

    // This takes any button that the page offers as a place to start.
    offered = tab.texts(css(".presets button"))
    tab.click(offered[rng.below(offered.size)])
    tab.reload()
    if saved_design(tab) != hers and tab.is_visible("My last design") {
      tab.click("My last design")
    }

    expect saved_design(tab) == hers
  }
}

test "Undo goes back 200 steps, and no more" {
  set_time_limit(300s)
  tab = open_with(Preset.boulder.design())
  tab.focus("Point 5")
  for _ in 0..101 { tab.press("left") }
  for _ in 0..100 { tab.press("right") }
  for _ in 0..200 { tab.press("ctrl+z") }
  expect saved_design(tab).outline[4] == corner(-220, 1020) and tab.is_disabled("Undo")
}
