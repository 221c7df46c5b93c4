import test_tabs { css }
import ./browsing { lean, open_with, saved_design }
import ./rules/design { Design }
import ./rules/samples { slab, weight_at }

with test_tabs

test "a chosen shape is still there after a reload" {
  tab = open_with(slab())
  tab.click("Moon")
  expect saved_design(tab) == Preset.moon.piece().design
  tab.reload()
  expect lean(tab) == "3.4° right"
}

test "a saved design that couldn't be built gives way to the tern" {
  tab = open_with(Design { ..slab(), weights: [weight_at(490, 0, 100)] })
  expect lean(tab) == "6.6° right"
}

test "the page fits a phone" {
  tab = open_with(Preset.tern.piece().design)
  tab.resize(360, 740)
  expect not tab.overflows_horizontally(css("html"))
}

test "the page survives being used at random" {
  set_time_limit(120s)
  open_with(Preset.tern.piece().design).run_random_steps(80)
}
