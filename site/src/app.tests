import json
import test_tabs { css }
import ./browsing { lean, open_with, saved_design, text_of }
import ./rules/design { Design }
import ./rules/samples { slab, weight_at }

with test_tabs

test "a chosen shape is still there after a reload" {
  tab = open_with(slab())
  tab.click("Moon")
  expect saved_design(tab) == Preset.moon.piece().design
  tab.reload()
  expect lean(tab) == "3.4° right"
}

test "a saved design that couldn't be built gives way to the tern" {
  tab = open_with(Design { ..slab(), weights: [weight_at(490, 0, 100)] })
  expect lean(tab) == "6.6° right"
}

test "the page says so, and keeps a copy of that design when the next one is saved" {
  unsound = Design { ..slab(), weights: [weight_at(490, 0, 100)] }
  tab = open_with(unsound)
  notice = text_of(tab, "#unopened")
  tab.click("Moon")
  expect tab.stored(:local, "design.unread") == json.encode(unsound)
  expect notice == "The saved design couldn’t be opened, so this is the tern."
  expect text_of(tab, "#unopened") == ""
}

test "the page fits a phone" {
  tab = open_with(Preset.tern.piece().design)
  tab.resize(360, 740)
  expect not tab.overflows_horizontally(css("html"))
}

test "the page survives being used at random" {
  set_time_limit(120s)
  open_with(Preset.tern.piece().design).run_random_steps(80)
}
