import test_tabs { open_blank_tab, open_tab, wait }
import ../browsing { lean }

with test_tabs

test "the page opens with a sway, unless the visitor has asked for less motion" {
  is_calm = each(true, false)
  tab = open_blank_tab()
  tab.set_reduced_motion(is_calm)
  tab.visit("/")
  at_first = lean(tab)
  wait(500ms)
  expect (lean(tab) == at_first) == is_calm
}

test "a nudged piece sways that way, swings back and settles where it was" {
  tab = open_tab("/")
  tab.set_frame_rate(10)
  tab.click("Stand it up")
  at_rest = lean(tab)
  tab.click("Nudge left")
  wait(800ms)
  expect lean(tab).ends_with("left")
  wait(2s)
  expect lean(tab).ends_with("right")
  wait(30s)
  expect lean(tab) == at_rest
}
