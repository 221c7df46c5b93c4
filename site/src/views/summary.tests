import test_tabs { css }
import ../browsing { open_with, text_of }
import ../rules/design { Design }
import ../rules/samples { box, half_disc }

test "a half disc's figures are the textbook's" with test_tabs {
  tab = open_with(half_disc())
  expect text_of(tab, ".summary dd") == "2.00 × 1.00 m | 1,233 kg | 2.5 s | 5.0°"

  // It tips at 90° + atan(0.424), and its 12,096 N act on a lever of at most 0.424 m against 1.2 m.
  expect text_of(tab, "#verdict strong") == "It sways and comes back, upright."
  expect text_of(tab, "#verdict span").starts_with("It tips if it’s rolled 113.0° to the ")
  expect text_of(tab, "#verdict span").ends_with("which takes 4,278 N: about 11 adults.")
}

test "a thicker plate weighs more, sways as before, and is harder to fell" with test_tabs {
  tab = open_with(Design { ..half_disc(), thickness: 300 })
  expect text_of(tab, ".summary dd") == "2.00 × 1.00 m | 3,699 kg | 2.5 s | 14.6°"
}

test "a post that one person could tip is marked as poor" with test_tabs {
  tab = open_with(Design { outline: box(-100, -1000, 100, 1000) })
  expect tab.texts(css(".summary.poor strong")) == ["One person could tip it over."]
}
