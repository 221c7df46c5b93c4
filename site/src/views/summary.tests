import test_tabs { css }
import ../browsing { open_with, text_of }
import ../rules/design { Design }
import ../rules/presets { Preset }
import ../rules/samples { box, half_disc }

test "a half disc's figures are the textbook's" with test_tabs {
  tab = open_with(half_disc())
  expect text_of(tab, ".summary dt")
    == "Size | Mass | One sway | Falls on its face at | Blows over at"
  expect text_of(tab, ".summary dd") == "2.00 × 1.00 m | 1,233 kg | 2.5 s | 5.0° | 30 m/s"

  // It tips at 90° + atan(0.424), and its 12,096 N act on a lever of at most 0.424 m against 1.2 m.
  expect text_of(tab, "#verdict strong") == "It sways and comes back, upright."
  expect text_of(tab, "#verdict span")
    .contains(", and 4,278 N, about 11 adults, to tip it 113.0° to the ")

  // On its face, the lever is 50 mm against its top, which is 1 m up.
  expect text_of(tab, "#verdict span")
    .starts_with("It takes 605 N, about 2 adults, to push it onto")
}

test "a thicker plate weighs more, sways as before, and is harder to fell" with test_tabs {
  tab = open_with(Design { ..half_disc(), thickness: 300 })
  expect text_of(tab, ".summary dd") == "2.00 × 1.00 m | 3,699 kg | 2.5 s | 14.6° | 90 m/s"
}

test "a post that one person could tip is marked as poor" with test_tabs {
  tab = open_with(Design { outline: box(-50, -1000, 50, 1000) })
  expect tab.texts(css(".summary.poor strong")) == ["One person could tip it over."]
}

test "the tern's verdict gives the push on its face, and then the far harder one to its side"
    with test_tabs {
  tab = open_with(Design { ..Preset.tern.design(), thickness: 100 })
  expect text_of(tab, ".good #verdict strong") == "It sways and comes back, leaning 6.6° right."
  expect text_of(tab, "#verdict span")
    == "It takes 741 N, about 2 adults, to push it onto its face,"
      + " and 14,149 N, about 36 adults, to tip it 111.5° to the left."
      + " These are steady pushes, and pushing in time with the sway takes less."
}

test "so does the seed's, though it has just one pose" with test_tabs {
  tab = open_with(Design { ..Preset.seed.design(), thickness: 100 })
  detail = text_of(tab, ".good #verdict span")
  expect detail.starts_with(
    "It takes 589 N, about 2 adults, to push it onto its face, and 3,795 N, about 10 adults, to tip"
  )
  expect detail.ends_with(
    "These are steady pushes, and pushing in time with the sway takes less."
      + " It has just one resting pose, so it rolls back from any other."
  )
}

test "a thick post's verdict gives the push to its side first" with test_tabs {
  tab = open_with(Design { outline: box(-150, -1000, 150, 1000), thickness: 400 })
  expect text_of(tab, ".fair #verdict strong") == "It stands upright, but won’t sway."
  detail = text_of(tab, "#verdict span")
  expect detail.starts_with("It takes 2,297 N, about 6 adults, to tip it 8.5° to the ")
  expect detail.contains(
    ", and 3,080 N, about 8 adults, to push it onto its face. These are steady"
  )
}

test "in a gust that the seed stands, its verdict says that the pushes are for still air"
    with test_tabs {
  tab = open_with(Preset.seed.design())
  pushes = "It takes 1,325 N, about 4 adults, to push it onto its face,"
    + " and 5,692 N, about 15 adults, to tip it 180.0° to the right."
    + " These are steady pushes, and pushing in time with the sway takes less."
  still_air = "They are for still air, and in a gust it takes less to push it onto its face."
  one_pose = "It has just one resting pose, so it rolls back from any other."
  tab.type("Strongest gust", "0")
  expect text_of(tab, ".good #verdict span") == "{pushes} {one_pose}"
  tab.type("Strongest gust", "38")
  expect text_of(tab, ".poor #verdict strong") == "The wind could blow it over."
  expect not text_of(tab, "#verdict span").contains("still air")
  tab.type("Strongest gust", "36")
  expect text_of(tab, ".good #verdict span") == "{pushes} {still_air} {one_pose}"
}
