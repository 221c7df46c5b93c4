import ./design { Design }
import ./presets { Preset }
import ./samples { box, corner, half_disc, slab }
import ./sculpture { Sculpture }

fn headline(drawn: Design) -> Text { verdict(rolling.roll(Sculpture(drawn))).headline }

test "each kind of shape gets its own verdict" {
  expect headline(half_disc()) == "It sways and comes back, upright."
  expect headline(Preset.seed.piece().design) == "It always comes back, upright."
  expect headline(slab()) == "It stands upright, but won’t sway."
  expect headline(Design { outline: box(-100, -1000, 100, 1000) })
    == "One person could tip it over."
  on_its_point = Design { outline: [corner(0, 0), corner(500, 900), corner(-500, 900)] }
  expect headline(on_its_point) == "It won’t stand up."
}

expect [100.0, 101.0, 400.0, 401.0].map(pushers) == ["a child", "1 adult", "1 adult", "2 adults"]
