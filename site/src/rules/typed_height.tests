import ./design { Design }
import ./presets { Preset }
import ./samples { box, slab, weight_at }

fn reason_for(drawn: Design, typed: Str) -> Text? {
  _ = apply(Sculpture(drawn), typed) catch Refusal(refused) { return refused.reason() }
  none
}

test "a height is read with or without its comma, up to each limit" {
  (typed, height): (Text, Int) =
    each(("1200", 1200), ("1,200", 1200), (" 1,200 ", 1200), ("300", 300), ("2,600", 2600))
  expect scaling.height_of(apply(Sculpture(slab()), typed).design) == height
}

test "anything else is refused" {
  typed: Text = each(
    "299",
    "2601",
    "1500.5",
    "tall",
    "",
    " ",
    "-1500",
    "1e3",
    "1500 mm",
    "1.500",
    "150,5",
    "15,00",
    "1,,500",
    ",500",
    "1500,",
    ",",
    "99999999999999999999999",
  )
  expect reason_for(slab(), typed) == "The height has to be a whole number from 300 to 2,600 mm."
}

test "the height that's shown leaves a piece where it is, even one that's under 300 mm" {
  (top, typed): (Int, Text) = each((400, "400"), (1200, "1,200"), (1200, "1200"), (200, "200"))
  drawn = Design { outline: box(200, 0, 800, top) }
  expect apply(Sculpture(drawn), typed).design == drawn
}

test "a size that can't be built is refused with its own reason" {
  tern = Preset.tern.design()
  expect reason_for(tern, "2400")
    == "It can’t be 2,400 mm tall. It would be 3.2 m wide, and the plate is 3 m."
  expect reason_for(tern, "2251")
    == "It can’t be 2,251 mm tall. It would be 3.001 m wide, and the plate is 3 m."
  expect reason_for(tern, "800")
    == "It can’t be 800 mm tall. Two of its points would be under 40 mm apart."
  expect reason_for(Preset.seed.design(), "400")
    == "It can’t be 400 mm tall. A hole needs 20 mm of steel all round it."
  expect reason_for(Design { ..slab(), weights: [weight_at(0, 0, 20)] }, "1000")
    == "It can’t be 1,000 mm tall. A weight would be under 40 mm across."
  expect reason_for(Design { ..slab(), weights: [weight_at(0, 0, 400)] }, "2600")
    == "It can’t be 2,600 mm tall. A weight would be over 1,000 mm across."
}

// This is the tern with the ballast that's suggested for 15° right.
fn ballasted_tern() -> Design {
  tern = Preset.tern.design()
  Design { ..tern, weights: tern.weights + [weight_at(620, -121, 313), weight_at(1003, 511, 30)] }
}

test "a piece grows though its ballast is right against the wall" {
  moon = Design {
    ..Preset.moon.design(),
    weights: [weight_at(-735, -341, 219, :tungsten), weight_at(-888, 36, 102, :tungsten)],
  }

  (drawn, height) = each((ballasted_tern(), 2000), (moon, 1930))
  expect reason_for(drawn, "{height}") == none
  expect scaling.height_of(apply(Sculpture(drawn), "{height}").design) == height
}

test "but it still can't shrink" {
  expect reason_for(ballasted_tern(), "1500")
    == "It can’t be 1,500 mm tall. A weight needs 20 mm of steel all round it."
}
