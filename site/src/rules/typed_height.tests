import ./design { Design }
import ./presets { Preset }
import ./samples { box, slab, weight_at }
import ./sketches { tight_sketch }

fn reason_for(drawn: Design, typed: Str) -> Text? {
  _ = apply(Sculpture(drawn), typed) catch Untaken(refused) { return refused.reason() }
  none
}

test "a height is read with or without its comma, up to each limit" {
  (typed, height): (Text, Int) =
    each(("1200", 1200), ("1,200", 1200), (" 1,200 ", 1200), ("300", 300), ("2,600", 2600))
  expect scaling.drawn_height(apply(Sculpture(slab()), typed).design) == height
}

test "anything else is refused" {
  typed: Text = each(
    "299",
    "2601",
    "1500.5",
    "tall",
    "",
    " ",
    "-1500",
    "1e3",
    "1500 mm",
    "1.500",
    "150,5",
    "15,00",
    "1,,500",
    ",500",
    "1500,",
    ",",
    "99999999999999999999999",
  )
  expect reason_for(slab(), typed) == "The height has to be a whole number from 300 to 2,600 mm."
}

test "the height that's shown leaves a piece where it is, even one that's under 300 mm" {
  (top, typed): (Int, Text) = each((400, "400"), (1200, "1,200"), (1200, "1200"), (200, "200"))
  drawn = Design { outline: box(200, 0, 800, top) }
  expect apply(Sculpture(drawn), typed).design == drawn
}

test "a size that can't be built is refused with its own reason" {
  tern = Preset.tern.design()
  expect reason_for(tern, "2400")
    == "It can’t be 2,400 mm tall. It would be 3.2 m wide, and the plate is 3 m."
  expect reason_for(tern, "2251")
    == "It can’t be 2,251 mm tall. It would be 3.001 m wide, and the plate is 3 m."
  expect reason_for(tern, "800")
    == "It can’t be 800 mm tall. Two of its points would be under 40 mm apart."
  expect reason_for(Preset.seed.design(), "400")
    == "It can’t be 400 mm tall. A hole needs 20 mm of steel all round it."
  expect reason_for(Design { ..slab(), weights: [weight_at(0, 0, 20)] }, "1000")
    == "It can’t be 1,000 mm tall. A weight would be under 40 mm across."
  expect reason_for(Design { ..slab(), weights: [weight_at(0, 0, 400)] }, "2600")
    == "It can’t be 2,600 mm tall. A weight would be over 1,000 mm across."
}

// This is the tern with the ballast that's suggested for 15° right.
fn ballasted_tern() -> Design {
  tern = Preset.tern.design()
  Design { ..tern, weights: tern.weights + [weight_at(620, -121, 313), weight_at(1003, 511, 30)] }
}

test "a piece grows though its ballast is right against the wall" {
  moon = Design {
    ..Preset.moon.design(),
    weights: [weight_at(-735, -341, 219, :tungsten), weight_at(-888, 36, 102, :tungsten)],
  }

  (drawn, height) = each((ballasted_tern(), 2000), (moon, 1930))
  expect reason_for(drawn, "{height}") == none
  expect scaling.drawn_height(apply(Sculpture(drawn), "{height}").design) == height
}

test "but it still can't shrink" {
  expect reason_for(ballasted_tern(), "1500")
    == "It can’t be 1,500 mm tall. A weight needs 20 mm of steel all round it."
}

// Tries each height up to `tallest`. One that's refused for a wall has to blame rounding, and name
// the nearest that's taken. Returns how many those were.
fn check_growth(drawn: Design, tallest: Int) -> Int {
  var count = 0
  for height in scaling.drawn_height(drawn) + 1..=tallest {
    reason = reason_for(drawn, "{height}") else continue
    if ["plate", "300 to 2,600", "over 1,000 mm"].any(limit => reason.contains(limit)) { continue }
    var nearest = height + 1
    while reason_for(drawn, "{nearest}") is not none {
      // This goes 1 up, 1 down, 2 up, 2 down and so on.
      nearest = if nearest > height { 2 * height - nearest } else { 2 * height - nearest + 1 }
    }

    expect reason
      == "It can’t be {height.with_commas()} mm tall. A wall would be under 20 mm, only because of"
        + " rounding. The nearest height that works is {nearest.with_commas()} mm."
    count += 1
  }

  count
}

test "each greater height of the ballasted tern is taken, or else the nearest that would be is named" {
  set_time_limit(120s)
  heights = List.filled_by(300, i => 1951 + i)
  refused = heights.count(height => reason_for(ballasted_tern(), "{height}") is not none)
  expect check_growth(ballasted_tern(), 2250) == refused

  // Plain rounding would refuse 22 of them.
  expect refused == 8
}

test "so it is with any piece whose holes and weights are right against their walls" {
  set_time_limit(120s)
  drawn = tight_sketch(each(0..30)).design
  _ = check_growth(drawn, scaling.drawn_height(drawn) + 25)
}
