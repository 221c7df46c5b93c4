import ./curve
import ./design { Design }
import ./plain
import ./presets { Preset }
import ./samples {
  box, corner, half_disc, keel_block, mirrored, post, regular, slab, wedge, weight_at,
  weighted_disc,
}
import ./sculpture { Sculpture }
import ./siting { Site }
import ./sketches { sketch }

fn verdict_on(drawn: Design, site: Site = Site {}) -> Verdict {
  verdict(rolling.roll(Sculpture(drawn), site: site))
}

fn headline(drawn: Design, site: Site = Site {}) -> Text { verdict_on(drawn, site: site).headline }

test "each kind of shape gets its own verdict" {
  expect headline(half_disc()) == "It sways and comes back, upright."
  expect headline(Preset.seed.design()) == "It always comes back, upright."
  expect headline(slab()) == "It stands upright, but won’t sway."
  expect headline(Design { outline: box(-50, -1000, 50, 1000) }) == "One person could tip it over."
  on_its_point = Design { outline: [corner(0, 0), corner(500, 900), corner(-500, 900)] }
  expect headline(on_its_point) == "It won’t stand up."
}

test "a post is a danger until it takes more than one adult's 400 N" {
  // These weigh 7,639 N and 7,886 N, on levers of 62 mm and 64 mm against the hand's 1.2 m.
  expect verdict_on(Design { outline: box(-62, -1000, 62, 1000), thickness: 400 }).tone == :poor
  expect verdict_on(Design { outline: box(-64, -1000, 64, 1000), thickness: 400 }).tone == :fair
  expect verdict_on(half_disc()).tone == :good
}

test "so is a slab that's pushed on its face" {
  // These weigh 12,013 N and 12,321 N, on levers of 39 mm and 40 mm.
  expect verdict_on(Design { ..slab(), thickness: 78 }).tone == :poor
  expect verdict_on(Design { ..slab(), thickness: 80 }).tone == :fair
}

test "a wheel that one adult could roll right over is a danger, though it has just one pose" {
  // It weighs 36,450 N, and the weight puts its center 2.8 mm below its middle.
  rim = regular(12, 1000).map(knot => curve.Knot { at: knot.at })
  wheel = Design { outline: rim, weights: [weight_at(0, -800, 60, :tungsten)] }
  expect rolling.roll(Sculpture(wheel)).poses.size == 1
  expect headline(wheel) == "One person could tip it over."
}

test "a thin plate that one adult could push onto its face is a danger" {
  // At 50 mm the seed weighs 7,065 N, on a lever of 25 mm against the hand's 1.2 m.
  seed = Design { ..Preset.seed.design(), thickness: 50 }
  expect verdict_on(seed) == Verdict {
    tone: :poor,
    headline: "One person could push it onto its face.",
    detail: "A push of 147 N on its face would fell it. Choose a thicker plate.",
  }
}

test "if one adult could fell it both ways, the warning names the lighter push" {
  // The post weighs 2,310 N, on levers of 25 mm and 149 mm against the hand's 1.2 m.
  thin = rolling.roll(Sculpture(post(50)))
  expect tipping.easiest(thin, thin.poses[2]).newtons.is_near(287.0, 0.5)
  expect verdict(thin).headline == "One person could push it onto its face."
  expect verdict(thin).detail.starts_with("A push of 48 N on its face")

  // This one weighs 3,080 N, on levers of 100 mm and 49 mm.
  narrow = verdict_on(Design { outline: box(-50, -1000, 50, 1000), thickness: 200 })
  expect narrow.headline == "One person could tip it over."
  expect narrow.detail.contains("takes 126 N")
}

test "the warning names the face if the two pushes read the same, and not if the side reads less" {
  // The first post's side is lighter by 0.01 N, and the second's by 1.2 N.
  (tied, narrower) = (box(0, 0, 151, 1200), box(0, 0, 150, 1200))
  expect headline(Design { outline: tied }) == "One person could push it onto its face."
  expect headline(Design { outline: narrower }) == "One person could tip it over."
}

test "any standing piece gets a warning just if one adult could fell it, in any direction" {
  set_time_limit(120s)
  piece = sketch(each(0..40))
  roll = rolling.roll(piece)
  home = roll.home() else panic("a sketch rests")
  lean = plain.lean_of(home.step)
  if lean.abs() > 45.0 { return }
  is_risky = plain.can_adult_fell(piece.design, lean) else return
  expect (verdict(roll).tone == :poor) == is_risky
}

// Each number that a text gives in newtons, in order.
fn newtons_in(text: Str) -> List<F64> {
  words = text.replace(",", "").words().list()
  List
    .filled_by(words.size - 1, i => i)
    .filter(i => words[i + 1] is "N" | "N:")
    .map(i => words[i].to_float() else panic("{words[i]} isn't a number"))
}

test "any verdict that isn't a warning gives two pushes, and first the lightest that would fell it" {
  set_time_limit(120s)
  piece = sketch(each(0..40))
  roll = rolling.roll(piece)
  (said, home) = (verdict(roll), roll.home() else panic("a sketch rests"))
  if said.tone == :poor { return }
  pushes = newtons_in(said.detail)
  expect pushes.size == 2 and pushes[0] <= pushes[1]
  lightest = plain.lightest_push(piece.design, plain.lean_of(home.step))
  expect (pushes[0] / lightest).is_near(1.0, plain.push_error)
  expect said.detail.contains("steady pushes, and pushing in time with the sway takes less.")
}

test "the verdict and the warning name the side that's easier" {
  small = Design { outline: [corner(0, 0), corner(300, 0), corner(0, 200)], thickness: 250 }
  (side, drawn, light) =
    each(("left", wedge(200), small), ("right", mirrored(wedge(200)), mirrored(small)))
  expect verdict_on(drawn).detail
    == "It takes 693 N, about 2 adults, to push it onto its face,"
      + " and 2,078 N, about 6 adults, to tip it 56.3° to the {side}."
      + " These are steady pushes, and pushing in time with the sway takes less."
  expect verdict_on(light).detail
    == "It tips if it’s rolled 56.3° to the {side}, which takes 289 N: about 1 adult."
}

test "the face comes first if the two pushes read the same, and not if the side reads less" {
  // The first post's side is lighter by 0.2 N, and the second's by 3.6 N.
  (tied, narrower) = (box(0, 0, 301, 1200), box(0, 0, 300, 1200))
  expect verdict_on(Design { outline: tied, thickness: 300 }).detail
    .starts_with("It takes 1,043 N, about 3 adults, to push it onto its face, and 1,043 N,")
  expect verdict_on(Design { outline: narrower, thickness: 300 }).detail
    .starts_with("It takes 1,036 N, about 3 adults, to tip it")
}

test "a piece that leans by 40° either way is standing, and one that leans by 50° isn't" {
  leaning = Design { outline: [corner(0, 0), corner(766, 643), corner(-342, 940)] }
  fallen = Design { outline: [corner(0, 0), corner(643, 766), corner(-342, 940)] }
  expect headline(leaning) == "It stands leaning 40.0° right, but won’t sway."
  expect headline(mirrored(leaning)) == "It stands leaning 40.0° left, but won’t sway."
  expect [fallen, mirrored(fallen)].all(drawn => headline(drawn) == "It won’t stand up.")
}

test "the verdict is about the pose that's nearest to upright, on whichever side that is" {
  (drawn, lean, side) =
    each((keel_block(), "left", "right"), (mirrored(keel_block()), "right", "left"))
  expect headline(drawn) == "It stands leaning 5.0° {lean}, but won’t sway."
  expect verdict_on(drawn).detail.starts_with(
    "It takes 1,016 N, about 3 adults, to push it onto its face,"
      + " and 1,605 N, about 5 adults, to tip it 13.2° to the {side}."
  )
}

test "the shortest flat that can be drawn stops a rocker from swaying" {
  rim = half_disc().outline
  flatted = Design { outline: rim[..3] + [corner(-20, -1000), corner(20, -1000)] + rim[3..] }
  expect headline(flatted) == "It stands upright, but won’t sway."
}

test "on a slope along, the seed's one pose is judged like any other" {
  (along, side) = each((10, "right"), (-10, "left"))
  said = verdict_on(Preset.seed.design(), site: Site { along })
  expect said.tone == :good and said.headline == "It sways and comes back, leaning 21.4° {side}."
  expect said.detail.contains("5,349 N, about 14 adults, to tip it 158.6° to the {side}.")
  expect not said.detail.contains("one resting pose")

  steep = verdict_on(Preset.seed.design(), site: Site { along: 5 * along })
  expect steep.tone == :poor and steep.headline == "It won’t stand up."
  expect steep.detail.starts_with("Its nearest rest is 56.3° {side}.")
}

test "a post leans with the ground, and is lighter to tip downhill" {
  sloping = Site { along: 50 }
  expect headline(post(400), site: sloping) == "It stands leaning 5.0° right, but won’t sway."
  expect verdict_on(post(400), site: sloping).detail.starts_with(
    "It takes 946 N, about 3 adults, to tip it 3.5° to the right, and 3,080 N, about 8 adults,"
  )
  expect verdict_on(post(150), site: sloping) == Verdict {
    tone: :poor,
    headline: "One person could tip it over.",
    detail: "It tips if it’s rolled 3.5° to the right, which takes 355 N: about 1 adult.",
  }
}

test "a disc with too little weight for the slope rolls away" {
  site = Site { along: each(20, -20) }
  expect rolling.roll(Sculpture(weighted_disc()), site: site).poses.is_empty()
  said = verdict_on(weighted_disc(), site: site)
  expect said.tone == :poor and said.headline == "It rolls away downhill."
}

test "a slope across fells a piece once its center is past its edge, and a little less leaves it to a touch" {
  // The slab's center is over its edge at 2.86°.
  expect headline(slab(), site: Site { across: 28 }) == "One person could push it onto its face."
  expect headline(slab(), site: Site { across: 29 }) == "It falls on its face on this ground."
  said = verdict_on(Preset.boulder.design(), site: Site { across: 50 })
  expect said.tone == :poor and said.headline == "It falls on its face on this ground."
}

test "a slope across alone leaves the seed always coming back" {
  expect headline(Preset.seed.design(), site: Site { across: 10 })
    == "It always comes back, upright."
}

test "the wind's warning comes just when the site's gust reaches the one that blows it over" {
  tern = Preset.tern.design()
  expect verdict_on(tern, site: Site { across: 20, gust: 29 }).tone == :good
  expect verdict_on(tern, site: Site { across: 20, gust: 30 }) == Verdict {
    tone: :poor,
    headline: "The wind could blow it over.",
    detail: "It blows over at 30 m/s, and the site’s strongest gust is 30 m/s."
      + " The thinnest stock plate that would stand it is 200 mm.",
  }

  tall = Design { outline: box(-300, -1200, 300, 1200), thickness: 400 }
  expect verdict_on(tall, site: Site { across: 50, gust: 60 }).detail
    == "It blows over at 57 m/s, and the site’s strongest gust is 60 m/s. No stock plate would stand that gust."
}

test "the verdict gives the first warning that applies" {
  // Each of these would get every later warning that it could.
  thin_seed = Design { ..Preset.seed.design(), thickness: 50 }
  expect headline(weighted_disc(), site: Site { along: 20, across: 50, gust: 60 })
    == "It rolls away downhill."
  expect headline(thin_seed, site: Site { along: 50, across: 50, gust: 60 }) == "It won’t stand up."
  expect headline(thin_seed, site: Site { across: 50, gust: 60 })
    == "It falls on its face on this ground."
  expect headline(thin_seed, site: Site { gust: 60 }) == "One person could push it onto its face."
  expect headline(post(150), site: Site { along: 50, gust: 60 }) == "One person could tip it over."
  expect headline(Preset.boulder.design(), site: Site { across: 50, gust: each(0, 1, 60) })
    == "It falls on its face on this ground."
}

test "no piece goes without a warning if a plain model says that its site would fell it" (
  seed: u16,
  site: Site,
) {
  set_time_limit(120s)
  piece = sketch(seed)
  roll = rolling.roll(piece, site: site)
  if verdict(roll).tone == :poor { return }
  lean = plain.lean_of((roll.home() else panic("it stands")).step)
  expect plain.felling_gust(piece.design, lean, site) > F64(site.gust) * 0.999
}

test "a gust that a piece stands adds one sentence to its verdict, and none to a warning" (
  seed: u16,
  site: Site,
) {
  set_time_limit(120s)
  drawn = sketch(seed).design
  (windy, calm) = (verdict_on(drawn, site: site), verdict_on(drawn, site: Site { ..site, gust: 0 }))
  expect not calm.detail.contains("still air")
  if windy.tone == :poor or site.gust == 0 {
    expect not windy.detail.contains("still air")
    return
  }

  steady = "pushing in time with the sway takes less."
  still_air = "They are for still air, and in a gust it takes less to push it onto its face."
  expect windy == Verdict { ..calm, detail: calm.detail.replace(steady, "{steady} {still_air}") }
}

expect [100.0, 101.0, 400.0, 401.0].map(pushers) == ["a child", "1 adult", "1 adult", "2 adults"]
