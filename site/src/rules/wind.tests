import ./design { Design }
import ./plain
import ./presets { Preset }
import ./samples { box, slab, weight_at }
import ./sculpture { Sculpture }
import ./siting { Site }
import ./sketches { sketch }

fn at_home(drawn: Design, site: Site) -> (Roll, Pose) {
  roll = rolling.roll(Sculpture(drawn), site: site)
  (roll, roll.home() else panic("it should rest"))
}

fn limit(drawn: Design, site: Site = Site {}) -> Int {
  (roll, home) = at_home(drawn, site)
  blows_over_at(roll, home)
}

test "the tern blows over sooner if it's thinner, or on a slope across" {
  tern = Preset.tern.design()
  expect limit(tern) == 38 and limit(Design { ..tern, thickness: 100 }) == 26
  expect limit(tern, site: Site { across: 20 }) == 30
}

test "a piece that falls by itself blows over at 0, and a steady one is followed past 60" {
  expect limit(Preset.boulder.design(), site: Site { across: 50 }) == 0

  // 61,607 N × 0.2 m is 0.75 × 90.6² × 2 m² × 1 m.
  expect limit(Design { ..slab(), thickness: 400 }) == 91
}

test "a hole takes away face, and a weight doesn't move the face's middle" {
  // The hole leaves 1.36 m² with its middle 764.7 mm up, which gives 25.9 m/s. The slab's is 22.7.
  expect limit(slab()) == 23 and limit(Design { ..slab(), holes: [box(-400, 100, 400, 900)] }) == 26

  // The weight adds 29% to the hold, which gives 25.7 m/s. At the center of mass, it would be 27.3.
  expect limit(Design { ..slab(), weights: [weight_at(0, -500, 400, :tungsten)] }) == 26
}

test "the face's middle is measured in the pose that's asked about" {
  // Lying down, it's 0.5 m from the ground, which gives 32.04 m/s.
  (roll, _) = at_home(slab(), Site { along: each(0, 50) })
  expect blows_over_at(roll, roll.poses[1]) == 33
}

test "in any pose on any site, the gust is a plain model's" (seed: u16, site: Site) {
  set_time_limit(120s)
  piece = sketch(seed)
  roll = rolling.roll(piece, site: site)
  for pose in roll.poses {
    (gust, felling) = (
      F64(blows_over_at(roll, pose)),
      plain.felling_gust(piece.design, plain.lean_of(pose.step), site),
    )

    // These are squares, since the root of a hold that's near 0 magnifies the model's error.
    expect gust * gust >= felling * felling * 0.999 - 1.0
    expect gust == 0.0 or (gust - 1.0) * (gust - 1.0) < felling * felling * 1.001 + 1.0
  }
}

test "the plate that's named is the thinnest in which the rebuilt piece stands" (
  seed: u16,
  site: Site,
) {
  set_time_limit(120s)
  drawn = sketch(seed).design
  roll = rolling.roll(Sculpture(drawn), site: site)
  home = roll.home() else return
  standing = [50, 75, 100, 150, 200, 300, 400].filter(
    thickness => limit(Design { ..drawn, thickness }, site: site) > site.gust
  )
  expect thinnest_to_stand(roll, home) == standing.min()
}
