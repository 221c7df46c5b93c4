import ./samples { box, half_disc, slab, weight_at }

test "a slab has the textbook's mass and inertia, whichever way it's drawn" {
  for drawn in [slab(), Design { ..slab(), outline: slab().outline.reversed() }] {
    expect kilograms(drawn).is_near(1570.0, 0.000001)
    expect of_design(drawn).gyration_squared().is_near(5_000_000.0 / 12.0, 0.001)
  }
}

test "so has a half disc" {
  moments = of_design(half_disc())
  depth = 4000.0 / (3.0 * pi)
  expect moments.center().y.is_near(-depth, 0.01)
  expect moments.gyration_squared().is_near(500_000.0 - depth * depth, 2.0)
}

test "a hole pushes the center of mass away" {
  // 0.16 m² is taken from (200, 600), and 1.84 m² is left.
  center = of_design(Design { ..slab(), holes: [box(0, 400, 400, 800)] }).center()
  expect center.x.is_near(-17.391, 0.001) and center.y.is_near(-52.174, 0.001)
}

test "a weight adds only what it weighs beyond the steel that it replaces" {
  // The pocket holds 0.0113097 m³, which is 128.25 kg of lead in place of 88.78 kg of steel.
  weight = weight_at(0, -700, 200)
  drawn = Design { ..slab(), weights: [weight] }
  expect filling_kilograms(weight, 100).is_near(128.25, 0.01)
  expect kilograms(drawn).is_near(1609.47, 0.01)
  expect of_design(drawn).center().y.is_near(-700.0 * 39.47 / 1609.47, 0.01)
}

test "a hole and a weight each count in the inertia, by where they are and by their size" {
  // About the origin, the slab has 2 m² × 5/12 m², and the hole 0.16 m² × (0.4 + 0.16/6) m².
  holed = of_design(Design { ..slab(), holes: [box(0, 400, 400, 800)] })
  expect (holed.polar / 1e12).is_near(0.765067, 0.000001)

  // The weight counts as 0.050281 m² more steel, at (0.49 + 0.04/2) m².
  weighted = of_design(Design { ..slab(), weights: [weight_at(0, -700, 200)] })
  expect (weighted.polar / 1e12).is_near(0.858977, 0.000001)
}
