import ./samples { box, corner, regular, slab, smooth, weight_at }

fn flaw_in(drawn: Design) -> Flaw? {
  _ = Sculpture(drawn) catch flaw { return flaw }
  none
}

fn with_weights(weights: List<Weight>) -> Design {
  Design { ..slab(), holes: [box(-300, 200, 300, 800)], weights }
}

test "a weight may come to 20 mm from an edge, a hole or another weight, and no closer" {
  expect flaw_in(with_weights([weight_at(380, -500, 100)])) is none
  expect flaw_in(with_weights([weight_at(381, -500, 100)])) == Flaw.weight_shows
  expect flaw_in(with_weights([weight_at(0, 80, 100)])) is none
  expect flaw_in(with_weights([weight_at(0, 81, 100)])) == Flaw.weight_shows
  expect flaw_in(with_weights([weight_at(0, 0, 100), weight_at(170, 0, 50)])) is none
  expect flaw_in(with_weights([weight_at(0, 0, 100), weight_at(169, 0, 50)])) == Flaw.weight_shows
}

test "a weight can't float in a hole or beside the piece" {
  expect flaw_in(with_weights([weight_at(0, 500, 50)])) == Flaw.weight_shows
  expect flaw_in(with_weights([weight_at(-900, 0, 50)])) == Flaw.weight_shows
}

test "a hole stays inside the outline and outside the other holes" {
  (large, small) = (box(-300, -300, 300, 300), box(-50, -50, 50, 50))
  expect flaw_in(Design { ..slab(), holes: [large, box(0, 400, 480, 600)] }) is none
  for other in [small, box(0, 400, 481, 600), box(700, 0, 900, 200), box(0, 0, 400, 400)] {
    expect flaw_in(Design { ..slab(), holes: [large, other] }) == Flaw.hole_breaks_out
    expect flaw_in(Design { ..slab(), holes: [other, large] }) == Flaw.hole_breaks_out
  }
}

test "an outline that couldn't be cut is refused" {
  expect flaw_in(Design { outline: [] }) == Flaw.too_few_knots
  expect flaw_in(Design { outline: box(0, 0, 39, 500) }) == Flaw.crowded_knots
  expect flaw_in(Design { outline: box(0, 0, 500, 1301) }) == Flaw.off_plate
  bow_tie = Design { outline: [corner(0, 0), corner(500, 600), corner(500, 0), corner(0, 400)] }
  expect flaw_in(bow_tie) == Flaw.tangled
}

test "a sliver is refused if its curve is a figure of eight, though its polygon isn't" {
  outline = [corner(199, 65), smooth(-176, -59), corner(-325, -107), corner(-242, -81)]
  expect plane.is_simple(curve.flattened(outline))
  expect flaw_in(Design { outline }) == Flaw.tangled
}

test "a hole's edge is held to the same rules as the outline" {
  faulty: List<(List<curve.Knot>, Flaw)> = [
    ([corner(0, 0), corner(300, 600), corner(300, 0), corner(0, 400)], Flaw.tangled),
    (box(0, 0, 39, 500), Flaw.crowded_knots),
    ([corner(0, 0), corner(100, 0)], Flaw.too_few_knots),
  ]

  for (hole, flaw) in faulty {
    expect flaw_in(Design { ..slab(), holes: [hole] }) == flaw
    expect flaw_in(Design { ..slab(), holes: [box(-300, -600, 0, -300), hole] }) == flaw
  }
}

test "a piece may have 32 points to a curve, 6 holes and 8 weights, and no more" {
  holes = List.filled_by(7, i => box(-400, 100 * i, -300, 100 * i + 50))
  weights = List.filled_by(9, i => weight_at(200, 100 * i, 30))
  full = Design { outline: regular(32, 1200), holes: holes[..6], weights: weights[..8] }
  expect flaw_in(full) is none
  expect flaw_in(Design { ..full, outline: regular(33, 1200) }) == Flaw.too_many_knots
  expect flaw_in(Design { ..full, holes }) == Flaw.too_many_holes
  expect flaw_in(Design { ..full, weights }) == Flaw.too_many_weights
}
