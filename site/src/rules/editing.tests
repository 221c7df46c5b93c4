import ./samples { box, corner, pierced_once, pierced_twice, slab, smooth, weight_at }

test "a move shifts just the part that's held" {
  shift = Vector { x: 10.0, y: -20.0 }
  expect moved(pierced_once(), :hole(0), shift)
    == Design { ..pierced_once(), holes: [box(10, 380, 210, 580)] }
  expect moved(pierced_once(), :weight(0), shift).weights == [weight_at(10, -520, 100)]
  expect moved(pierced_once(), :knot(:hole(0), 1), shift).holes[0][..2]
    == [corner(0, 400), corner(210, 380)]
}

test "an edit to the second hole or weight leaves the first alone" {
  (hole, weight) = (pierced_once().holes[0], pierced_once().weights[0])
  (twice, shift) = (pierced_twice(), Vector { x: 10.0 })
  expect moved(twice, :hole(1), shift).holes == [hole, box(-290, 0, -90, 200)]
  expect moved(twice, :weight(1), shift).weights == [weight, weight_at(210, 0, 50)]
  expect moved(twice, :knot(:hole(1), 1), shift).holes.map(knots => knots[1])
    == [hole[1], corner(-90, 0)]
  expect with_part_scaled(twice, :hole(1), 0.5).holes == [hole, box(-250, 50, -150, 150)]
  expect with_part_scaled(twice, :weight(1), 2.0).weights == [weight, weight_at(200, 0, 100)]
  expect with_metal(twice, 1, :tungsten).weights == [weight, weight_at(200, 0, 50, :tungsten)]
  expect without(without(twice, :hole(1)), :weight(1)) == pierced_once()
}

test "a hole grows about its middle, and a weight stops at its limits" {
  expect with_part_scaled(pierced_once(), :hole(0), 1.5).holes == [box(-50, 350, 250, 650)]
  expect with_part_scaled(pierced_once(), :weight(0), 0.1).weights[0].radius == 20
}

test "a new knot goes in the middle of its span, and can be taken out again" {
  budded = with_knot_after(slab(), :outline, 3)
  expect budded.outline[4] == smooth(-500, 0)
  expect without(budded, :knot(:outline, 4)) == slab()
}

test "new holes and weights fit, or aren't offered" {
  var piece = Sculpture(pierced_once())
  for _ in 0..5 {
    piece = Sculpture(with_new_hole(piece) else panic("there's room for a hole"))
    piece = Sculpture(with_new_weight(piece) else panic("there's room for a weight"))
  }

  rod = Sculpture(Design { outline: box(0, 0, 70, 1000) })
  expect with_new_hole(rod) is none and with_new_weight(rod) is none
}
