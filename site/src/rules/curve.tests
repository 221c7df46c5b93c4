fn knot(x: plane.Coordinate, y: plane.Coordinate, is_corner: Bool = false) -> Knot {
  Knot { at: Point { x, y }, is_corner }
}

test "unevenly spaced knots on a circle give that circle, whichever way round they go" {
  knots = [knot(500, 0), knot(400, 300), knot(0, 500), knot(-500, 0), knot(0, -500)]
  for span in spans(knots) + spans(knots.reversed()) {
    for tenth in 0..10 {
      expect span.at(F64(tenth) / 10.0).length().is_near(500.0, 0.15)
    }
  }
}

test "two corners are joined by a line, and a corner and a smooth knot by an arc" {
  half_disc = spans([knot(-500, 0, is_corner: true), knot(0, -500), knot(500, 0, is_corner: true)])
  expect half_disc[0].at(0.5).length().is_near(500.0, 0.01)
  expect half_disc[2].at(0.25).rounded() == Point { x: 250, y: 0 }
  expect bounds(half_disc).size().rounded() == Point { x: 1000, y: 500 }
}

type Tenth = Int where -10 <= it <= 10

test "no place on a curve is beyond its farthest" (places: [(Tenth, Tenth, Bool); 5], turn: u8) {
  closed = spans(places.map(((x, y, is_corner)) => knot(x * 100, y * 100, is_corner: is_corner)))
  direction = Vector.unit(F64(turn))
  reach = farthest(closed, direction).dot(direction)
  for span in closed {
    for i in 0..50 {
      expect span.at(F64(i) / 50.0).dot(direction) <= reach + 0.000001
    }
  }
}

test "the polygon follows the curve" (places: [(Tenth, Tenth, Bool); 4]) {
  knots = places.map(((x, y, is_corner)) => knot(x * 70, y * 70, is_corner: is_corner))
  edges = flattened(knots)
  for span in spans(knots) {
    // Rounding the place that's tried adds up to 0.71 mm to the polygon's own 1.71.
    for i in 0..7 {
      expect edges.any(edge => not edge.clears(span.at(F64(i) / 7.0).rounded(), 3))
    }
  }
}
