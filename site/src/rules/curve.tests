import random
import ./plain
import ./sketches { sketch }

fn knot(x: plane.Coordinate, y: plane.Coordinate, is_corner: Bool = false) -> Knot {
  Knot { at: Point { x, y }, is_corner }
}

test "unevenly spaced knots on a circle give that circle, whichever way round they go" {
  knots = [knot(500, 0), knot(400, 300), knot(0, 500), knot(-500, 0), knot(0, -500)]
  for span in spans(knots) + spans(knots.reversed()) {
    for tenth in 0..10 {
      expect span.at(F64(tenth) / 10.0).length().is_near(500.0, 0.15)
    }
  }
}

test "two corners are joined by a line, and a corner and a smooth knot by an arc" {
  half_disc = spans([knot(-500, 0, is_corner: true), knot(0, -500), knot(500, 0, is_corner: true)])
  expect half_disc[0].at(0.5).length().is_near(500.0, 0.01)
  expect half_disc[2].at(0.25).rounded() == Point { x: 250, y: 0 }
  expect bounds(half_disc).size().rounded() == Point { x: 1000, y: 500 }
}

type Tenth = Int where -10 <= it <= 10

// The center of the circle through three places.
fn circumcenter(a: Vector, b: Vector, c: Vector) -> Vector {
  (u, v) = (b - a, c - a)
  offset = Vector { x: v.y * u.dot(u) - u.y * v.dot(v), y: u.x * v.dot(v) - v.x * u.dot(u) }
  a + offset / (2.0 * u.cross(v))
}

test "any curve passes through its knots, and along the circle of each smooth one and its neighbors" (
  seed: u16,
) {
  knots = sketch(seed).design.outline
  closed = spans(knots)
  for i, span in closed {
    previous = closed[(i + knots.size - 1) % knots.size]
    at = Vector.from(knots[i].at)
    expect span.from == at and previous.to == at
    if knots[i].is_corner { continue }

    // It goes straight on through the knot, at a right angle to the circle's radius.
    (arriving, leaving) = (at - previous.arrive, span.leave - at)
    expect arriving.angle_to(leaving).is_near(0.0, 0.000001)
    if (at - previous.from).cross(span.to - at) == 0.0 { continue }
    radius = at - circumcenter(previous.from, at, span.to)
    expect (radius.dot(leaving) / radius.length() / leaving.length()).is_near(0.0, 0.000001)
  }
}

test "any curve is the same whichever way round its knots go" (seed: u16) {
  knots = sketch(seed).design.outline
  backward = spans(knots.reversed())
  for i, span in spans(knots) {
    twin = backward[(2 * knots.size - 2 - i) % knots.size]
    expect (span.leave - twin.arrive).length() + (span.arrive - twin.leave).length() < 0.000001
  }
}

test "no place on a curve is beyond its farthest" (places: [(Tenth, Tenth, Bool); 5], turn: u8) {
  closed = spans(places.map(((x, y, is_corner)) => knot(x * 100, y * 100, is_corner: is_corner)))
  direction = Vector.unit(F64(turn))
  reach = farthest(closed, direction).dot(direction)
  for span in closed {
    for i in 0..50 {
      expect span.at(F64(i) / 50.0).dot(direction) <= reach + 0.000001
    }
  }
}

// The farthest that the curve gets from its polygon, or the polygon from the curve.
fn straying(knots: [Knot]) -> F64 {
  edges = flattened(knots)
  (corners, traced) = (edges.map(edge => Vector.from(edge.from)), plain.traced(knots))
  on_edges = edges.flat_map(edge => plain.along([Vector.from(edge.from), Vector.from(edge.to)], 2))
  gaps = traced.map(place => plain.distance_to(corners, place))
    + on_edges.map(place => plain.distance_to(traced, place))
  gaps.max() else panic("a curve has places")
}

test "the polygon is within 2 mm of the curve" (places: [(Tenth, Tenth, Bool); 4]) {
  knots = places.map(((x, y, is_corner)) => knot(x * 70, y * 70, is_corner: is_corner))
  expect straying(knots) <= 2.0
}

test "so it is for curves of every size, up to the whole plate" {
  set_time_limit(120s)
  var rng = random.new(1)
  for size in 1..=100 {
    var knots = List<Knot>()
    for _ in 0..3 + size % 3 {
      (x, y) = (rng.between(-15 * size, 15 * size), rng.between(-13 * size, 13 * size))
      knots.push(knot(x, y, is_corner: rng.chance(0.3)))
    }

    expect straying(knots) <= 2.0
  }
}

test "an edge sags little enough to leave room for the worst rounding" (
  places: [(Tenth, Tenth, Bool); 4],
) {
  knots = places.map(((x, y, is_corner)) => knot(x * 150, y * 130, is_corner: is_corner))
  for span in spans(knots) {
    pieces = span.pieces_needed()
    traced = plain.along([span.from, span.leave, span.arrive, span.to], 4 * pieces) + [span.to]
    for i in 0..4 * pieces {
      chord = [traced[i / 4 * 4], traced[i / 4 * 4 + 4]]
      expect plain.distance_to(chord, traced[i]) + 0.5.sqrt() <= 2.0
    }
  }
}
