import math { tau }

fn at(x: Coordinate, y: Coordinate) -> Point { Point { x, y } }

fn square(left: Coordinate, right: Coordinate) -> List<Edge> {
  polygon([at(left, left), at(right, left), at(right, right), at(left, right)])
}

test "clearance is exact beside an edge and beyond each of its ends" {
  edge = Edge { from: at(0, 0), to: at(100, 0) }
  for point in [at(50, 50), at(-30, 40), at(130, -40)] {
    expect edge.clears(point, 50)
    expect not edge.clears(point, 51)
  }
}

test "a notch is outside, even where the ray passes through a corner" {
  notched = polygon([at(0, 0), at(100, 0), at(100, 100), at(50, 50), at(0, 100)])
  expect encloses(notched, at(10, 50)) and encloses(notched, at(90, 80))
  expect not encloses(notched, at(50, 80))
  expect not encloses(notched, at(-10, 50)) and not encloses(notched, at(-10, 100))
}

// On so small a grid, rays often run through corners and along edges.
type Cell = Int where -3 <= it <= 3

// The number of times that a polygon goes round a place, by adding up the angle that each edge
// fills. It's none if the place is on an edge.
fn turns_round(corners: [Point], place: Point) -> Int? {
  var angle = 0.0
  for i, from in corners {
    to = corners[(i + 1) % corners.size]
    (ax, ay, bx, by) = (from.x - place.x, from.y - place.y, to.x - place.x, to.y - place.y)
    (cross, dot) = (ax * by - ay * bx, ax * bx + ay * by)
    if cross == 0 and dot <= 0 { return none }
    angle += F64(cross).atan2(F64(dot))
  }

  (angle / tau).round().to_int()
}

test "a place is inside if the polygon goes round it an odd number of times" (
  cells: [(Cell, Cell); 9],
) {
  for size in 3..=9 {
    corners = cells[..size].map(((x, y)) => at(2 * x, 2 * y))
    for x in -7..=7 {
      for y in -7..=7 {
        turns = turns_round(corners, at(x, y)) else continue
        expect encloses(polygon(corners), at(x, y)) == (turns % 2 != 0)
      }
    }
  }
}

// Solves for where two edges cross, or tries their ends if they're parallel.
fn share_a_place(a: Edge, b: Edge) -> Bool {
  (ax, ay, bx, by) = (a.to.x - a.from.x, a.to.y - a.from.y, b.to.x - b.from.x, b.to.y - b.from.y)
  (x, y, whole) = (b.from.x - a.from.x, b.from.y - a.from.y, ax * by - ay * bx)
  if whole != 0 {
    return [x * by - y * bx, x * ay - y * ax].all(share => 0.0 <= F64(share) / F64(whole) <= 1.0)
  }

  [(a, b.from), (a, b.to), (b, a.from), (b, a.to)].any(
    ((edge, end)) => turns_round([edge.from, edge.to], end) is none
  )
}

test "two edges meet just if they share a place, for every pair on a small grid" {
  points = List.filled_by(12, i => at(i % 4, i / 4))
  edges = points.flat_map(from => points.map(to => Edge { from, to }))
  for a in edges {
    for b in edges { expect a.meets(b) == share_a_place(a, b) }
  }
}

test "an edge that doubles back isn't simple, whichever corner comes first" {
  corners = [at(0, 0), at(100, 0), at(60, 0), at(0, 50)]
  first = each(0..4)
  expect not is_simple(polygon(corners[first..] + corners[..first]))
}

test "a bow tie and a flattened triangle aren't simple" {
  expect is_simple(square(0, 10))
  expect not is_simple(polygon([at(0, 0), at(20, 30), at(20, 0), at(0, 10)]))
  expect not is_simple(polygon([at(0, 0), at(5, 0), at(9, 0)]))
}

test "polygons are apart only if they neither cross nor come close" {
  expect are_apart(square(0, 100), square(20, 70), 20)
  expect not are_apart(square(0, 100), square(19, 70), 20)
  expect not are_apart(square(19, 70), square(0, 100), 20)
  expect not are_apart(square(0, 100), square(50, 150), 20)
}
