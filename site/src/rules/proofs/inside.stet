// Why `encloses` can be trusted.
part of plane

// No place beyond a polygon's corners, on any of its four sides, is taken to be inside it.
pub proof fn open_air_is_outside(edges: [Edge], point: Point) {
  require is_closed(edges) and encloses(edges, point)
  claim not (every edge in edges { edge.from.x > point.x })
  claim not (every edge in edges { edge.from.x < point.x })
  claim not (every edge in edges { edge.from.y > point.y })
  claim not (every edge in edges { edge.from.y < point.y })

  ends_are_corners(edges)
  if every edge in edges { edge.from.x > point.x } {
    prove every edge in edges {
      edge.passes_right_of(point) == ((edge.from.y > point.y) != (edge.to.y > point.y))
    } by {
      wholly_to_one_side(edge, point)
    }

    changes_cancel(
      edges,
      edge => edge.passes_right_of(point),
      _ => false,
      corner => corner.y > point.y,
    )
  }

  if every edge in edges { edge.from.x < point.x } {
    prove every edge in edges { not edge.passes_right_of(point) } by {
      wholly_to_one_side(edge, point)
    }
  }
}

proof fn ends_are_corners(edges: [Edge]) {
  require is_closed(edges)
  claim every i in 0..edges.size {
    edges[i].to == edges[if i + 1 == edges.size { 0 } else { i + 1 }].from
  }
}

proof fn wholly_to_one_side(edge: Edge, point: Point) {
  claim if edge.from.x > point.x and edge.to.x > point.x {
    edge.passes_right_of(point) == ((edge.from.y > point.y) != (edge.to.y > point.y))
  }

  claim if edge.from.x <= point.x and edge.to.x <= point.x { not edge.passes_right_of(point) }
}

// A closed path leaves a region as often as it comes in. So if two tests of an edge differ just
// where it goes in or out, their counts are both odd or both even.
proof fn changes_cancel(
  edges: [Edge],
  first: fn(Edge) -> Bool,
  second: fn(Edge) -> Bool,
  is_in: fn(Point) -> Bool,
) {
  require is_closed(edges)
  require every edge in edges {
    (first(edge) != second(edge)) == (is_in(edge.from) != is_in(edge.to))
  }

  claim edges.count(first) % 2 == edges.count(second) % 2

  if edges.size > 0 { changes_so_far(edges, edges.size, first, second, is_in) }
}

proof fn changes_so_far(
  edges: [Edge],
  done: Int,
  first: fn(Edge) -> Bool,
  second: fn(Edge) -> Bool,
  is_in: fn(Point) -> Bool,
) {
  require is_closed(edges) and 1 <= done <= edges.size
  require every edge in edges {
    (first(edge) != second(edge)) == (is_in(edge.from) != is_in(edge.to))
  }

  claim (edges[..done].count(first) % 2 != edges[..done].count(second) % 2)
    == (is_in(edges[0].from) != is_in(edges[done - 1].to))

  if done > 1 { changes_so_far(edges, done - 1, first, second, is_in) }
}

// If no edge comes into a disc, `encloses` says the same of every place in it.
pub proof fn disc_is_on_one_side(edges: [Edge], center: Point, gap: Distance, place: Point) {
  require is_closed(edges) and every edge in edges { edge.clears(center, gap) }
  require distance_squared(center, place) < gap * gap
  claim encloses(edges, place) == encloses(edges, center)

  // Walk straight up or down from the center, and then sideways.
  spec turn = Point { x: center.x, y: place.y }
  prove every edge in edges { edge.passes_right_of(place) == edge.passes_right_of(turn) } by {
    walk_sideways(edge, center, gap, place, turn)
  }

  count_same(edges, edge => edge.passes_right_of(place), edge => edge.passes_right_of(turn))

  prove every edge in edges {
    (edge.passes_right_of(center) != edge.passes_right_of(turn))
      == (is_swept(edge.from, center, turn) != is_swept(edge.to, center, turn))
  } by {
    walk_upright(edge, center, gap, turn)
  }

  changes_cancel(
    edges,
    edge => edge.passes_right_of(center),
    edge => edge.passes_right_of(turn),
    corner => is_swept(corner, center, turn),
  )
}

// Whether the ray passes over this corner as its start moves straight up or down.
spec fn is_swept(corner: Point, start: Point, end: Point) -> Bool {
  corner.x > start.x and (corner.y > start.y) != (corner.y > end.y)
}

// An edge comes level with the walk only outside the disc, so it's on the same side of both ends.
proof fn walk_sideways(edge: Edge, center: Point, gap: Distance, place: Point, turn: Point) {
  require edge.clears(center, gap) and distance_squared(center, place) < gap * gap
  require turn.x == center.x and turn.y == place.y
  claim edge.passes_right_of(place) == edge.passes_right_of(turn)

  if edge.from.y <= place.y < edge.to.y or edge.to.y <= place.y < edge.from.y {
    spec (share, whole) = ((place.y - edge.from.y).abs(), (edge.to.y - edge.from.y).abs())
    clears_all_along(edge, center, gap, share, whole)
    spec x = whole * (edge.from.x - center.x) + share * (edge.to.x - edge.from.x)
    spec (run, rise) = (place.x - center.x, place.y - center.y)
    prove whole * (edge.from.y - center.y) + share * (edge.to.y - edge.from.y) == whole * rise
    farther_out(x, run, rise, whole, gap)
  }
}

// Of two places on one level, the one outside a circle is farther from its middle. `x` is scaled by
// `whole`.
proof fn farther_out(x: Int, run: Int, rise: Int, whole: Int, gap: Int) {
  require whole > 0 and run * run + rise * rise < gap * gap
  require x * x + (whole * rise) * (whole * rise) >= whole * whole * gap * gap
  claim x.abs() > (whole * run).abs()

  prove whole * whole * (gap * gap - run * run - rise * rise) > 0
  prove x * x > (whole * run) * (whole * run)
}

// An edge passes over or under the whole walk, so the ray gains or loses it only at one of its
// ends.
proof fn walk_upright(edge: Edge, center: Point, gap: Distance, turn: Point) {
  require edge.clears(center, gap)
    and distance_squared(center, turn) < gap * gap
    and turn.x == center.x
  claim (edge.passes_right_of(center) != edge.passes_right_of(turn))
    == (is_swept(edge.from, center, turn) != is_swept(edge.to, center, turn))

  wholly_to_one_side(edge, center)
  if (edge.from.x > center.x) != (edge.to.x > center.x) {
    spec (share, whole) = ((center.x - edge.from.x).abs(), (edge.to.x - edge.from.x).abs())
    clears_all_along(edge, center, gap, share, whole)
    spec y = whole * (edge.from.y - center.y) + share * (edge.to.y - edge.from.y)
    spec rise = turn.y - center.y
    farther_out(y, rise, 0, whole, gap)
    spec way = if edge.to.x > edge.from.x { -1 } else { 1 }
    prove edge.across(turn) == way * (y - whole * rise)
    crosses_upright(edge, center)
    crosses_upright(edge, turn)
  }
}

// An edge with one end on each side of a point passes over it or under it.
proof fn crosses_upright(edge: Edge, point: Point) {
  require (edge.from.x > point.x) != (edge.to.x > point.x) and edge.across(point) != 0

  spec right_end = if edge.to.x > point.x { edge.to } else { edge.from }
  spec is_over = (edge.across(point) < 0) == (edge.to.x > point.x)
  claim edge.passes_right_of(point) == (is_over != (right_end.y > point.y))
}
