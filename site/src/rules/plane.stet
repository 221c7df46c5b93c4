// Exact geometry in whole millimeters, with y pointing up. Nothing here is rounded, so it can
// decide what is solid steel and what isn't.
import json { Json }

part proofs/crossing
part proofs/inside

pub type Coordinate = Int where -3000 <= it <= 3000
pub type Distance = Int where 0 <= it <= 1000

pub data Point is Json { x: Coordinate, y: Coordinate }
pub data Edge { from: Point, to: Point }

pub fn distance_squared(a: Point, b: Point) -> Int {
  (a.x - b.x) * (a.x - b.x) + (a.y - b.y) * (a.y - b.y)
}

// Each edge ends where the next begins, and the last where the first does.
pub spec fn is_closed(edges: [Edge]) -> Bool {
  (every i in 1..edges.size { edges[i - 1].to == edges[i].from })
    and (edges.is_empty() or edges[edges.size - 1].to == edges[0].from)
}

// The edges of the closed polygon that has these corners.
pub fn polygon(corners: [Point]) -> List<Edge> {
  claim is_closed(result) and result.size == corners.size
  claim every i, edge in result { edge.from == corners[i] }

  List.filled_by(corners.size, i => Edge { from: corners[i], to: corners[(i + 1) % corners.size] })
}

// How far a point is to the left of the edge's line, times the edge's length.
fn Edge.across(self, point: Point) -> Int {
  (@to.x - @from.x) * (point.y - @from.y) - (@to.y - @from.y) * (point.x - @from.x)
}

// How far a point is along the edge's line, times the edge's length.
fn Edge.along(self, point: Point) -> Int {
  (@to.x - @from.x) * (point.x - @from.x) + (@to.y - @from.y) * (point.y - @from.y)
}

// Whether the whole edge is at least `gap` away from the point.
pub fn Edge.clears(self, point: Point, gap: Distance) -> Bool {
  length_squared = distance_squared(@from, @to)
  along = @along(point)
  if along <= 0 { return distance_squared(@from, point) >= gap * gap }
  if along >= length_squared { return distance_squared(@to, point) >= gap * gap }
  across = @across(point)
  across * across >= gap * gap * length_squared
}

// `clears` means what it says: the place that is any fraction `share / whole` of the way along the
// edge is at least `gap` from the point. Both sides are scaled by `whole` to keep them exact.
pub proof fn clears_all_along(edge: Edge, point: Point, gap: Distance, share: Int, whole: Int) {
  require 0 <= share <= whole and edge.clears(point, gap)

  spec x = whole * (edge.from.x - point.x) + share * (edge.to.x - edge.from.x)
  spec y = whole * (edge.from.y - point.y) + share * (edge.to.y - edge.from.y)
  claim x * x + y * y >= whole * whole * gap * gap

  spec start = distance_squared(edge.from, point)
  spec length = distance_squared(edge.from, edge.to)
  spec along = edge.along(point)

  // The squared distance is a parabola in the fraction.
  prove x * x + y * y == whole * whole * start - 2 * whole * share * along + share * share * length
  parabola_stays_up(start - gap * gap, along, length, share, whole)
}

// Between 0 and 1, the parabola c - 2bt + at² is lowest at its vertex or else at one of those ends.
proof fn parabola_stays_up(c: Int, b: Int, a: Int, share: Int, whole: Int) {
  require 0 <= share <= whole and a >= 0
  require if b <= 0 { c >= 0 } else if b >= a { c - 2 * b + a >= 0 } else { c * a >= b * b }

  spec height = whole * whole * c - 2 * whole * share * b + share * share * a
  claim height >= 0

  spec rest = whole - share
  if b <= 0 {
    prove whole * whole * c >= 0 and whole * share * b <= 0 and share * share * a >= 0
  } else if b >= a {
    prove height == whole * whole * (c - 2 * b + a) + 2 * whole * rest * (b - a) + rest * rest * a
    prove whole * whole * (c - 2 * b + a) >= 0 and whole * rest * (b - a) >= 0
  } else {
    spec offset = share * a - whole * b
    prove height * a == whole * whole * (c * a - b * b) + offset * offset
    prove height * a >= 0
  }
}

fn Edge.straddles(self, line: Edge) -> Bool {
  line.across(@from).sign() * line.across(@to).sign() <= 0
}

// Whether two edges cross or touch. proofs/crossing.stet shows that it misses none that do.
pub fn Edge.meets(self, other: Edge) -> Bool {
  max(@from.x, @to.x) >= min(other.from.x, other.to.x)
    and min(@from.x, @to.x) <= max(other.from.x, other.to.x)
    and max(@from.y, @to.y) >= min(other.from.y, other.to.y)
    and min(@from.y, @to.y) <= max(other.from.y, other.to.y)
    and @straddles(other)
    and other.straddles(self)
}

// A point is inside a polygon if a ray from it to the right crosses an odd number of edges.
// proofs/inside.stet shows that this leaves out the open air, and can change only at an edge.
pub fn encloses(edges: [Edge], point: Point) -> Bool {
  claim result == (edges.count(edge => crosses_ray(edge, point)) % 2 == 1)

  proof count_same(edges, edge => edge.passes_right_of(point), edge => crosses_ray(edge, point))
  edges.count(edge => edge.passes_right_of(point)) % 2 == 1
}

// Just one end is above the point, and the edge comes level with the point to the right of it. That
// place is a mean of the two ends, in which each is weighted by the other's distance from the ray.
spec fn crosses_ray(edge: Edge, point: Point) -> Bool {
  (from, to) = (edge.from, edge.to)
  (from.y > point.y) != (to.y > point.y)
    and (from.x - point.x) * (to.y - point.y).abs() + (to.x - point.x) * (from.y - point.y).abs()
      > 0
}

fn Edge.passes_right_of(self, point: Point) -> Bool {
  if @from.y <= point.y < @to.y { return @across(point) > 0 }
  @to.y <= point.y < @from.y and @across(point) < 0
}

// Whether a polygon goes once round some area without running into itself.
pub fn is_simple(edges: [Edge]) -> Bool {
  claim result
    == (edges.sum(edge => edge.from.x * edge.to.y - edge.from.y * edge.to.x) != 0
      and every later in 0..edges.size {
        every earlier in 0..later {
          if 2 <= later - earlier <= edges.size - 2 { not edges[earlier].meets(edges[later]) }
        }
      })

  for later in 2..edges.size {
    invariant every done in 0..later {
      every earlier in 0..done {
        if 2 <= done - earlier <= edges.size - 2 { not edges[earlier].meets(edges[done]) }
      }
    }

    // Neighbors share a corner, and the last edge is a neighbor of the first.
    first = if later == edges.size - 1 { 1 } else { 0 }
    for earlier in first..later - 1 {
      invariant every done in first..earlier { not edges[done].meets(edges[later]) }

      if edges[earlier].meets(edges[later]) { return false }
    }
  }

  edges.sum(edge => edge.across(Point { x: 0, y: 0 })) != 0
}

// Whether two polygons' edges stay at least `gap` from each other.
pub fn are_apart(these: [Edge], those: [Edge], gap: Distance) -> Bool {
  claim result == every a in these {
    every b in those {
      not a.meets(b) and a.clears(b.from, gap) and b.clears(a.from, gap)
    }
  }

  these.all(a => those.all(b => not a.meets(b) and a.clears(b.from, gap) and b.clears(a.from, gap)))
}
