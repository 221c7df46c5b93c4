// Turns the few points that a sculptor pulls into a fair, closed curve.
import json { Json }
import math { pi }
import ./plane { Edge, Point }
import ./vector { Vector }

// The polygon that stands in for a curve strays from it by at most this much, before rounding.
const flatness = 1.0

// A point that the curve passes through, either smoothly or with a sharp turn.
pub data Knot is Json { at: Point, is_corner: Bool = false }

pub fn circle(center: Point, radius: Int) -> List<Knot> {
  [(radius, 0), (0, radius), (-radius, 0), (0, -radius)].map(((x, y)) => Knot {
    at: Point { x: center.x + x, y: center.y + y },
  })
}

// The cubic Bézier curve from one knot to the next.
pub data Span { from: Vector, leave: Vector, arrive: Vector, to: Vector }

pub fn spans(knots: [Knot]) -> List<Span> { List.filled_by(knots.size, i => span_after(knots, i)) }

// At a smooth knot, the curve follows the circle through that knot and its two neighbors. So knots
// on a circle give very nearly that circle, which is what a rocker needs to roll evenly.
fn span_after(knots: [Knot], index: Int) -> Span {
  [before, from, to, after] = [-1, 0, 1, 2].map(
    offset => Vector.from(knots[(index + offset).floor_mod(knots.size)].at)
  ) else panic("there are four offsets")

  leaving = if knots[index].is_corner { none } else { some((from - before).angle_to(to - before)) }
  ends_sharply = knots[(index + 1) % knots.size].is_corner
  arriving = if ends_sharply { none } else { some((from - after).angle_to(to - after)) }

  // A corner mirrors the span's other end, which makes an arc, and two corners make a line.
  leave = from + handle(to - from, -(leaving else arriving else 0.0))
  arrive = to - handle(to - from, arriving else leaving else 0.0)
  Span { from, leave, arrive, to }
}

// The handle of an arc that meets its chord at this angle. It stops growing at a half circle.
fn handle(chord: Vector, angle: F64) -> Vector {
  half = min(angle.abs(), pi / 2.0) / 2.0
  chord.turned(angle) / (3.0 * half.cos() * half.cos())
}

pub fn Span.at(self, t: F64) -> Vector {
  s = 1.0 - t
  @from * (s * s * s) + @leave * (3.0 * s * s * t) + @arrive * (3.0 * s * t * t) + @to * (t * t * t)
}

pub fn Span.velocity(self, t: F64) -> Vector {
  s = 1.0 - t
  ((@leave - @from) * (s * s) + (@arrive - @leave) * (2.0 * s * t) + (@to - @arrive) * (t * t))
    * 3.0
}

// The place where the span stops advancing in a direction and turns back, if it has one.
fn Span.crest(self, direction: Vector) -> Vector? {
  // Its speed in that direction is in proportion to at² + 2bt + c.
  c = (@leave - @from).dot(direction)
  b = (@arrive - @leave).dot(direction) - c
  a = (@to - @arrive).dot(direction) - 2.0 * b - c
  discriminant = b * b - a * c
  if discriminant <= 0.0 { return none }

  // These are two spellings of one root. Each is used where it loses no digits.
  t = if b <= 0.0 { c / (discriminant.sqrt() - b) } else { -(b + discriminant.sqrt()) / a }
  if 0.0 < t < 1.0 { @at(t) } else { none }
}

// The place on a closed curve that lies farthest in a direction.
pub fn farthest(closed: [Span], direction: Vector) -> Vector {
  var best = closed[0].from
  for span in closed {
    if span.to.dot(direction) > best.dot(direction) { best = span.to }
    crest = span.crest(direction) else continue
    if crest.dot(direction) > best.dot(direction) { best = crest }
  }

  best
}

pub data Bounds { low: Vector, high: Vector }

pub fn Bounds.size(self) -> Vector { @high - @low }
pub fn Bounds.middle(self) -> Vector { (@low + @high) / 2.0 }

pub fn bounds(closed: [Span]) -> Bounds {
  (right, up) = (Vector { x: 1.0 }, Vector { y: 1.0 })
  Bounds {
    low: Vector { x: farthest(closed, -right).x, y: farthest(closed, -up).y },
    high: Vector { x: farthest(closed, right).x, y: farthest(closed, up).y },
  }
}

// A polygon within 2 mm of the curve, on which questions of inside and outside are exact.
pub fn flattened(knots: [Knot]) -> List<Edge> {
  claim plane.is_closed(result)

  var corners = List<Point>()
  for span in spans(knots) {
    pieces = span.pieces_needed()
    for piece in 0..pieces {
      corner = span.at(F64(piece) / F64(pieces)).rounded()
      if corners.last() != corner { corners.push(corner) }
    }
  }

  plane.polygon(corners)
}

// This is Wang's bound on how many equal pieces follow a cubic closely enough.
fn Span.pieces_needed(self) -> Int {
  bend = max((@from - @leave * 2.0 + @arrive).length(), (@leave - @arrive * 2.0 + @to).length())
  (0.75 * bend / flatness).sqrt().ceil().to_int_clamped(1, 200)
}
