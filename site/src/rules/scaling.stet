// Makes a scale copy of a piece at another height.
import ./curve { Knot }
import ./design { Design, Weight }
import ./plane { Edge, Point }
import ./room
import ./sculpture { Flaw, Sculpture }
import ./steel { Steel }
import ./vector { Vector }

pub const least_height = 300
pub const most_height = 2600

pub type WantedHeight = Int where least_height <= it <= most_height

// `rounding` is a wall that's too thin in a growing piece, which an exact copy wouldn't have.
pub type Misfit =
  | too_wide(millimeters: Int)
  | weight_too_small
  | weight_too_large
  | unsound(Flaw)
  | rounding

// The outline is measured in whole nanometers, so that all the scaling after that is exact.
const nanometers = 1_000_000

// The middle and the size of the box round an outline.
data Frame { x: Int, y: Int, width: Int, height: Int }

fn Frame.new(outline: [Knot]) -> Frame {
  box = curve.bounds(curve.spans(outline))
  Frame {
    x: in_nanometers(box.middle().x),
    y: in_nanometers(box.middle().y),
    width: in_nanometers(box.size().x),
    height: in_nanometers(box.size().y),
  }
}

fn in_nanometers(millimeters: F64) -> Int {
  (millimeters * F64(nanometers)).round().to_int_clamped()
}

// How tall the outline is as drawn, to the nearest millimeter.
pub fn drawn_height(drawn: Design) -> Int { nearest(Frame(drawn.outline).height, nanometers) }

// A half goes away from 0, so that a piece that's the same on both sides stays so.
fn nearest(amount: Int, divisor: Int) -> Int {
  require divisor > 0
  claim 2 * (result * divisor - amount).abs() <= divisor

  size = (2 * amount.abs() + divisor) / (2 * divisor)
  if amount < 0 { -size } else { size }
}

// Rounding its points can leave a curve too tall or too short. So the points above the middle, and
// those below it, may be pushed up or down by a few sixths of a millimeter before they're rounded.
type Sixths = Int where -2 <= it <= 2
data Bias { above: Sixths = 0, below: Sixths = 0 }

const sixths: List<Sixths> = [0, -1, 1, -2, 2]

const biases = sixths
  .flat_map(above => sixths.map(below => Bias { above, below }))
  .sorted_by(bias => bias.above.abs() + bias.below.abs())

// Each point and weight is within a millimeter of where it is in a true copy that's `height` tall
// and centered on the plate. Nothing else differs.
pub spec fn is_resized(made: Design, drawn: Design, height: Int) -> Bool {
  is_copy(made, drawn, Frame(drawn.outline), height)
}

spec fn is_copy(made: Design, drawn: Design, frame: Frame, height: Int) -> Bool {
  made.thickness == drawn.thickness
    and is_ring_copy(made.outline, drawn.outline, frame, height)
    and made.holes.size == drawn.holes.size
    and (every i, hole in drawn.holes { is_ring_copy(made.holes[i], hole, frame, height) })
    and made.weights.size == drawn.weights.size
    and every i, weight in drawn.weights { is_weight_copy(made.weights[i], weight, frame, height) }
}

spec fn is_ring_copy(made: [Knot], knots: [Knot], frame: Frame, height: Int) -> Bool {
  made.size == knots.size and every i, knot in knots {
    made[i].is_corner == knot.is_corner and is_point_copy(made[i].at, knot.at, frame, height)
  }
}

// In these two, each error is multiplied by the old height, to keep it whole.
spec fn is_weight_copy(made: Weight, weight: Weight, frame: Frame, height: Int) -> Bool {
  made.metal == weight.metal
    and is_point_copy(made.at, weight.at, frame, height)
    and 2 * (made.radius * frame.height - weight.radius * 1_000_000 * height).abs() <= frame.height
}

spec fn is_point_copy(made: Point, point: Point, frame: Frame, height: Int) -> Bool {
  x = made.x * frame.height - (point.x * 1_000_000 - frame.x) * height
  y = made.y * frame.height - (point.y * 1_000_000 - frame.y) * height
  frame.height > 0 and x * x + y * y <= frame.height * frame.height
}

// The copy is rounded to come as near to the height as it can. If that leaves a growing piece with
// a thin wall, its holes and weights are rounded a second time, away from their walls.
pub fn resized(piece: Sculpture, height: WantedHeight) -> Sculpture fails Misfit {
  claim if succeeds { is_resized(result.design, piece.design, height) }

  frame = Frame(piece.design.outline)
  width = nearest(frame.width * height, frame.height)
  if width > 2 * sculpture.half_width { fail Misfit.too_wide(width) }

  match first_rounding(piece.design, frame, height) {
    :sound(made) => made
    :flawed(made, flaw) if is_from_rounding(flaw, piece.design, height) => {
      Sculpture(eased(made, piece.design, frame, height)) catch _ { fail Misfit.rounding }
    }
    :flawed(_, flaw) => fail Misfit.unsound(flaw)
  }
}

type Attempt = sound(Sculpture) | flawed(Design, Flaw)

fn attempt_at(made: Design) -> Attempt {
  :sound(Sculpture(made) catch flaw { return :flawed(made, flaw) })
}

// A copy that fills the plate may be over its edge only by how it was rounded. So of the ways to
// round it, this takes the nearest to the height that isn't refused for that.
fn first_rounding(drawn: Design, frame: Frame, height: WantedHeight) -> Attempt fails Misfit {
  claim if fails :unsound(flaw) { flaw is :off_plate }

  var copies = biases.map(bias => scaled(drawn, frame, height, bias))
  copies.sort_by(made => (drawn_height(made) - height).abs())
  for made in copies {
    attempt = attempt_at(made)
    if attempt is not :flawed(_, :off_plate) { return attempt }
  }

  fail Misfit.unsound(:off_plate)
}

// Growing makes no wall thinner, so one that comes out too thin is down to rounding.
fn is_from_rounding(flaw: Flaw, drawn: Design, height: WantedHeight) -> Bool {
  height > drawn_height(drawn) and flaw is :weight_shows | :hole_breaks_out
}

// Rounds a copy's holes and weights afresh, each away from whatever is nearest to it. They're all
// judged against the copy as it was, so that a piece that's the same on both sides stays so.
fn eased(made: Design, drawn: Design, frame: Frame, height: WantedHeight) -> Design {
  proved require is_copy(made, drawn, frame, height)
  claim is_copy(result, drawn, frame, height)

  cut = Steel.from(made)
  rings = cut.holes + [cut.outline]
  holes = List.filled_by(drawn.holes.size, i => {
    edges = all_but(rings, i).flat_map(ring => ring)
    drawn.holes[i].map(knot => Knot {
      ..knot,
      at: roomiest_point(knot.at, frame, height, edges, made.weights),
    })
  })

  edges = rings.flat_map(ring => ring)
  weights = List.filled_by(drawn.weights.size, i => Weight {
    ..made.weights[i],
    at: roomiest_point(drawn.weights[i].at, frame, height, edges, all_but(made.weights, i)),
  })

  Design { ..made, holes, weights }
}

fn all_but<T: Copy>(items: [T], index: Int) -> List<T> { items[..index] + items[index + 1..] }

// Of the ways to round a point's copy, this is the one that's farthest from these edges and
// weights.
fn roomiest_point(
  point: Point,
  frame: Frame,
  height: WantedHeight,
  edges: [Edge],
  weights: [Weight],
) -> Point {
  claim is_point_copy(result, point, frame, height)

  plain = scaled_point(point, frame, height, Bias {})

  // A tie goes the same way on each side of the middle. Room is ranked in whole nanometers, so that
  // a float's last digits can't break a tie one way on the left and another on the right.
  outward = if plain.x < 0 { -1 } else { 1 }
  [0, outward, -outward]
      .flat_map(x => [0, 1, -1].map(y => Point { x: plain.x + x, y: plain.y + y }))
      .filter(made => is_under_a_millimeter_out(made, point, frame, height))
      .max_by(made => in_nanometers(room.clearance(Vector.from(made), edges, weights)))
    else plain
}

// A whole millimeter would let a point on the middle go to one side.
fn is_under_a_millimeter_out(
  made: Point,
  point: Point,
  frame: Frame,
  height: WantedHeight,
) -> Bool {
  x = i128(made.x * frame.height - (point.x * nanometers - frame.x) * height)
  y = i128(made.y * frame.height - (point.y * nanometers - frame.y) * height)
  x * x + y * y < i128(frame.height) * frame.height
}

fn scaled(drawn: Design, frame: Frame, height: WantedHeight, bias: Bias) -> Design {
  claim if succeeds { is_copy(result, drawn, frame, height) }
  claim never fails :unsound(_)

  Design {
    outline: scaled_ring(drawn.outline, frame, height, bias),
    holes: drawn.holes.map(hole => scaled_ring(hole, frame, height, Bias {})),
    weights: drawn.weights.map(weight => scaled_weight(weight, frame, height)),
    thickness: drawn.thickness,
  }
}

fn scaled_ring(knots: [Knot], frame: Frame, height: WantedHeight, bias: Bias) -> List<Knot> {
  knots.map(knot => Knot { ..knot, at: scaled_point(knot.at, frame, height, bias) })
}

fn scaled_weight(weight: Weight, frame: Frame, height: WantedHeight) -> Weight {
  radius = nearest(weight.radius * nanometers * height, frame.height)
  if radius < design.least_radius { fail Misfit.weight_too_small }
  if radius > design.most_radius { fail Misfit.weight_too_large }
  Weight { ..weight, at: scaled_point(weight.at, frame, height, Bias {}), radius }
}

fn scaled_point(point: Point, frame: Frame, height: WantedHeight, bias: Bias) -> Point {
  claim is_point_copy(result, point, frame, height)

  (across, up) = (point.x * nanometers - frame.x, point.y * nanometers - frame.y)
  push = if up > 0 { bias.above } else { bias.below }
  x = nearest(across * height, frame.height)
  y = nearest(6 * up * height + push * frame.height, 6 * frame.height)
  proof within_a_millimeter(
    x * frame.height - across * height,
    y * frame.height - up * height,
    frame.height,
  )

  Point { x, y }
}

// Half a millimeter across and five sixths of one up come to less than a whole one.
proof fn within_a_millimeter(x: Int, y: Int, millimeter: Int) {
  require 2 * x.abs() <= millimeter and 6 * y.abs() <= 5 * millimeter
  claim x * x + y * y <= millimeter * millimeter
}
