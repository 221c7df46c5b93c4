// A design that could be built. The page measures, rolls and exports nothing else.
import ./curve
import ./design { Design, Weight }
import ./mass
import ./plane { Edge, encloses }
import ./steel { Steel, have_wall_between, wall }

// The plate that the piece is cut from has its middle at the origin.
pub const half_width = 1500
pub const half_height = 1300

pub const most_knots = 32
pub const most_holes = 6
pub const most_weights = 8

const least_knot_gap = 40

pub table Flaw     | message: Str {
  too_few_knots    | "A shape needs at least three points."
  too_many_knots   | "A shape can have 32 points at most."
  too_many_holes   | "Six holes is the most that it can have."
  too_many_weights | "Eight weights is the most that it can hold."
  crowded_knots    | "Those two points would be too close together."
  off_plate        | "The outline would run off the plate."
  tangled          | "That edge would run into itself."
  hole_breaks_out  | "A hole needs 20 mm of steel all round it."
  weight_shows     | "A weight needs 20 mm of steel all round it."
}

pub type Sculpture { pub readonly design: Design, pub readonly steel: Steel }
  claim if Steel.from(@design) returns cut { @steel == cut }
  claim is_within_limits(@design) and can_be_cut(@steel) and are_hidden(@design.weights, @steel)
  claim if mass.of_design(@design) returns body { body.gyration_squared() > 0.0 }

// These say which designs are sound. Their limits are written out, so that they judge the constants
// above as well.
spec fn is_within_limits(drawn: Design) -> Bool {
  drawn.holes.size <= 6
    and drawn.weights.size <= 8
    and can_be_pulled(drawn.outline)
    and every hole in drawn.holes { can_be_pulled(hole) }
}

spec fn can_be_pulled(knots: [curve.Knot]) -> Bool {
  3 <= knots.size <= 32 and every i, knot in knots {
    plane.distance_squared(knot.at, knots[(i + 1) % knots.size].at) >= 40 * 40
  }
}

spec fn can_be_cut(cut: Steel) -> Bool {
  (every edge in cut.outline {
    -1500 <= edge.from.x <= 1500 and -1300 <= edge.from.y <= 1300
  })
    and plane.is_simple(cut.outline)
    and every i in 0..cut.holes.size { is_walled_in(cut, i) }
}

// A hole doesn't run into itself, and keeps clear of the outline and of the holes before it.
spec fn is_walled_in(cut: Steel, index: Int) -> Bool {
  require 0 <= index < cut.holes.size

  hole = cut.holes[index]
  plane.is_simple(hole)
    and starts_in(hole, cut.outline)
    and plane.are_apart(cut.outline, hole, 20)
    and every other in cut.holes[..index] {
      not starts_in(hole, other) and not starts_in(other, hole) and plane.are_apart(hole, other, 20)
    }
}

spec fn starts_in(inner: [Edge], outer: [Edge]) -> Bool {
  inner.size > 0 and encloses(outer, inner[0].from)
}

spec fn are_hidden(weights: [Weight], cut: Steel) -> Bool {
  (every weight in weights { cut.buries(weight) }) and every later in 0..weights.size {
    every earlier in 0..later { have_wall_between(weights[earlier], weights[later]) }
  }
}

pub fn Sculpture.new(drawn: Design) -> Sculpture fails Flaw {
  claim if succeeds { result.design == drawn }

  // No sound design is refused.
  claim if Steel.from(drawn) returns cut and mass.of_design(drawn) returns body {
    succeeds
      == (is_within_limits(drawn)
        and can_be_cut(cut)
        and are_hidden(drawn.weights, cut)
        and body.gyration_squared() > 0.0)
  }

  check_counts(drawn)
  cut = Steel.from(drawn)
  check_edges(cut)
  if not drawn.weights.all(weight => cut.buries(weight)) { fail Flaw.weight_shows }
  if not are_separate(drawn.weights) { fail Flaw.weight_shows }

  // A sliver's curve can cross itself where its polygon doesn't, giving one loop a negative mass.
  if not (mass.of_design(drawn).gyration_squared() > 0.0) { fail Flaw.tangled }
  Sculpture { design: drawn, steel: cut }
}

// No part of a weight, or of the 20 mm round it, is in the open air or in a hole.
pub proof fn weights_are_in_solid_steel(piece: Sculpture, weight: Weight, place: plane.Point) {
  spec x = place.x - weight.at.x
  spec y = place.y - weight.at.y
  spec reach = weight.radius + 20

  require piece.design.weights.has(weight) and x * x + y * y < reach * reach

  claim encloses(piece.steel.outline, place)
  claim every hole in piece.steel.holes { not encloses(hole, place) }

  plane.disc_is_on_one_side(piece.steel.outline, weight.at, reach, place)
  prove every hole in piece.steel.holes { not encloses(hole, place) } by {
    plane.disc_is_on_one_side(hole, weight.at, reach, place)
  }
}

fn check_counts(drawn: Design) {
  claim succeeds == is_within_limits(drawn)

  if drawn.holes.size > most_holes { fail Flaw.too_many_holes }
  if drawn.weights.size > most_weights { fail Flaw.too_many_weights }
  check_knots(drawn.outline)
  for hole in drawn.holes { check_knots(hole) }
}

fn check_knots(knots: [curve.Knot]) {
  claim succeeds == can_be_pulled(knots)

  if knots.size < 3 { fail Flaw.too_few_knots }
  if knots.size > most_knots { fail Flaw.too_many_knots }
  for i, knot in knots {
    gap_squared = plane.distance_squared(knot.at, knots[(i + 1) % knots.size].at)
    if gap_squared < least_knot_gap * least_knot_gap { fail Flaw.crowded_knots }
  }
}

fn check_edges(cut: Steel) {
  claim succeeds == can_be_cut(cut)

  if not cut.outline.all(is_on_plate) { fail Flaw.off_plate }
  if not plane.is_simple(cut.outline) { fail Flaw.tangled }
  for i, hole in cut.holes {
    if not plane.is_simple(hole) { fail Flaw.tangled }
    is_within = encloses(cut.outline, hole[0].from) and plane.are_apart(cut.outline, hole, wall)
    is_alone = cut.holes[..i].all(other => are_side_by_side(hole, other))
    if not (is_within and is_alone) { fail Flaw.hole_breaks_out }
  }
}

fn is_on_plate(edge: Edge) -> Bool {
  edge.from.x.abs() <= half_width and edge.from.y.abs() <= half_height
}

fn are_side_by_side(a: [Edge], b: [Edge]) -> Bool {
  not encloses(a, b[0].from) and not encloses(b, a[0].from) and plane.are_apart(a, b, wall)
}

fn are_separate(weights: [Weight]) -> Bool {
  claim result == every later in 0..weights.size {
    every earlier in 0..later { have_wall_between(weights[earlier], weights[later]) }
  }

  for later in 0..weights.size {
    for earlier in 0..later {
      if not have_wall_between(weights[earlier], weights[later]) { return false }
    }
  }

  true
}
