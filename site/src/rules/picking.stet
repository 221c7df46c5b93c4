// Works out what a press on the drawing was aimed at.
import ./editing { Part, Ring }
import ./plane
import ./sculpture { Sculpture }
import ./vector { Vector }

pub type Target = part(Part) | bud(Ring, Int)

// A hole shows its points only while it's selected.
pub fn open_rings(selection: Part?) -> List<Ring> {
  if selection?.in_hole() is some(index) { [:outline, :hole(index)] } else { [:outline] }
}

pub fn target_at(piece: Sculpture, selection: Part?, place: Vector, reach: F64) -> Target? {
  body = body_at(piece, place)

  // A point's reach shrinks over a hole or a weight, so that a small one can still be grabbed.
  limit = if body is none { reach } else { min(reach, 35.0) }
  nearest = handles(piece, selection).min_by(((_, at)) => (at - place).length())
  if nearest is some((target, at)) and (at - place).length() <= limit { return target }
  :part(try body)
}

fn handles(piece: Sculpture, selection: Part?) -> List<(Target, Vector)> {
  var found = List<(Target, Vector)>()
  for ring in open_rings(selection) {
    knots = editing.knots_of(piece.design, ring)
    for i, knot in knots { found.push((:part(:knot(ring, i)), Vector.from(knot.at))) }
    for i, bud in editing.buds(knots) { found.push((:bud(ring, i), bud)) }
  }

  found
}

fn body_at(piece: Sculpture, place: Vector) -> Part? {
  for i, weight in piece.design.weights {
    if (Vector.from(weight.at) - place).length() <= F64(weight.radius) { return :weight(i) }
  }

  :hole(try piece.steel.holes.find_where(hole => plane.encloses(hole, place.rounded())))
}
