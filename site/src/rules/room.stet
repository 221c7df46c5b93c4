// Surveys the steel for places with room for a hole or a weight. These are only proposals, and
// sculpture.stet has the last word on whether something fits.
import ./curve
import ./design
import ./plane { Edge, Point }
import ./sculpture { Sculpture }
import ./steel
import ./vector { Vector }

const grid_size = 40

// A place, and the radius of the largest disc that could be buried there.
pub data Spot { at: Point, radius: Int }

pub fn spots(piece: Sculpture) -> List<Spot> {
  box = curve.bounds(curve.spans(piece.design.outline))
  cell = box.size() / F64(grid_size)
  edges = piece.steel.outline + piece.steel.holes.flat_map(hole => hole)
  var found = List<Spot>()
  for row in 1..grid_size {
    for column in 1..grid_size {
      at = (box.low + Vector { x: cell.x * F64(column), y: cell.y * F64(row) }).rounded()
      if not piece.steel.is_solid_at(at) { continue }
      clear = clearance(Vector.from(at), edges, piece.design.weights)
      radius = clear.floor().to_int_clamped() - steel.wall
      if radius >= design.least_radius { found.push(Spot { at, radius }) }
    }
  }

  found
}

pub fn clearance(place: Vector, edges: [Edge], weights: [design.Weight]) -> F64 {
  var nearest = F64.infinity()
  for edge in edges { nearest = min(nearest, distance_to(edge, place)) }
  for weight in weights {
    nearest = min(nearest, (Vector.from(weight.at) - place).length() - F64(weight.radius))
  }

  nearest
}

fn distance_to(edge: Edge, place: Vector) -> F64 {
  run = Vector.from(edge.to) - Vector.from(edge.from)
  offset = place - Vector.from(edge.from)
  share = (offset.dot(run) / max(run.dot(run), 1.0)).clamp(0.0, 1.0)
  (offset - run * share).length()
}
