// Weighs a design, and finds its center of mass and how hard it is to turn.
import math { pi }
import ./curve { Knot }
import ./design { Design, Weight }
import ./vector { Vector }

// An area of plate, with its first and polar moments about the origin. A hole is one to take away,
// and a weight counts as the extra area of steel that would weigh as much.
pub data Moments { area: F64 = 0.0, first: Vector = Vector {}, polar: F64 = 0.0 }
pub Moments is vector

pub fn Moments.center(self) -> Vector { @first / @area }

// The moment of inertia about the center of mass, for each unit of mass.
pub fn Moments.gyration_squared(self) -> F64 { @polar / @area - @center().dot(@center()) }

pub fn of_design(drawn: Design) -> Moments {
  var total = of_ring(drawn.outline)
  for hole in drawn.holes { total -= of_ring(hole) }
  for weight in drawn.weights { total += of_weight(weight) }
  total
}

// The plate as the wind sees it, with its holes but without its weights.
pub fn of_face(drawn: Design) -> Moments { of_design(Design { ..drawn, weights: [] }) }

pub fn of_weight(weight: Weight) -> Moments {
  (at, radius) = (Vector.from(weight.at), F64(weight.radius))
  area = pi * radius * radius * weight.metal.excess()
  Moments { area, first: at * area, polar: area * (at.dot(at) + radius * radius / 2.0) }
}

// Six-point Gauss-Legendre quadrature on 0 to 1, which is exact for every moment of a cubic.
const quadrature = [
  (0.03376524289842399, 0.08566224618958517),
  (0.16939530676686773, 0.1803807865240693),
  (0.38069040695840156, 0.23395696728634552),
  (0.6193095930415985, 0.23395696728634552),
  (0.8306046932331322, 0.1803807865240693),
  (0.966234757101576, 0.08566224618958517),
]

// Adds up the thin triangles that fan out from the origin to the curve.
fn of_ring(knots: [Knot]) -> Moments {
  var total = Moments {}
  for span in curve.spans(knots) {
    for (t, share) in quadrature {
      at = span.at(t)
      area = share * at.cross(span.velocity(t)) / 2.0
      total += Moments { area, first: at * (area * 2.0 / 3.0), polar: area * at.dot(at) / 2.0 }
    }
  }

  if total.area < 0.0 { -total } else { total }
}

pub fn kilograms(drawn: Design) -> F64 {
  of_design(drawn).area * F64(drawn.thickness) * design.steel_density / 1e9
}

// The metal that it takes to fill a weight's pocket.
pub fn filling_kilograms(weight: Weight, thickness: design.Thickness) -> F64 {
  volume = pi * F64(weight.radius * weight.radius * thickness) * design.pocket_depth
  volume * weight.metal.density / 1e9
}
