// Slow, plain geometry for the tests to judge by. It takes a curve's Bézier spans from curve.stet,
// and shares no other code with the rules but Vector's arithmetic.
import math { pi }
import ./curve { Knot }
import ./vector { Vector }

// Closely spaced places along a Bézier curve, by De Casteljau's method. The end is left out.
pub fn along(controls: [Vector], count: Size) -> List<Vector> {
  List.filled_by(count, i => {
    t = F64(i) / F64(count)
    var places = controls.map(control => control)
    for last in reverse 1..places.size {
      for at in 0..last { places[at] = places[at] * (1.0 - t) + places[at + 1] * t }
    }

    places[0]
  })
}

pub fn traced(knots: [Knot], count: Size = 200) -> List<Vector> {
  curve.spans(knots).flat_map(span => along([span.from, span.leave, span.arrive, span.to], count))
}

// How far a place is from the nearest part of a closed ring.
pub fn distance_to(ring: [Vector], place: Vector) -> F64 {
  var nearest = F64.infinity()
  for i, from in ring {
    (side, offset) = (ring[(i + 1) % ring.size] - from, place - from)
    nearest = min(nearest, offset.length())
    if 0.0 < offset.dot(side) < side.dot(side) {
      nearest = min(nearest, offset.cross(side).abs() / side.length())
    }
  }

  nearest
}

// This adds up the angle that the ring turns round a place.
pub fn winds_round(ring: [Vector], place: Vector) -> Bool {
  var angle = 0.0
  for i, from in ring {
    angle += (from - place).angle_to(ring[(i + 1) % ring.size] - place)
  }

  angle.abs() > pi
}
