// The changes that a sculptor can make. Each gives a design, which may yet be refused.
import ./curve { Knot }
import ./design { Design, Metal, Weight, least_radius, most_radius }
import ./plane { Point }
import ./room
import ./sculpture { Sculpture }
import ./vector { Vector }

pub type Ring = outline | hole(Int)
pub type Part = knot(Ring, Int) | hole(Int) | weight(Int)

pub fn knots_of(drawn: Design, ring: Ring) -> edit List<Knot> {
  match ring {
    :outline => drawn.outline
    :hole(index) => drawn.holes[index]
  }
}

// The hole that a part is, or belongs to.
pub fn Part.in_hole(self) -> Int? {
  match self {
    :hole(index) | :knot(:hole(index), _) => index
    else => none
  }
}

pub fn moved(take drawn: Design, part: Part, shift: Vector) -> Design {
  match part {
    :knot(ring, index) => move(edit knots_of(edit drawn, ring)[index].at, shift)
    :hole(index) => for edit knot in drawn.holes[index] { move(edit knot.at, shift) }
    :weight(index) => move(edit drawn.weights[index].at, shift)
  }

  drawn
}

fn move(edit point: Point, shift: Vector) { point = (Vector.from(point) + shift).rounded() }

pub fn with_part_scaled(take drawn: Design, part: Part, factor: F64) -> Design {
  match part {
    :knot(_, _) => {}
    :hole(index) => {
      middle = curve.bounds(curve.spans(drawn.holes[index])).middle()
      for edit knot in drawn.holes[index] {
        knot.at = (middle + (Vector.from(knot.at) - middle) * factor).rounded()
      }
    }
    :weight(index) => {
      radius = F64(drawn.weights[index].radius) * factor
      drawn.weights[index].radius = radius.round().to_int_clamped(least_radius, most_radius)
    }
  }

  drawn
}

pub fn without(take drawn: Design, part: Part) -> Design {
  match part {
    :knot(ring, index) => _ = knots_of(edit drawn, ring).remove(index)
    :hole(index) => _ = drawn.holes.remove(index)
    :weight(index) => _ = drawn.weights.remove(index)
  }

  drawn
}

pub fn with_corner(take drawn: Design, ring: Ring, index: Int, is_corner: Bool) -> Design {
  knots_of(edit drawn, ring)[index].is_corner = is_corner
  drawn
}

pub fn with_metal(take drawn: Design, index: Int, metal: Metal) -> Design {
  drawn.weights[index].metal = metal
  drawn
}

// The middle of each span, where a new knot can be pulled out.
pub fn buds(knots: [Knot]) -> List<Vector> { curve.spans(knots).map(span => span.at(0.5)) }

pub fn with_knot_after(take drawn: Design, ring: Ring, index: Int) -> Design {
  at = buds(knots_of(drawn, ring))[index].rounded()
  knots_of(edit drawn, ring).insert(index + 1, Knot { at })
  drawn
}

// A new hole or weight goes where there's the most steel, and leaves some room to be moved.
pub fn with_new_hole(piece: Sculpture) -> Design? {
  spot = try room.spots(piece).filter(it => it.radius >= 50).max_by(it => it.radius)
  var drawn = piece.design
  drawn.holes.push(curve.circle(spot.at, min(200, spot.radius * 2 / 3)))
  drawn
}

pub fn with_new_weight(piece: Sculpture) -> Design? {
  spot = try room.spots(piece).max_by(it => it.radius)
  radius = (spot.radius * 2 / 3).clamp(least_radius, 160)
  var drawn = piece.design
  drawn.weights.push(Weight { at: spot.at, radius, metal: :lead })
  drawn
}
