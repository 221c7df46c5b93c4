// Shapes whose answers can be worked out by hand, for the other tests to share.
import math { tau }
import ./curve { Knot }
import ./design { Design, Metal, Radius, Thickness, Weight }
import ./plane { Coordinate, Point }
import ./vector { Vector }

pub fn corner(x: Coordinate, y: Coordinate) -> Knot { Knot { at: Point { x, y }, is_corner: true } }
pub fn smooth(x: Coordinate, y: Coordinate) -> Knot { Knot { at: Point { x, y } } }

pub fn box(left: Coordinate, bottom: Coordinate, right: Coordinate, top: Coordinate) -> List<Knot> {
  [corner(left, bottom), corner(right, bottom), corner(right, top), corner(left, top)]
}

// A regular polygon round the origin, with a corner on the right.
pub fn regular(sides: Size, radius: Int) -> List<Knot> {
  List.filled_by(sides, i => Knot {
    at: (Vector.unit(tau * F64(i) / F64(sides)) * F64(radius)).rounded(),
    is_corner: true,
  })
}

pub fn weight_at(x: Coordinate, y: Coordinate, radius: Radius, metal: Metal = :lead) -> Weight {
  Weight { at: Point { x, y }, radius, metal }
}

// It's 1 m wide, 2 m tall and 100 mm thick, so it weighs 1,570 kg.
pub fn slab() -> Design {
  Design { outline: box(-500, -1000, 500, 1000), thickness: 100 }
}

// The slab with a hole and a weight, and then with a second of each.
pub fn pierced_once() -> Design {
  Design { ..slab(), holes: [box(0, 400, 200, 600)], weights: [weight_at(0, -500, 100)] }
}

pub fn pierced_twice() -> Design {
  var drawn = pierced_once()
  drawn.holes.push(box(-300, 0, -100, 200))
  drawn.weights.push(weight_at(200, 0, 50))
  drawn
}

// It's 300 mm wide and 2 m tall.
pub fn post(thickness: Thickness) -> Design {
  Design { outline: box(-150, -1000, 150, 1000), thickness }
}

// Its right angle is at the origin, so its center of mass is at (300, 200).
pub fn wedge(thickness: Thickness) -> Design {
  Design { outline: [corner(0, 0), corner(900, 0), corner(0, 600)], thickness }
}

// The lower half of a disc whose radius is 1 m. Its center of mass is 4/3π m below the origin.
pub fn half_disc() -> Design {
  outline: List<Knot> = [
    corner(-1000, 0), smooth(-800, -600), smooth(-280, -960),
    smooth(280, -960), smooth(800, -600), corner(1000, 0),
  ]
  Design { outline, thickness: 100 }
}

// A weight puts its center of mass only a little below its middle.
pub fn weighted_disc() -> Design {
  Design {
    outline: [smooth(0, -800), smooth(800, 0), smooth(0, 800), smooth(-800, 0)],
    weights: [weight_at(0, -500, 200)],
    thickness: 200,
  }
}

// It's 1 m tall, on a foot that runs from -900 to 0. Its top is `slant` farther to the right.
pub fn slanted_block(slant: Coordinate) -> Design {
  Design {
    outline: [corner(-900, -500), corner(0, -500), corner(slant, 500), corner(slant - 900, 500)],
  }
}

// It has a flat on each side of its keel, so it rests 5° to the left and also 10° to the right.
pub fn keel_block() -> Design {
  Design {
    outline: [
      corner(70, -500), corner(637, -400), corner(637, 500), corner(-640, 500), corner(-640, -438),
    ],
  }
}

// The design as it looks from behind.
pub fn mirrored(take drawn: Design) -> Design {
  for edit knot in drawn.outline { knot.at.x = -knot.at.x }
  for edit hole in drawn.holes {
    for edit knot in hole { knot.at.x = -knot.at.x }
  }

  for edit weight in drawn.weights { weight.at.x = -weight.at.x }
  drawn
}
