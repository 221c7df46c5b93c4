// Sound pieces of all sorts, drawn at random from a seed.
import math { pi, tau }
import random { Rng }
import ./curve { Knot }
import ./design { Design, Metal, Weight }
import ./editing { Part }
import ./sculpture { Sculpture }
import ./vector { Vector }

// A lump or a rocker, drawn either way round and off the middle of the plate, with up to three
// holes and two weights.
pub fn sketch(seed: Int) -> Sculpture {
  var rng = random.new(seed)
  var piece = bare_piece(edit rng)
  for _ in 0..6 {
    if piece.design.holes.size == 3 { break }
    hole = lump(edit rng, somewhere(edit rng, 700), F64(rng.between(60, 450)))
    wanted = Design { ..piece.design, holes: piece.design.holes + [hole] }
    piece = Sculpture(wanted) catch _ { continue }
  }

  for _ in 0..2 {
    (at, radius) = (somewhere(edit rng, 700).rounded(), rng.between(20, 200))
    weight = Weight { at, radius, metal: Metal.all[rng.below(Metal.all.size)] }
    wanted = Design { ..piece.design, weights: piece.design.weights + [weight] }
    piece = Sculpture(wanted) catch _ { continue }
  }

  piece
}

// A sketch whose holes and weights have each been slid until they're right against a wall.
pub fn tight_sketch(seed: Int) -> Sculpture {
  var rng = random.new(seed), piece = sketch(seed)
  holes = List.filled_by(piece.design.holes.size, i => Part.hole(i))
  for part in holes + List.filled_by(piece.design.weights.size, i => Part.weight(i)) {
    way = Vector.unit(tau * rng.float())
    for stride in [100.0, 10.0, 1.0] {
      loop {
        piece = Sculpture(editing.moved(piece.design, part, way * stride)) catch _ { break }
      }
    }
  }

  piece
}

fn bare_piece(edit rng: Rng) -> Sculpture {
  loop {
    (middle, radius) = (somewhere(edit rng, 250), F64(rng.between(500, 1200)))
    outline = if rng.chance(0.6) {
      rocker(edit rng, middle, radius)
    } else {
      lump(edit rng, middle, radius)
    }

    return Sculpture(Design { outline, thickness: rng.between(50, 400) }) catch _ { continue }
  }
}

fn somewhere(edit rng: Rng, reach: Int) -> Vector {
  Vector { x: F64(rng.between(-reach, reach)), y: F64(rng.between(-reach, reach)) }
}

fn lump(edit rng: Rng, middle: Vector, radius: F64) -> List<Knot> {
  count = rng.between(3, 9)
  var knots = List<Knot>()
  for i in 0..count {
    knots.push(jag(edit rng, middle, radius, tau * (F64(i) + 0.7 * rng.float()) / F64(count)))
  }

  if rng.chance(0.5) { knots.reversed() } else { knots }
}

// Its lower half is round, and its upper half is jagged.
fn rocker(edit rng: Rng, middle: Vector, radius: F64) -> List<Knot> {
  var knots = List.filled_by(5, i => Knot {
    at: (middle - Vector.unit(F64(i) * pi / 4.0) * radius).rounded(),
  })

  for i in 1..=5 { knots.push(jag(edit rng, middle, radius, F64(i) * pi / 6.0)) }
  if rng.chance(0.5) { knots.reversed() } else { knots }
}

fn jag(edit rng: Rng, middle: Vector, radius: F64, angle: F64) -> Knot {
  at = middle + Vector.unit(angle) * radius * (0.3 + 0.8 * rng.float())
  Knot { at: at.rounded(), is_corner: rng.chance(0.4) }
}
