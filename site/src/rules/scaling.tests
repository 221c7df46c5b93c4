import random
import ./plain
import ./presets { Preset }
import ./samples { box, corner, mirrored, slab, smooth, weight_at }
import ./sketches { sketch }
import ./vector { Vector }

fn at_height(drawn: Design, height: WantedHeight) -> Design {
  resized(Sculpture(drawn), height).design
}

test "the height is the curve's, which may rise past its points" {
  expect Preset.all.map(preset => drawn_height(preset.design())) == [1950, 2200, 2250, 1890, 2020]

  // These four points are on a circle of radius 500.
  expect drawn_height(Design {
    outline: [smooth(400, 300), smooth(-300, 400), smooth(-400, -300), smooth(300, -400)],
  }) == 1000
}

test "a piece is scaled with its holes and weights, and centered" {
  drawn = Design {
    outline: box(200, 0, 800, 400),
    holes: [box(600, 100, 700, 300)],
    weights: [weight_at(400, 200, 100, :tungsten)],
    thickness: 120,
  }

  expect at_height(drawn, 1000) == Design {
    outline: box(-750, -500, 750, 500),
    holes: [box(250, -250, 500, 250)],
    weights: [weight_at(-250, 0, 250, :tungsten)],
    thickness: 120,
  }
}

test "an odd height is met, though each end falls on half a millimeter" {
  expect at_height(slab(), 1001).outline == box(-250, -500, 250, 501)
}

test "a starting shape comes out at just the height that's asked for" {
  set_time_limit(120s)
  piece = each(Preset.all).piece()
  for height in 960..=2250 by 43 { expect drawn_height(resized(piece, height).design) == height }
}

test "a piece that's the same on both sides stays so, wherever it's drawn" {
  // At 1,122 the seed's sides fall on half a millimeter.
  seed = at_height(Preset.seed.design(), each(1121, 1122, 1123))
  expect mirrored(seed).outline[1] == seed.outline[3]
  expect at_height(Design { outline: box(100, 0, 401, 500) }, 1500).outline
    == box(-452, -750, 452, 750)
}

test "it also stays so when its holes and weights have to be rounded away from their walls" {
  drawn = Design {
    outline: box(-500, -1000, 500, 1000),
    holes: [box(-480, 500, -10, 700), box(10, 500, 480, 700)],
    weights: [weight_at(-330, 0, 150), weight_at(330, 0, 150), weight_at(0, -877, 103)],
  }

  for height in 2001..=2100 {
    made = at_height(drawn, height)
    behind = mirrored(made)
    expect behind.weights.all(weight => made.weights.has(weight))
    expect behind.holes[0].all(knot => made.holes[1].has(knot))
  }

  // The last belongs at -881.8, but the base is at -1,005, so -882 would leave a wall of 19 mm.
  expect at_height(drawn, 2011).weights
    == [weight_at(-331, 0, 151), weight_at(331, 0, 151), weight_at(0, -881, 104)]
}

test "a piece may fill the plate, and no more" {
  tern = Preset.tern.design()
  expect at_height(tern, 2250).outline.map(knot => knot.at.x).max() == 1500
  expect at_height(tern, 2251) fails Misfit.too_wide(3001)
  expect at_height(slab(), 2600).outline == box(-650, -1300, 650, 1300)

  // These would be far beyond where any point can be.
  expect at_height(Design { outline: box(-1500, 0, 1500, 40) }, 2600) fails Misfit.too_wide(195_000)
  sliver = Design { outline: [corner(-1500, 0), corner(1500, 0), corner(0, 1)] }
  expect at_height(sliver, 300) fails Misfit.too_wide(900_000)
}

test "a curve that rounding would take over the plate's edge is rounded another way" {
  expect drawn_height(at_height(sketch(108).design, 2600)) == 2600
}

test "a weight is never trimmed or padded to keep it within its limits" {
  small = Design { ..slab(), weights: [weight_at(0, 0, 40)] }
  expect at_height(small, 975).weights == [weight_at(0, 0, 20)]
  expect at_height(small, 974) fails Misfit.weight_too_small
  large = Design { ..slab(), weights: [weight_at(0, 0, 400)] }
  expect at_height(large, 2501).weights == [weight_at(0, 0, 500)]
  expect at_height(large, 2503) fails Misfit.weight_too_large
}

test "a copy is refused if its walls would be too thin, or its points too close" {
  weighted = Design { ..slab(), weights: [weight_at(360, 0, 100)] }
  expect at_height(weighted, 1000).weights == [weight_at(180, 0, 50)]
  expect at_height(weighted, 900) fails Misfit.unsound(:weight_shows)
  expect at_height(Design { ..slab(), holes: [box(0, 0, 460, 400)] }, 900) fails Misfit.unsound(
    :hole_breaks_out
  )
  expect at_height(Design { outline: box(0, -1000, 80, 1000) }, 900) fails Misfit.unsound(
    :crowded_knots
  )
}

// The lower left and upper right of the outline, found by tracing it.
fn traced_box(drawn: Design) -> (Vector, Vector) {
  ring = plain.traced(drawn.outline)
  var low = ring[0], high = ring[0]
  for at in ring {
    low = Vector { x: min(low.x, at.x), y: min(low.y, at.y) }
    high = Vector { x: max(high.x, at.x), y: max(high.y, at.y) }
  }

  (low, high)
}

fn places(drawn: Design) -> List<Vector> {
  knots = drawn.outline + drawn.holes.flat_map(hole => hole)
  knots.map(knot => Vector.from(knot.at)) + drawn.weights.map(weight => Vector.from(weight.at))
}

test "random pieces are resized as a plain model says" {
  set_time_limit(120s)
  var rng = random.new(16), resized_count = 0, exact_count = 0
  for seed in 0..150 {
    (piece, height) = (sketch(seed), rng.between(300, 2600))
    (low, high) = traced_box(piece.design)
    factor = F64(height) / (high.y - low.y)
    is_too_wide = (high.x - low.x) * factor > 3000.5
    made = resized(piece, height).design catch misfit {
      expect (misfit is :too_wide(_)) == is_too_wide

      // Growing makes no wall thinner and brings no points closer.
      if factor > 1.1 {
        expect misfit is :too_wide(_) | :weight_too_large | :unsound(:tangled)
      }

      continue
    }

    expect not is_too_wide and places(made).size == places(piece.design).size
    for i, was in places(piece.design) {
      expect (places(made)[i] - (was - (low + high) / 2.0) * factor).length() <= 1.0
    }

    for i, weight in piece.design.weights {
      expect (F64(made.weights[i].radius) - F64(weight.radius) * factor).abs() <= 0.51
    }

    (new_low, new_high) = traced_box(made)
    expect (new_high.y - new_low.y - F64(drawn_height(made))).abs() <= 0.51
    expect (drawn_height(made) - height).abs() <= 1
    resized_count += 1
    if drawn_height(made) == height { exact_count += 1 }
  }

  expect resized_count >= 100 and exact_count >= resized_count - 2
}
