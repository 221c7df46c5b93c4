import random
import ./plain
import ./presets { Preset }
import ./samples { box, corner, half_disc, mirrored, slab, slanted_block }
import ./sketches { sketch }

test "ballast for a half disc puts its center of mass under the center of its curve" {
  (lean, metal) = each(
    (-9, Metal.tungsten),
    (-1, Metal.tungsten),
    (4, Metal.tungsten),
    (-1, Metal.lead),
    (4, Metal.lead),
  )
  plan = suggest(Sculpture(half_disc()), rolling.step_at(lean), metal) else panic("no plan")
  center = mass.of_design(plan.piece.design).center()
  expect center.x.atan2(-center.y).to_degrees().is_near(F64(lean), 0.05)
}

test "on a slope, it puts the center straight over the contact, at a lean from plumb" {
  (lean, along) = each((0, 10), (0, -25), (8, 50), (-4, 7))
  plan = suggest(Sculpture(half_disc()), rolling.step_at(lean), :tungsten, site: Site { along })
    else panic("no plan")

  // The contact is 1 m × sin(slope) uphill of the middle of the curve.
  center = plain.weighed(plan.piece.design).center.turned(-F64(lean).to_radians())
  expect center.x.is_near(-1000.0 * (F64(along) / 10.0).to_radians().sin(), 0.5)
}

test "a flat side gives only the slope's own lean, with ballast if the slope would tip it" {
  sloping = Site { along: 50 }
  expect suggest(Sculpture(slab()), rolling.upright, :tungsten, site: sloping) is none
  expect suggest(Sculpture(slab()), rolling.step_at(5), :lead, site: sloping)?.added.size == 0

  // This block stands on level ground. The search aims a tenth of the way in from its toe.
  block = Sculpture(slanted_block(850))
  plan = suggest(block, rolling.step_at(5), :tungsten, site: sloping) else panic("no plan")
  from_toe = plain.weighed(plan.piece.design).center - Vector { y: -500.0 }
  expect rests_at(block, rolling.upright, Site {}) and not plan.added.is_empty()
  expect from_toe.turned((-5.0).to_radians()).x < -45.0
}

test "one small pocket, far out, is preferred to a large one" {
  // At the tip, some 880 mm out, 2° takes 26,400 mm² of steel, which is 85 mm of tungsten's radius.
  plan = suggest(Sculpture(half_disc()), rolling.step_at(2), :tungsten) else panic("no plan")
  expect plan.added is [weight] and 85 <= weight.radius <= 88
}

test "nothing is added for a lean that it has, and nothing offered for one that it can't have" {
  expect suggest(Sculpture(slab()), rolling.upright, :lead) is some(plan) and plan.added.is_empty()
  expect suggest(Sculpture(slab()), rolling.step_at(20), :tungsten) is none

  // Four fifths of the disc's left side would have to be lead.
  expect suggest(Sculpture(half_disc()), rolling.step_at(-9), :lead) is none
}

test "a lean that's too much for one pocket gets several" {
  plan = suggest(Sculpture(half_disc()), rolling.step_at(7), :lead) else panic("no plan")
  center = plain.weighed(plan.piece.design).center
  expect plan.added.size > 1 and center.x.atan2(-center.y).to_degrees().is_near(7.0, 0.05)
}

test "a plan is given just if the piece can hold that many more weights" {
  (lean, needed) = each((4, 1), (7, 3))
  weights = List.filled_by(each(0..=8), i => samples.weight_at(0, -100 - 100 * i, 20))
  plan = suggest(Sculpture(Design { ..half_disc(), weights }), rolling.step_at(lean), :lead)
  expect plan?.added.size == if weights.size + needed <= 8 { some(needed) } else { none }
}

test "ballast is found for a piece that takes all four pockets" {
  expect suggest(sketch(15), rolling.upright, :tungsten) is not none
}

// The search is greedy and may miss on other pieces, but a change shouldn't make it miss on these.
test "ballast is found for a lean that one pocket is known to give" {
  set_time_limit(120s)
  site = Site { along: each(0, 13, -50) }
  var rng = random.new(1), tried = 0
  for seed in 0..100 {
    piece = sketch(seed)
    spot = rng.choice(room.spots(piece).filter(it => it.radius >= 60)) else continue
    metal = Metal.all[seed % 2]
    planted = Weight { at: spot.at, radius: min(spot.radius * 2 / 3, 300), metal }
    ballasted = Sculpture(Design { ..piece.design, weights: piece.design.weights + [planted] })
    home = rolling.roll(ballasted, site: site).home() else continue
    if rests_at(piece, home.step, site) { continue }
    tried += 1
    expect suggest(piece, home.step, metal, site: site) is not none
  }

  expect tried >= 50
}

test "a slanted block that overhangs its foot is brought back over it" {
  plan = suggest(Sculpture(slanted_block(950)), rolling.upright, :tungsten) else panic("no plan")

  // The search aims a tenth of the way in along the 900 mm foot.
  expect Balance(slanted_block(950), rolling.upright, 0).pivot.is_near(-90.0, 0.001)
  expect plan.added.size > 0 and plain.weighed(plan.piece.design).center.x < 0.0
}

test "it's brought far enough that one adult can't tip it" {
  plan = suggest(Sculpture(slanted_block(950)), rolling.upright, :tungsten) else panic("no plan")
  expect plain.lightest_push(plan.piece.design, 0.0) > 400.0
}

test "ballast for any overhang goes on to a tenth of the foot, unless pockets or room run out" {
  set_time_limit(120s)
  slant = 900 + 20 * each(0..8)
  (drawn, inward) = each((slanted_block(slant), -1.0), (mirrored(slanted_block(slant)), 1.0))
  plan = suggest(Sculpture(drawn), rolling.upright, :tungsten) else panic("no plan")
  margin = plain.weighed(plan.piece.design).center.x * inward
  has_room = room.spots(plan.piece).any(spot => F64(spot.at.x) * inward > 90.0)
  expect margin > 0.0
  expect margin.is_near(90.0, 1.0) or plan.added.size == 4 or not has_room
}

test "the lightest pocket is passed over if it would leave the piece top-heavy" {
  // The hole takes 64 million mm³ of moment from the right. The center of mass is only 10 million
  // below the center of the curve, and a pocket in the wing, some 550 mm up, would add over 30.
  winged = Design {
    outline: half_disc().outline + [corner(1400, 720), corner(-1400, 720)],
    holes: [box(200, -200, 600, 200)],
  }

  plan = suggest(Sculpture(winged), rolling.upright, :tungsten) else panic("no plan")
  expect plan.added is [weight] and weight.at.y < 150
  center = plain.weighed(plan.piece.design).center
  expect center.x.is_near(0.0, 0.05) and center.y < 0.0
}

// The least steel round a weight, going by the true curves. It's negative unless the weight is
// wholly in the steel.
fn cover(drawn: Design, index: Int) -> F64 {
  (outline, holes) = (plain.traced(drawn.outline), drawn.holes.map(hole => plain.traced(hole)))
  at = Vector.from(drawn.weights[index].at)
  if not plain.winds_round(outline, at) or holes.any(hole => plain.winds_round(hole, at)) {
    return -1.0
  }

  var nearest = plain.distance_to(outline, at)
  for hole in holes { nearest = min(nearest, plain.distance_to(hole, at)) }
  for i, other in drawn.weights {
    if i != index {
      nearest = min(nearest, (Vector.from(other.at) - at).length() - F64(other.radius))
    }
  }

  nearest - F64(drawn.weights[index].radius)
}

// The wall is 20 mm from a polygon that may be 2 mm from the curve.
fn is_well_covered(drawn: Design) -> Bool {
  List.filled_by(drawn.weights.size, index => cover(drawn, index)).all(steel => steel >= 18.0)
}

test "there's steel all round each pocket in a starting shape, going by the true curves" {
  set_time_limit(120s)
  piece = each(Preset.tern, Preset.seed, Preset.sloop, Preset.moon).piece()
  plan = suggest(piece, rolling.step_at(each(-3, 8)), :tungsten) else panic("no plan")
  expect is_well_covered(plan.piece.design)
}

type Lean = Int where -20 <= it <= 20

test "so there is in any piece, at any lean, in either metal" (
  seed: u16,
  lean: Lean,
  metal: Metal,
) {
  set_time_limit(120s)
  plan = suggest(sketch(seed), rolling.step_at(lean), metal) else return
  expect is_well_covered(plan.piece.design)
}

test "and on any slope, where it leaves the center lowest at the wanted lean" (
  seed: u16,
  lean: Lean,
  metal: Metal,
  along: Along,
) {
  set_time_limit(120s)
  plan = suggest(sketch(seed), rolling.step_at(lean), metal, site: Site { along }) else return
  drawn = plan.piece.design
  expect is_well_covered(drawn)

  // The model's polygon can be half a micron inside the curve.
  (ring, center) = (plain.traced(drawn.outline, count: 2000), plain.weighed(drawn).center)
  levels =
    plain.levels(ring, center, [-0.1, 0.0, 0.1].map(turn => F64(lean) + turn), F64(along) / 10.0)
  expect levels[0] > levels[1] - 0.0005 and levels[2] > levels[1] - 0.0005
}

test "a weight is refused just where the true curves leave it too little steel" (seed: u16) {
  set_time_limit(120s)
  piece = sketch(seed)
  var rng = random.new(seed)
  for _ in 0..20 {
    weight =
      samples.weight_at(rng.between(-1200, 1200), rng.between(-1200, 1200), rng.between(20, 150))
    drawn = Design { ..piece.design, weights: piece.design.weights + [weight] }
    steel = cover(drawn, piece.design.weights.size)
    _ = Sculpture(drawn) catch _ {
      expect steel < 22.0
      continue
    }

    expect steel >= 18.0
  }
}
