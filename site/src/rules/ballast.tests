import ./curve { Knot }
import ./presets { Preset }
import ./samples { corner, half_disc, slab }

test "ballast for a half disc puts its center of mass under the center of its curve" {
  (lean, metal) = each(
    (-9, Metal.tungsten),
    (-1, Metal.tungsten),
    (4, Metal.tungsten),
    (-1, Metal.lead),
    (4, Metal.lead),
  )
  plan = suggest(Sculpture(half_disc()), rolling.step_at(lean), metal) else panic("no plan")
  center = mass.of_design(plan.piece.design).center()
  expect center.x.atan2(-center.y).to_degrees().is_near(F64(lean), 0.05)
}

test "one small pocket, far out, is preferred to a large one" {
  // At the tip, some 880 mm out, 2° takes 26,400 mm² of steel, which is 85 mm of tungsten's radius.
  plan = suggest(Sculpture(half_disc()), rolling.step_at(2), :tungsten) else panic("no plan")
  expect plan.added is [weight] and 85 <= weight.radius <= 88
}

test "nothing is added for a lean that it has, and nothing offered for one that it can't have" {
  expect suggest(Sculpture(slab()), rolling.upright, :lead) is some(plan) and plan.added.is_empty()
  expect suggest(Sculpture(slab()), rolling.step_at(20), :tungsten) is none

  // Four fifths of the disc's left side would have to be lead.
  expect suggest(Sculpture(half_disc()), rolling.step_at(-9), :lead) is none
}

test "a slanted block that overhangs its foot is brought back over it" {
  block = Design {
    outline: [corner(-900, -500), corner(0, -500), corner(950, 500), corner(50, 500)],
  }

  expect suggest(Sculpture(block), rolling.upright, :tungsten) is some(plan) and plan.added.size > 0
}

// This shares no code with plane.stet. It adds up the angle that the true curve turns round a
// place.
fn winds_round(knots: [Knot], place: Vector) -> Bool {
  var angle = 0.0
  for span in curve.spans(knots) {
    for i in 0..30 {
      angle += (span.at(F64(i) / 30.0) - place).angle_to(span.at(F64(i + 1) / 30.0) - place)
    }
  }

  angle.abs() > pi
}

test "there's steel all round each suggested pocket, going by the true curves" {
  set_time_limit(120s)
  piece = each(Preset.tern, Preset.seed, Preset.sloop, Preset.moon).piece()
  plan = suggest(piece, rolling.step_at(each(-3, 8)), :tungsten) else panic("no plan")
  for weight in plan.added {
    for i in 0..24 {
      place = Vector.from(weight.at) + Vector.unit(F64(i) * pi / 12.0) * F64(weight.radius + 17)
      expect winds_round(piece.design.outline, place)
      expect not piece.design.holes.any(hole => winds_round(hole, place))
    }
  }
}
