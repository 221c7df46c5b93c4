import math { pi }
import ./design { Design }
import ./editing
import ./plain
import ./presets { Preset }
import ./samples { corner, half_disc, slab, weight_at }
import ./sketches { sketch }

test "a slab rests on each of its four sides, and tips over its corners" {
  rolled = roll(Sculpture(slab()))

  // A corner is atan(1/2), or 26.6°, from the long axis.
  expect rolled.poses.map(pose => (pose.step, pose.left_reach, pose.right_reach))
    == [(0, 266, 266), (900, 634, 634), (1800, 266, 266), (2700, 634, 634)]
  expect rolled.heights[900].is_near(500.0, 0.001) and rolled.heights[1800].is_near(1000.0, 0.001)
  expect rolled.stature(900.0).is_near(1000.0, 0.001)
  expect rolled.home()?.step == upright
}

test "a half disc rests once on its curve and once on its flat" {
  rolled = roll(Sculpture(half_disc()))
  expect rolled.poses.map(pose => pose.step) == [0, 1800]
  depth = 4000.0 / (3.0 * pi)
  expect rolled.heights[step_at(60)].is_near(1000.0 - depth / 2.0, 0.01)
  expect rolled.travel(2100.0).is_near(1000.0 * pi / 6.0 - depth / 2.0, 0.1)
  expect (rolled.travel(1800.5) - rolled.travel(1800.0)).is_near(0.502, 0.001)
  expect rolled.travel(-1800.0).is_near(-1000.0 * (pi + 2.0), 0.1)
}

test "a weight on the right makes it lean to the right" {
  // The weight counts as 146,234 mm² at (600, -300), and the disc's own moment is 2/3 m³ down.
  rolled =
    roll(Sculpture(Design { ..half_disc(), weights: [weight_at(600, -300, 200, :tungsten)] }))
  expect rolled.home()?.step == upright + 70
}

test "the ground bridges a hollow in the outline" {
  arch = [corner(-500, 0), corner(0, 300), corner(500, 0), corner(0, 900)]
  rolled = roll(Sculpture(Design { outline: arch }))
  expect rolled.poses.size == 3 and rolled.heights[upright].is_near(400.0, 0.001)
}

type Pull = Int where -12 <= it <= 12

// The height of the center of mass, by trying many places on the outline for the lowest.
fn plain_height(rolled: Roll, step: Int) -> F64 {
  turn = -F64(step - 1800) * pi / 1800.0
  places = rolled.outline.flat_map(span => List.filled_by(200, i => span.at(F64(i) / 200.0)))
  places.map(place => (rolled.center - place).turned(turn).y).max() else 0.0
}

test "however a shape is pulled, its heights are right and its poses share out the whole turn" (
  preset: Preset,
  pulls: [(u8, Pull, Pull); 3],
) {
  set_time_limit(120s)
  var piece = preset.piece()
  for (choice, x, y) in pulls {
    part = editing.Part.knot(:outline, Int(choice) % piece.design.outline.size)
    shift = Vector { x: F64(x), y: F64(y) } * 37.0
    piece = Sculpture(editing.moved(piece.design, part, shift)) catch _ { continue }
  }

  rolled = roll(piece)
  expect rolled.poses.sum(pose => pose.left_reach + pose.right_reach) == steps
  for pose in rolled.poses {
    expect rolled.heights[pose.step].is_near(plain_height(rolled, pose.step), 0.05)
  }
}

test "any piece has the mass, and the heights all the way round, of a plain model" (seed: u16) {
  set_time_limit(120s)
  piece = sketch(seed)
  (rolled, weighed) = (roll(piece), plain.weighed(piece.design))
  expect (rolled.kilograms / (weighed.mass * F64(piece.design.thickness))).is_near(1.0, 0.0001)
  expect (rolled.center - weighed.center).length() < 0.02

  // With fewer places, the model itself cuts more than the tolerance off a very long span.
  outline = plain.traced(piece.design.outline, count: 600)
  for step in Int(seed) % 31..3600 by 31 {
    lean = F64(step) / 10.0 - 180.0
    expect rolled.heights[step].is_near(plain.height(outline, weighed.center, lean), 0.05)
  }
}
