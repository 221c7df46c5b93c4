import math { pi }
import ./design { Design }
import ./editing
import ./plain
import ./presets { Preset }
import ./samples { corner, half_disc, post, slab, weight_at }
import ./sketches { sketch }

test "a slab rests on each of its four sides, and tips over its corners" {
  rolled = roll(Sculpture(slab()))

  // A corner is atan(1/2), or 26.6°, from the long axis.
  expect rolled.poses.map(pose => (pose.step, pose.left_reach, pose.right_reach))
    == [(0, 266, 266), (900, 634, 634), (1800, 266, 266), (2700, 634, 634)]
  expect rolled.heights[900].is_near(500.0, 0.001) and rolled.heights[1800].is_near(1000.0, 0.001)
  expect rolled.stature(900.0).is_near(1000.0, 0.001)
  expect rolled.home()?.step == upright
}

test "a half disc rests once on its curve and once on its flat" {
  rolled = roll(Sculpture(half_disc()))
  expect rolled.poses.map(pose => pose.step) == [0, 1800]
  depth = 4000.0 / (3.0 * pi)
  expect rolled.heights[step_at(60)].is_near(1000.0 - depth / 2.0, 0.01)
  expect rolled.travel(2100.0).is_near(1000.0 * pi / 6.0 - depth / 2.0, 0.1)
  expect (rolled.travel(1800.5) - rolled.travel(1800.0)).is_near(0.502, 0.001)
  expect rolled.travel(-1800.0).is_near(-1000.0 * (pi + 2.0), 0.1)
}

test "a weight on the right makes it lean to the right" {
  // The weight counts as 146,234 mm² at (600, -300), and the disc's own moment is 2/3 m³ down.
  rolled =
    roll(Sculpture(Design { ..half_disc(), weights: [weight_at(600, -300, 200, :tungsten)] }))
  expect rolled.home()?.step == upright + 70
}

test "the ground bridges a hollow in the outline" {
  arch = [corner(-500, 0), corner(0, 300), corner(500, 0), corner(0, 900)]
  rolled = roll(Sculpture(Design { outline: arch }))
  expect rolled.poses.size == 3 and rolled.heights[upright].is_near(400.0, 0.001)
}

type Pull = Int where -12 <= it <= 12

// The height of the center of mass, by trying many places on the outline for the lowest.
fn plain_height(rolled: Roll, step: Int) -> F64 {
  turn = -plain.lean_of(step).to_radians()
  places = rolled.outline.flat_map(span => List.filled_by(200, i => span.at(F64(i) / 200.0)))
  places.map(place => (rolled.center - place).turned(turn).y).max() else 0.0
}

test "however a shape is pulled, its heights are right and its poses share out the whole turn" (
  preset: Preset,
  pulls: [(u8, Pull, Pull); 3],
) {
  set_time_limit(120s)
  var piece = preset.piece()
  for (choice, x, y) in pulls {
    part = editing.Part.knot(:outline, Int(choice) % piece.design.outline.size)
    shift = Vector { x: F64(x), y: F64(y) } * 37.0
    piece = Sculpture(editing.moved(piece.design, part, shift)) catch _ { continue }
  }

  rolled = roll(piece)
  expect rolled.poses.sum(pose => pose.left_reach + pose.right_reach) == steps
  for pose in rolled.poses {
    expect rolled.heights[pose.step].is_near(plain_height(rolled, pose.step), 0.05)
  }
}

test "any piece has the mass, and the heights all the way round, of a plain model" (seed: u16) {
  set_time_limit(120s)
  piece = sketch(seed)
  (rolled, weighed) = (roll(piece), plain.weighed(piece.design))
  expect (rolled.kilograms / (weighed.mass * F64(piece.design.thickness))).is_near(1.0, 0.0001)
  expect (rolled.center - weighed.center).length() < 0.02

  // With fewer places, the model itself cuts more than the tolerance off a very long span.
  outline = plain.traced(piece.design.outline, count: 600)
  for step in Int(seed) % 31..3600 by 31 {
    lean = plain.lean_of(step)
    expect rolled.heights[step].is_near(plain.height(outline, weighed.center, lean), 0.05)
  }
}

fn leans_on(piece: Sculpture, along: Along) -> List<F64> {
  roll(piece, site: Site { along }).poses.map(pose => lean_at(F64(pose.step)))
}

test "a slope along moves the tern's poses, which are measured from plumb" {
  expect leans_on(Preset.tern.piece(), 20) == [-119.4, 16.7, 174.6]
  expect leans_on(Preset.tern.piece(), -20) == [-123.4, -3.7, 170.6]
}

test "a post on a slope has just its four poses, and its center is as far from the ground as ever" {
  expect leans_on(Sculpture(post(400)), 50) == [-175.0, -85.0, 5.0, 95.0]
  rolled = roll(Sculpture(post(400)), site: Site { along: 50 })
  expect rolled.heights[1850].is_near(1000.0, 0.001)

  // A turn takes it 4.6 m along the ground, and so 4.6 m × sin 5° down.
  expect (rolled.level(0) - rolled.level(3600)).is_near(400.92, 0.01)
  expect (rolled.level(-3000) - rolled.level(4200)).is_near(801.83, 0.01)
}

test "a half disc on a slope leans until its center is over its contact" {
  // Its center is 424.4 mm from the middle of its curve, so sin(lean) is sin(slope) / 0.4244.
  expect leans_on(Sculpture(half_disc()), 40) == [-176.0, 9.5]
  expect leans_on(Sculpture(half_disc()), -30) == [-7.1, 177.0]
}

test "on any slope, a piece's center rises and falls as a plain model's does" (
  seed: u16,
  along: Along,
) {
  set_time_limit(120s)
  piece = sketch(seed)
  rolled = roll(piece, site: Site { along })
  (ring, center) =
    (plain.traced(piece.design.outline, count: 600), plain.weighed(piece.design).center)

  // This goes past the end of the turn. The model's polygon is a little inside the curve.
  levels =
    plain.levels(ring, center, List.filled_by(360, i => 90.0 + F64(i) / 2.0), F64(along) / 10.0)
  for done, level in levels {
    expect (rolled.level(2700 + 5 * done) - rolled.level(2700)).is_near(level - levels[0], 0.1)
  }
}

// How far the center is to the right of the place that touches the ground, if it's held at a lean.
fn overhang(ring: [Vector], center: Vector, degrees: F64, slope: F64) -> F64 {
  (center - plain.touching(ring, degrees, slope)).turned(-degrees.to_radians()).x
}

test "on any slope, weight turns a piece back to each listed pose, and to no other place" (
  seed: u16,
  along: Along,
) {
  set_time_limit(120s)
  piece = sketch(seed)
  rolled = roll(piece, site: Site { along })
  (ring, center) =
    (plain.traced(piece.design.outline, count: 600), plain.weighed(piece.design).center)
  for step in Int(seed) % 31..3600 by 31 {
    overs =
      [step, step + 1].map(end => overhang(ring, center, plain.lean_of(end), F64(along) / 10.0))
    is_drawn_left = rolled.poses.any(pose => (step - pose.step).floor_mod(3600) < pose.right_reach)
    is_runaway_left = rolled.poses.is_empty() and along < 0

    // The model's contact is only as fine as its places, so it can't judge a piece that's near
    // balance.
    if overs.all(over => over < -10.0) { expect is_drawn_left or is_runaway_left }
    if overs.all(over => over > 10.0) { expect not is_drawn_left and not is_runaway_left }
  }
}
