import random
import ./design { Design }
import ./plane { Point }
import ./samples { box, corner, half_disc, mirrored, post, slab, weighted_disc }
import ./sculpture { Sculpture }
import ./siting { Site }
import ./sketches { sketch }

fn resting_step(roll: Roll, start: Motion) -> F64? {
  var motion = start
  for _ in 0..2400 {
    motion = motion.after(roll, 1.0 / 60.0)
    if motion.settled(roll) is some(still) { return still.step }
  }

  none
}

test "a half disc sways with the textbook's period" {
  // For a radius of 1 m, 2π √((9π - 16) r / 8g) is 2.485 s.
  roll = rolling.roll(Sculpture(half_disc()))
  expect period(roll, roll.poses[1]) is some(seconds) and seconds.is_near(2.485, 0.01)
  expect period(roll, roll.poses[0]) is none

  // The moving piece keeps the same time: it passes upright at five quarters of a period.
  released = Motion { step: 1850.0 }
  expect released.after(roll, 3.08).step > 1800.0 and released.after(roll, 3.2).step < 1800.0
}

test "on a slope, it sways more slowly" {
  // At 11.85° from plumb and 6.85° from the ground, its center is 580.8 mm from the contact, and
  // its radius of gyration is 565.6 mm. 2π √((580.8² + 565.6²) / (g × 424.4 × cos 11.85°)) is 2.524
  // s.
  roll = rolling.roll(Sculpture(half_disc()), site: Site { along: each(50, -50) })
  home = roll.home() else panic("a half disc rests")
  expect period(roll, home) is some(seconds) and seconds.is_near(2.524, 0.01)
  expect resting_step(roll, Motion { step: 1800.0 }) == F64(home.step)
}

test "a post on a slope stands on its flat, and falls downhill from just past plumb over its corner" {
  roll = rolling.roll(Sculpture(post(400)), site: Site { along: 50 })
  expect period(roll, roll.poses[2]) is none
  expect resting_step(roll, Motion { step: 1880.0 }) == 1850.0
  expect resting_step(roll, Motion { step: 1890.0 }) == 2750.0
}

test "a disc with no pose doesn't settle on a slope, however slowly it starts" {
  along = each(20, -20)
  roll = rolling.roll(Sculpture(weighted_disc()), site: Site { along })
  expect resting_step(roll, Motion { step: 1800.0 }) is none
  expect (Motion { step: 1800.0 }.after(roll, 10.0).step - 1800.0) * F64(along) > 0.0
}

test "a run is stopped at the first pose after a full turn from its top, and never on the level" {
  way = each(1, -1)
  roll = rolling.roll(Sculpture(slab()), site: Site { along: 50 * way })
  var run = Run { top: 1800 }
  stops = [-1000, 2599, 2749, 2900].map(gone => run.stop_for(roll, 1800 + way * gone))
  expect stops == [none, none, none, some(1800 + way * 2750)]
  expect run.stop_for(rolling.roll(Sculpture(slab())), way * 90_000) is none
}

test "a slab returns from just short of its tipping point, and falls from just past it" {
  roll = rolling.roll(Sculpture(slab()))
  expect resting_step(roll, Motion { step: 2060.0 }) == 1800.0
  expect resting_step(roll, Motion { step: 2072.0 }) == 2700.0
  expect resting_step(roll, Motion { step: -272.0 }) == -900.0
  expect [2060.0, 2072.0, -272.0].map(step => pose_under(roll, step)?.step else -1)
    == [1800, 2700, 2700]
}

test "a slab falls back about its corner as a pendulum would" {
  // Lying down, its center is 1,118 mm from the corner and 63.4° short of being over it.
  (reach, short) = (1_250_000.0.sqrt(), 2.0.atan())
  inertia = 5_000_000.0 / 12.0 + reach * reach
  var angle = 30.0.to_radians(), rate = 0.0
  for _ in 0..40_000 {
    rate -= (9810.0 * reach * (short - angle).sin() / inertia + 0.4 * rate) * 0.00001
    angle += rate * 0.00001
  }

  fallen = Motion { step: 1200.0 }.after(rolling.roll(Sculpture(slab())), 0.4)
  expect ((fallen.step - 900.0) / 10.0).is_near(angle.to_degrees(), 0.1)
}

test "a nudge has the energy to sway a half disc by 12°" {
  // Its center rises by 424.4 mm × (1 - cos 12°), which is 9.27 mm.
  nudged = Motion { step: 1800.0 }.nudged(rolling.roll(Sculpture(half_disc())), :right)
  expect (nudged.speed * nudged.speed / (2.0 * 9810.0)).is_near(9.27, 0.01)
}

fn from_both_sides(piece: Sculpture, along: Along) -> (Roll, Roll) {
  behind = Sculpture(mirrored(piece.design))
  (rolling.roll(piece, site: Site { along }), rolling.roll(behind, site: Site { along: -along }))
}

test "seen from behind, a piece has the same poses and sways in the same time" (
  seed: u16,
  along: Along,
) {
  set_time_limit(120s)
  (front, back) = from_both_sides(sketch(seed), each(0, along))
  expect back.poses.size == front.poses.size
  for pose in front.poses {
    twin = Pose {
      step: (3600 - pose.step) % 3600,
      left_reach: pose.right_reach,
      right_reach: pose.left_reach,
    }

    expect back.poses.has(twin)
    expect (period(back, twin) else 0.0).is_near(period(front, pose) else 0.0, 0.01)
  }
}

test "seen from behind, a nudged piece moves in the same way" (
  seed: u16,
  side: Side,
  along: Along,
) {
  set_time_limit(120s)
  (front, back) = from_both_sides(sketch(seed), each(0, along))
  for pose in front.poses {
    seen = Motion { step: F64(pose.step) }.nudged(front, side).after(front, 0.5)
    twin = Motion { step: F64(3600 - pose.step) }.nudged(
      back,
      if side == :left { :right } else { :left },
    )
    expect twin.after(back, 0.5).step.is_near(3600.0 - seen.step, 0.01)
  }
}

test "one nudge never tips a resting piece" {
  roll = rolling.roll(Sculpture(each(slab(), half_disc())))
  for pose in roll.poses {
    for side in Side.all {
      nudged = Motion { step: F64(pose.step) }.nudged(roll, side)
      expect nudged.speed * F64(side.sign) > 0.0
      expect resting_step(roll, nudged) == F64(pose.step)
    }
  }
}

test "nor does it on any slope" (seed: u16, along: Along, side: Side) {
  set_time_limit(120s)
  roll = rolling.roll(sketch(seed), site: Site { along })
  for pose in roll.poses {
    var motion = Motion { step: F64(pose.step) }.nudged(roll, side)
    for _ in 0..40 {
      motion = motion.after(roll, 0.1)
      expect F64(pose.step - pose.left_reach) < motion.step < F64(pose.step + pose.right_reach)
    }
  }
}

test "a nudge has too little energy to reach the tipping point on either side" (
  seed: u16,
  along: Along,
) {
  set_time_limit(120s)
  roll = rolling.roll(sketch(seed), site: Site { along: each(0, along) })
  for pose in roll.poses {
    crests = [pose.step - pose.left_reach, pose.step + pose.right_reach]
    for side in Side.all {
      speed = Motion { step: F64(pose.step) }.nudged(roll, side).speed
      highest = roll.level(pose.step) + speed * speed / (2.0 * 9810.0)
      expect crests.all(crest => highest < roll.level(crest))
    }
  }
}

// How high the center of mass could climb with all of the piece's energy.
fn highest_reach(roll: Roll, motion: Motion) -> F64 {
  (whole, part) = (motion.step.floor().to_int_clamped(), motion.step - motion.step.floor())
  (low, high) = (roll.level(whole), roll.level(whole + 1))
  low + (high - low) * part + motion.speed * motion.speed / (2.0 * 9810.0)
}

test "a piece never gains energy as it moves" (seed: u16, offset: i8, speed: i8, along: Along) {
  set_time_limit(120s)
  roll = rolling.roll(sketch(seed), site: Site { along: each(0, along) })
  for pose in roll.poses {
    var motion = Motion { step: F64(pose.step) + F64(offset) / 8.0, speed: F64(speed) }
    for _ in 0..300 {
      before = highest_reach(roll, motion)
      motion = motion.after(roll, 0.001)
      expect highest_reach(roll, motion) <= before + 0.000000001
    }
  }
}

test "a sliver that's accepted at all can be nudged without its motion going wild" {
  set_time_limit(120s)
  var rng = random.new(1), tried = 0
  for _ in 0..600 {
    outline = List.filled_by(4, _ => {
      x = rng.between(-700, 700)
      curve.Knot { at: Point { x, y: x / 3 + rng.between(-1, 1) }, is_corner: rng.chance(0.7) }
    })

    roll = rolling.roll(Sculpture(Design { outline }) catch _ { continue })
    tried += 1
    for pose in roll.poses {
      swung = Motion { step: F64(pose.step) }.nudged(roll, :right).after(roll, 0.1)
      expect pose_under(roll, swung.step) == pose
    }
  }

  expect tried >= 100
}

test "a block that all but overhangs its foot is still standing after a nudge away from that side" {
  block = Design {
    outline: [corner(-400, -1000), corner(0, -1000), corner(360, 1000), corner(-40, 1000)],
  }

  roll = rolling.roll(Sculpture(block))
  expect resting_step(roll, Motion { step: 1800.0 }.nudged(roll, :left)) == 1800.0
}

test "a wide block is rocked as far by a nudge to the left as by one to the right" {
  roll = rolling.roll(Sculpture(Design { outline: box(-1000, 0, 1000, 400) }))
  swings =
    Side.all.map(side => Motion { step: 1800.0 }.nudged(roll, side).after(roll, 0.2).step - 1800.0)
  expect swings[1] > 50.0 and swings[0].is_near(-swings[1], 0.01)
}

test "a pose that's a fraction of a degree from tipping is kept, whether it's left alone or nudged" {
  block = Design { outline: [corner(-105, -3), corner(0, 0), corner(102, 99), corner(-3, 99)] }
  roll = rolling.roll(Sculpture(each(block, mirrored(block))))
  pose = roll.home() else panic("a block rests")
  expect min(pose.left_reach, pose.right_reach) == 1
  placed = Motion { step: F64(pose.step) }
  for start in [placed, placed.nudged(roll, :left), placed.nudged(roll, :right)] {
    expect resting_step(roll, start) == F64(pose.step)
  }
}
