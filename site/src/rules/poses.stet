// Finds resting poses and tipping points. All that this module knows of a shape is `levels`: how
// high its center of mass is at each equal step of one full turn, rolling to the right. They
// include both ends of the turn, which differ on a slope. Every other turn rises and falls as this
// one does.

// This is measured straight up, in millimeters.
pub type Level = F64 where it.is_finite()

pub table Side | sign: Int {
  left         | -1
  right        | 1
}

// A resting pose, with the number of steps from it to the tipping point on each side.
pub data Pose { step: Int, left_reach: Int, right_reach: Int }

pub fn Pose.reach(self, side: Side) -> Int {
  if side == :left { @left_reach } else { @right_reach }
}

// The claims below are written with these three, which share nothing with the code that they judge.
// `way` is -1 or 1. This is 1 if a roll of one step raises the center of mass, and -1 if it drops
// it.
spec fn climb(levels: [Level], from: Int, way: Int) -> Int {
  require levels.size > 1

  left = (if way < 0 { from - 1 } else { from }).floor_mod(levels.size - 1)
  if levels[left + 1] > levels[left] {
    way
  } else if levels[left + 1] < levels[left] {
    -way
  } else {
    0
  }
}

// A roll of one step either way raises the center of mass. To the right, it may take two.
spec fn is_dip(levels: [Level], step: Int) -> Bool {
  0 <= step < levels.size - 1
    and climb(levels, step, -1) > 0
    and climb(levels, step, 1) >= 0
    and (climb(levels, step, 1) > 0 or climb(levels, step + 1, 1) > 0)
}

// A tipping point is the first place beyond which the center of mass drops.
spec fn tips_at(levels: [Level], from: Int, way: Int, reach: Int) -> Bool {
  0 <= reach < levels.size - 1
    and climb(levels, from + way * reach, way) < 0
    and every done in 0..reach { climb(levels, from + way * done, way) >= 0 }
}

// The levels before and after a roll of one step.
inline fn one_step(levels: [Level], from: Int, side: Side) -> (Level, Level) {
  require levels.size > 1

  left = (if side == :left { from - 1 } else { from }).floor_mod(levels.size - 1)
  if side == :left { (levels[left + 1], levels[left]) } else { (levels[left], levels[left + 1]) }
}

fn rises(levels: [Level], from: Int, side: Side) -> Bool {
  require levels.size > 1

  (before, after) = one_step(levels, from, side)
  after > before
}

inline fn drops(levels: [Level], from: Int, side: Side) -> Bool {
  require levels.size > 1

  (before, after) = one_step(levels, from, side)
  after < before
}

// Whether a small roll either way raises the center of mass. If the bottom of a dip falls midway
// between two steps, they tie, and the first of them stands for it. A longer level stretch isn't
// stable, since nothing there would bring the shape back.
pub fn is_stable(levels: [Level], step: Int) -> Bool {
  require levels.size > 1
  claim result == is_dip(levels, step.floor_mod(levels.size - 1))

  rises(levels, step, :left)
    and not drops(levels, step, :right)
    and (rises(levels, step, :right) or rises(levels, step + 1, :right))
}

fn steps_to_tip(levels: [Level], from: Int, side: Side) -> Int {
  proved require is_dip(levels, from)
  spec way = if side == :left { -1 } else { 1 }
  claim never panics
  claim tips_at(levels, from, way, result)

  for distance in 0..levels.size - 1 {
    invariant every done in 0..distance { climb(levels, from + way * done, way) >= 0 }

    if drops(levels, from + side.sign * distance, side) { return distance }
  }

  // The last two steps of a turn lead into the dip from its other side.
  prove climb(levels, from + way * (levels.size - 2), way) == climb(levels, from - way, way)
  prove climb(levels, from + way * (levels.size - 3), way) == climb(levels, from - 2 * way, way)
  prove climb(levels, from - way, way) < 0 or climb(levels, from - 2 * way, way) < 0
  panic("within one turn, it must drop into the same dip again")
}

pub fn find(levels: [Level]) -> List<Pose> {
  // Only stable poses are listed, and none is left out.
  claim every pose in result { is_dip(levels, pose.step) }
  claim every step in 0..levels.size - 1 {
    if is_dip(levels, step) {
      any pose in result { pose.step == step }
    }
  }

  // They are in rolling order, and no dip is listed twice, even by two steps that are neighbors.
  claim every later in 0..result.size {
    every earlier in 0..later {
      2 <= result[later].step - result[earlier].step <= (levels.size - 1) - 2
    }
  }

  claim every pose in result {
    tips_at(levels, pose.step, -1, pose.left_reach)
      and tips_at(levels, pose.step, 1, pose.right_reach)
  }

  // Nobody is told that the shape will stay where it could roll downhill, or be tipped without
  // being lifted.
  claim every pose in result {
    climb(levels, pose.step, -1) >= 0 and climb(levels, pose.step, 1) >= 0
  }

  claim every pose in result {
    (any done in 0..pose.left_reach { climb(levels, pose.step - done, -1) > 0 })
      and any done in 0..pose.right_reach { climb(levels, pose.step + done, 1) > 0 }
  }

  var poses = List<Pose>()
  for step in 0..levels.size - 1 {
    invariant every pose in poses { pose.step < step and is_dip(levels, pose.step) }
    invariant every later in 0..poses.size {
      every earlier in 0..later { poses[earlier].step < poses[later].step }
    }

    if is_stable(levels, step) {
      left_reach = steps_to_tip(levels, step, :left)
      right_reach = steps_to_tip(levels, step, :right)
      poses.push(Pose { step, left_reach, right_reach })
    }
  }

  poses
}
