// Finds resting poses and tipping points. All that this module knows of a shape is `heights`: how
// high its center of mass is at each equal step of one full turn, rolling to the right.

pub type Height = F64 where it.is_finite()

pub table Side | sign: Int {
  left         | -1
  right        | 1
}

// A resting pose, with the number of steps from it to the tipping point on each side.
pub data Pose { step: Int, left_reach: Int, right_reach: Int }

pub fn Pose.reach(self, side: Side) -> Int {
  if side == :left { @left_reach } else { @right_reach }
}

// A step before the first or after the last belongs to the next turn round.
pub fn height_at(heights: [Height], step: Int) -> Height {
  require heights.size > 0

  heights[step.floor_mod(heights.size)]
}

// The claims below are written with these three, which share nothing with the code that they judge.
spec fn level(heights: [Height], step: Int) -> F64 {
  require heights.size > 0

  heights[step.floor_mod(heights.size)]
}

// A roll of one step either way raises the center of mass. To the right, it may take two.
spec fn is_dip(heights: [Height], step: Int) -> Bool {
  0 <= step < heights.size
    and level(heights, step - 1) > heights[step]
    and level(heights, step + 1) >= heights[step]
    and (level(heights, step + 1) > heights[step] or level(heights, step + 2) > heights[step])
}

// A tipping point is the first place beyond which the center of mass drops. `way` is -1 or 1.
spec fn tips_at(heights: [Height], from: Int, way: Int, reach: Int) -> Bool {
  0 <= reach < heights.size
    and level(heights, from + way * (reach + 1)) < level(heights, from + way * reach)
    and every done in 0..reach {
      level(heights, from + way * (done + 1)) >= level(heights, from + way * done)
    }
}

// Whether a small roll either way raises the center of mass. If the bottom of a dip falls midway
// between two steps, they tie, and the first of them stands for it. A longer level stretch isn't
// stable, since nothing there would bring the shape back.
pub fn is_stable(heights: [Height], step: Int) -> Bool {
  require heights.size > 0
  claim result == is_dip(heights, step.floor_mod(heights.size))

  here = height_at(heights, step)
  next = height_at(heights, step + 1)
  rises_to_right = next > here or (next == here and height_at(heights, step + 2) > here)
  height_at(heights, step - 1) > here and rises_to_right
}

// Whether the center of mass drops in the step that follows a roll of `distance` steps.
fn drops_after(heights: [Height], from: Int, side: Side, distance: Int) -> Bool {
  require heights.size > 0

  step = from + side.sign * distance
  height_at(heights, step + side.sign) < height_at(heights, step)
}

fn steps_to_tip(heights: [Height], from: Int, side: Side) -> Int {
  proved require is_dip(heights, from)
  spec way = if side == :left { -1 } else { 1 }
  claim never panics
  claim tips_at(heights, from, way, result)
  claim level(heights, from + way * result) > heights[from]

  for distance in 0..heights.size {
    invariant level(heights, from + way * distance) >= heights[from]
    invariant distance < 2 or level(heights, from + way * distance) > heights[from]

    if drops_after(heights, from, side, distance) { return distance }
  }

  panic("a height that has risen must drop again within one turn")
}

pub fn find(heights: [Height]) -> List<Pose> {
  // Only stable poses are listed, and none is left out.
  claim every pose in result { is_dip(heights, pose.step) }
  claim every step in 0..heights.size {
    if is_dip(heights, step) {
      any pose in result { pose.step == step }
    }
  }

  // They are in rolling order, and no dip is listed twice, even by two steps that are neighbors.
  claim every later in 0..result.size {
    every earlier in 0..later {
      2 <= result[later].step - result[earlier].step <= heights.size - 2
    }
  }

  claim every pose in result {
    tips_at(heights, pose.step, -1, pose.left_reach)
      and tips_at(heights, pose.step, 1, pose.right_reach)
  }

  // Nobody is told that the shape will stay where it could roll downhill, or be tipped without
  // being lifted.
  claim every pose in result {
    level(heights, pose.step - 1) >= level(heights, pose.step)
      and level(heights, pose.step + 1) >= level(heights, pose.step)
  }

  claim every pose in result {
    level(heights, pose.step - pose.left_reach) > level(heights, pose.step)
      and level(heights, pose.step + pose.right_reach) > level(heights, pose.step)
  }

  var poses = List<Pose>()
  for step in 0..heights.size {
    invariant every pose in poses { pose.step < step and is_dip(heights, pose.step) }
    invariant every later in 0..poses.size {
      every earlier in 0..later { poses[earlier].step < poses[later].step }
    }

    if is_stable(heights, step) {
      left_reach = steps_to_tip(heights, step, :left)
      right_reach = steps_to_tip(heights, step, :right)
      poses.push(Pose { step, left_reach, right_reach })
    }
  }

  poses
}
