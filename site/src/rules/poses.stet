// Finds resting poses and tipping points. All that this module knows of a shape is `heights`: how
// high its center of mass is at each equal step of one full turn, rolling to the right.

pub type Height = F64 where it.is_finite()

pub table Side | sign: Int {
  left         | -1
  right        | 1
}

// A resting pose, with the number of steps from it to the tipping point on each side.
pub data Pose { step: Int, left_reach: Int, right_reach: Int }

pub fn Pose.reach(self, side: Side) -> Int {
  if side == :left { @left_reach } else { @right_reach }
}

// A step before the first or after the last belongs to the next turn round.
pub fn height_at(heights: [Height], step: Int) -> Height {
  require heights.size > 0

  heights[step.floor_mod(heights.size)]
}

// Whether a small roll either way raises the center of mass. If the bottom of a dip falls midway
// between two steps, they tie, and the first of them stands for it. A longer level stretch isn't
// stable, since nothing there would bring the shape back.
pub fn is_stable(heights: [Height], step: Int) -> Bool {
  require heights.size > 0

  here = height_at(heights, step)
  next = height_at(heights, step + 1)
  rises_to_right = next > here or (next == here and height_at(heights, step + 2) > here)
  height_at(heights, step - 1) > here and rises_to_right
}

// Whether the center of mass drops in the step that follows a roll of `distance` steps.
fn drops_after(heights: [Height], from: Int, side: Side, distance: Int) -> Bool {
  require heights.size > 0

  step = from + side.sign * distance
  height_at(heights, step + side.sign) < height_at(heights, step)
}

// A tipping point is the first place beyond which the center of mass drops.
spec fn tips_at(heights: [Height], from: Int, side: Side, reach: Int) -> Bool {
  0 <= from < heights.size
    and 0 <= reach < heights.size
    and drops_after(heights, from, side, reach)
    and every distance in 0..reach { not drops_after(heights, from, side, distance) }
}

fn steps_to_tip(heights: [Height], from: Int, side: Side) -> Int {
  proved require 0 <= from < heights.size and is_stable(heights, from)
  claim tips_at(heights, from, side, result)

  for distance in 0..heights.size {
    if drops_after(heights, from, side, distance) { return distance }
  }

  panic("a height that has risen must drop again within one turn")
}

pub fn find(heights: [Height]) -> List<Pose> {
  // Only stable poses are listed, and none is left out.
  claim every pose in result {
    0 <= pose.step < heights.size and is_stable(heights, pose.step)
  }

  claim every step in 0..heights.size {
    if is_stable(heights, step) {
      any pose in result { pose.step == step }
    }
  }

  // They are in rolling order, and no dip is listed twice, even by two steps that are neighbors.
  claim every later in 0..result.size {
    every earlier in 0..later {
      2 <= result[later].step - result[earlier].step <= heights.size - 2
    }
  }

  // Nobody is told that the shape will stay where it could roll downhill.
  claim every pose in result {
    height_at(heights, pose.step - 1) >= height_at(heights, pose.step)
      and height_at(heights, pose.step + 1) >= height_at(heights, pose.step)
  }

  claim every pose in result {
    tips_at(heights, pose.step, :left, pose.left_reach)
      and tips_at(heights, pose.step, :right, pose.right_reach)
  }

  var poses = List<Pose>()
  for step in 0..heights.size {
    invariant every pose in poses { 0 <= pose.step < step and is_stable(heights, pose.step) }
    invariant every later in 0..poses.size {
      every earlier in 0..later { poses[earlier].step < poses[later].step }
    }

    if is_stable(heights, step) {
      left_reach = steps_to_tip(heights, step, :left)
      right_reach = steps_to_tip(heights, step, :right)
      poses.push(Pose { step, left_reach, right_reach })
    }
  }

  poses
}
