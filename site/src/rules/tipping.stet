// What it would take to tip a sculpture out of a resting pose.
import ./poses { Pose, Side }
import ./rolling { Roll, gravity }
import ./siting

// People push about this far from the ground, in millimeters, or at the top of a lower piece.
const hand_height = 1200.0

pub data Tip { side: Side, step: Int, degrees: F64, lift: F64, joules: F64, newtons: F64 }

pub fn tip(roll: Roll, pose: Pose, side: Side) -> Tip {
  step = pose.step + side.sign * pose.reach(side)
  lift = roll.level(step) - roll.level(pose.step)
  Tip {
    side,
    step,
    degrees: rolling.degrees(F64(pose.reach(side))),
    lift,
    joules: weight_in_newtons(roll) * lift / 1000.0,
    newtons: push_needed(roll, pose.step, side, pose.reach(side)),
  }
}

// The way over that takes the lighter push.
pub fn easiest(roll: Roll, pose: Pose) -> Tip {
  claim identical(result, tip(roll, pose, result.side))
  claim every side: Side { not (tip(roll, pose, side).newtons < result.newtons) }

  (left, right) = (tip(roll, pose, :left), tip(roll, pose, :right))
  if left.newtons < right.newtons { left } else { right }
}

// The hardest push, parallel to the ground, that it takes to roll slowly through this many steps.
pub fn push_needed(roll: Roll, from: Int, side: Side, distance: Int) -> F64 {
  var hardest = 0.0
  for done in 0..distance {
    step = from + side.sign * done
    lever = if side == :right { roll.lever(step) } else { -roll.lever(step - 1) }
    hardest = max(hardest, lever / push_height(roll, step))
  }

  hardest * weight_in_newtons(roll)
}

fn push_height(roll: Roll, step: Int) -> F64 { min(hand_height, roll.stature(F64(step))) }
fn weight_in_newtons(roll: Roll) -> F64 { roll.kilograms * gravity / 1000.0 }

// How far the center of mass is inside the edge of the downhill face. The weight holds the plate up
// by this lever, and pulls it over if it's negative.
pub fn face_lever(roll: Roll, pose: Pose) -> F64 {
  across = siting.radians(roll.site.across)
  F64(roll.thickness) / 2.0 * across.cos() - roll.heights[pose.step] * across.sin()
}

// The moment that it takes to start tilting the plate out of its own plane, in newton-millimeters.
// It only gets easier from there.
pub fn face_hold(roll: Roll, pose: Pose) -> F64 {
  weight_in_newtons(roll) * max(0.0, face_lever(roll, pose))
}

// How much farther the plate can be tilted before it falls on its face.
pub fn face_degrees(roll: Roll, pose: Pose) -> F64 {
  on_level = (F64(roll.thickness) / 2.0).atan2(roll.heights[pose.step]).to_degrees()
  max(0.0, on_level - siting.degrees(roll.site.across))
}

// The push that starts that tilt.
pub fn face_newtons(roll: Roll, pose: Pose) -> F64 {
  face_hold(roll, pose) / push_height(roll, pose.step)
}
