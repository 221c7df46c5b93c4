// How a sculpture moves once it's let go, rolling without slipping.
import ./curve
import ./poses { Pose, Side }
import ./rolling { Roll, gravity, step_radians }
import ./siting { Along }

// Speed fades at this rate each second. Real ground varies too much to know, so it's set by eye.
const drag = 0.4
const tick_seconds = 0.001

// Sways are timed at 5° each way.
const sway_steps = 50

// The step goes on counting past a full turn. The speed is that of a sliding mass with the same
// energy, in millimeters per second, so energy is kept as the contact moves along the outline.
pub data Motion { step: F64, speed: F64 = 0.0 }

// The distance that turns the piece's rate of turning into its speed.
fn arm(roll: Roll, step: Int) -> F64 {
  (height, setback) = (height_midway(roll, step), roll.setback(step))
  (roll.gyration_squared + height * height + setback * setback).sqrt()
}

fn height_midway(roll: Roll, step: Int) -> F64 {
  roll.heights[step.floor_mod(rolling.steps)] + roll.setback(step) * 0.5 * step_radians
}

// To the motion, the level runs straight from each step to the next.
pub fn level_between(roll: Roll, step: F64) -> F64 {
  whole = step.floor().to_int_clamped()
  roll.level(whole) + roll.lever(whole) * (step - F64(whole)) * step_radians
}

pub fn Motion.after(self, roll: Roll, seconds: F64) -> Motion {
  ticks = (seconds / tick_seconds).ceil().to_int_clamped()
  var motion = self
  for _ in 0..ticks { motion.tick(roll, seconds / F64(ticks)) }
  motion
}

fn Motion.tick(edit self, roll: Roll, seconds: F64) {
  (from, start) = (@interval(), @step)
  highest = level_between(roll, @step) + @speed * @speed / (2.0 * gravity)
  @speed -= (gravity * roll.lever(from) / arm(roll, from) + drag * @speed) * seconds
  @step += @speed / arm(roll, from) * seconds / step_radians
  @speed *= kept_on_landing(roll, from, @interval())

  // A tick keeps to its first lever even if it passes onto a longer one, which would add energy.
  spare = highest - level_between(roll, @step)
  if spare < 0.0 {
    self = Motion { step: start }
  } else {
    @speed = @speed.clamp(-speed_from_fall(spare), speed_from_fall(spare))
  }
}

// The piece is between this step and the next. On a whole step, that depends on where it's heading.
fn Motion.interval(self) -> Int {
  (if @speed < 0.0 { @step.ceil() - 1.0 } else { @step.floor() }).to_int_clamped()
}

// When a flat side slaps down, the contact jumps, and only the angular momentum about the new
// contact is kept. On a curve the contact doesn't jump, and this is 1.
fn kept_on_landing(roll: Roll, from: Int, to: Int) -> F64 {
  (before, after) = (roll.setback(from), roll.setback(to))
  base = roll.gyration_squared + height_midway(roll, to).powi(2)
  max(0.0, (base + before * after) / ((base + before * before) * (base + after * after)).sqrt())
}

// Where the piece has come to rest, once it moves too little to see.
pub fn Motion.settled(self, roll: Roll) -> Motion? {
  nearest = @step.round().to_int_clamped()
  is_wheel_on_level = roll.poses.is_empty() and roll.site.along == 0
  is_resting = is_wheel_on_level or poses.is_stable(roll.levels, nearest)

  // A flat side chatters by as much speed as it gains in a tick.
  chatter =
    gravity * (roll.lever(nearest) - roll.lever(nearest - 1)) / arm(roll, nearest) * tick_seconds
  if is_resting and @speed.abs() < 5.0 + chatter { Motion { step: F64(nearest) } } else { none }
}

// A run down a slope, from the step farthest uphill that the piece has reached since it set off.
pub data Run { top: Int }

// The park lets a run go a full turn, and stops it at the next resting pose, or upright if there's
// none. This is that step, once the piece has reached it.
pub fn Run.stop_for(edit self, roll: Roll, step: Int) -> Int? {
  spec gone = if roll.site.along < 0 { old @top - step } else { step - old @top }
  claim if roll.site.along != 0 and gone >= 7200 { result is not none }
  claim if roll.site.along == 0 or gone < 3600 { result is none }
  claim if result is some(stop) { 3600 <= (stop - old @top).abs() < 7200 }

  downhill = if roll.site.along < 0 { -1 } else { 1 }
  if roll.site.along == 0 or downhill * (step - @top) < 0 { @top = step }
  to_poses = roll.poses.map(pose => (downhill * (pose.step - @top)).floor_mod(rolling.steps))
  to_upright = (downhill * (rolling.upright - @top)).floor_mod(rolling.steps)
  length = rolling.steps + (to_poses.min() else to_upright)
  if downhill * (step - @top) >= length { @top + downhill * length } else { none }
}

// The pose that the piece would roll down to from this step.
pub fn pose_under(roll: Roll, step: F64) -> Pose? {
  nearest = step.round().to_int_clamped()
  roll.poses.first_where(pose => {
    (nearest - pose.step + pose.left_reach).floor_mod(rolling.steps)
      < pose.left_reach + pose.right_reach
  })
}

// A touch has the energy to sway a resting piece by 12°, or half way to its tipping point. It
// swings back as well, so the tipping point on the other side counts too.
pub fn Motion.nudged(self, roll: Roll, side: Side) -> Motion {
  lift = match pose_under(roll, @step) {
    some(pose) => {
      back: Side = if side == :left { :right } else { :left }
      there = lift_at(roll, pose, side, min(120, pose.reach(side) / 2))
      min(there, lift_at(roll, pose, back, pose.reach(back) / 2))
    }
    none => 1.0
  }

  Motion { ..self, speed: @speed + F64(side.sign) * speed_from_fall(lift) }
}

fn lift_at(roll: Roll, pose: Pose, side: Side, distance: Int) -> F64 {
  roll.level(pose.step + side.sign * distance) - roll.level(pose.step)
}

fn speed_from_fall(drop: F64) -> F64 { (2.0 * gravity * drop).sqrt() }

// Whether the piece stands on a flat side or on two feet, and so can't sway.
pub fn is_planted(outline: [curve.Span], step: Int, along: Along) -> Bool {
  jump =
    rolling.contact(outline, F64(step + 1), along) - rolling.contact(outline, F64(step - 1), along)
  jump.length() > 35.0
}

// The seconds that one sway takes, there and back. A pose with little room gets a smaller sway.
pub fn period(roll: Roll, pose: Pose) -> F64? {
  if is_planted(roll.outline, pose.step, roll.site.along) { return none }
  lift =
    try Side.all.map(side => lift_at(roll, pose, side, min(sway_steps, pose.reach(side) / 2))).min()
  if lift <= 0.0 { return none }
  2.0 * (seconds_to_climb(roll, pose, :left, lift) + seconds_to_climb(roll, pose, :right, lift))
}

// The time from passing through the pose to stopping with the center of mass `lift` higher.
fn seconds_to_climb(roll: Roll, pose: Pose, side: Side, lift: F64) -> F64 {
  var seconds = 0.0
  for done in 0..pose.reach(side) {
    (low, high) = (lift_at(roll, pose, side, done), lift_at(roll, pose, side, done + 1))
    if low >= lift { break }
    share = if high > lift { (lift - low) / (high - low) } else { 1.0 }
    mean_speed = (speed_from_fall(lift - low) + speed_from_fall(max(0.0, lift - high))) / 2.0
    seconds += share * step_radians * arm(roll, pose.step + side.sign * done) / mean_speed
  }

  seconds
}
