// Rolls a sculpture once round on level ground, a tenth of a degree at a time. Step 0 is upside
// down, step 1800 is upright as drawn, and later steps are farther to the right.
import math { tau }
import ./curve { Span }
import ./mass
import ./poses { Height, Pose }
import ./sculpture { Sculpture }
import ./vector { Vector }

pub const steps = 3600
pub const upright = 1800
pub const step_radians = tau / F64(steps)

// This is in millimeters per second squared.
pub const gravity = 9810.0

pub data Roll {
  outline: List<Span>,
  center: Vector,
  gyration_squared: F64,
  kilograms: F64,
  thickness: Int,
  heights: List<Height>,
  poses: List<Pose>,
}

pub fn roll(piece: Sculpture) -> Roll {
  claim result.heights.size == 3600 and result.poses == poses.find(result.heights)

  outline = curve.spans(piece.design.outline)
  moments = mass.of_design(piece.design)
  center = moments.center()
  heights = List.filled_by(steps, step => height_of(outline, center, F64(step)))
  Roll {
    outline,
    center,
    gyration_squared: moments.gyration_squared(),
    kilograms: mass.kilograms(piece.design),
    thickness: piece.design.thickness,
    poses: poses.find(heights),
    heights,
  }
}

pub fn degrees(step_count: F64) -> F64 { step_count * 360.0 / F64(steps) }
pub fn lean_at(step: F64) -> F64 { degrees(step - F64(upright)) }
pub fn step_at(lean: Int) -> Int { upright + lean * steps / 360 }

// The directions, on the drawing, that face right and up once the piece has rolled to this step.
pub fn right_at(step: F64) -> Vector { Vector.unit(lean_at(step).to_radians()) }
pub fn up_at(step: F64) -> Vector { right_at(step + F64(steps / 4)) }

// The place on the drawing that touches the ground.
pub fn contact(outline: [Span], step: F64) -> Vector { curve.farthest(outline, -up_at(step)) }

// How far above the ground a place on the drawing is.
pub fn height_of(outline: [Span], place: Vector, step: F64) -> Height {
  (place - contact(outline, step)).dot(up_at(step))
}

pub fn Roll.height(self, step: F64) -> F64 { height_of(@outline, @center, step) }

// How tall the whole piece stands.
pub fn Roll.stature(self, step: F64) -> F64 { @height(step) + @height(step + F64(upright)) }

// How fast the center of mass rises over the next step, in millimeters per radian. That's also how
// far it is to the left of the contact, so it's the lever by which gravity turns the piece back.
pub fn Roll.slope(self, step: Int) -> F64 {
  (poses.height_at(@heights, step + 1) - poses.height_at(@heights, step)) / step_radians
}

// How far the center of mass has moved to the right since the piece was upright. The piece turns
// about its contact, so each step moves it by its height times the angle.
pub fn Roll.travel(self, step: F64) -> F64 {
  whole = step.floor().to_int_clamped()
  passed = F64(whole.floor_div(steps)) * total(@heights) + total(@heights[..whole.floor_mod(steps)])
  part = (step - F64(whole)) * poses.height_at(@heights, whole)
  (passed + part - total(@heights[..upright])) * step_radians
}

fn total(heights: [Height]) -> F64 { math.sum_of(heights, height => F64(height)) }

// The resting pose that is nearest to upright.
pub fn Roll.home(self) -> Pose? {
  claim (result is none) == @poses.is_empty()
  claim if result is some(home) {
    @poses.has(home)
      and every pose in @poses { (home.step - 1800).abs() <= (pose.step - 1800).abs() }
  }

  @poses.min_by(pose => (pose.step - upright).abs())
}
