// Rolls a sculpture once round on its site, a tenth of a degree at a time. Steps count from plumb:
// step 0 is upside down, step 1800 is upright as drawn, and later steps are farther to the right.
// A height is measured square to the ground, and a level is measured straight up.
import math { tau }
import ./curve { Span }
import ./mass { Moments }
import ./poses { Level, Pose }
import ./sculpture { Sculpture }
import ./siting { Along, Site }
import ./vector { Vector }

pub const steps = 3600
pub const upright = 1800
pub const step_radians = tau / F64(steps)

// This is in millimeters per second squared.
pub const gravity = 9810.0

pub type Height = F64 where it.is_finite()

// The three lists of figures have both ends of the turn.
pub data Roll {
  site: Site,
  outline: List<Span>,
  face: Moments,
  center: Vector,
  gyration_squared: F64,
  kilograms: F64,
  thickness: Int,
  heights: List<Height>,
  travels: List<F64>,
  levels: List<Level>,
  poses: List<Pose>,
}

pub fn roll(piece: Sculpture, site: Site = Site {}) -> Roll {
  claim result.levels.size == 3601 and result.poses == poses.find(result.levels)
  claim result.site == site

  outline = curve.spans(piece.design.outline)
  moments = mass.of_design(piece.design)
  center = moments.center()
  heights = List.filled_by(
    steps + 1,
    step => height_above_ground(outline, center, F64(step % steps), site.along),
  )
  travels = travels_by(heights)
  levels = List.filled_by(steps + 1, step => level_of(heights[step], travels[step], site.along))
  Roll {
    site,
    outline,
    face: mass.of_face(piece.design),
    center,
    gyration_squared: moments.gyration_squared(),
    kilograms: mass.kilograms(piece.design),
    thickness: piece.design.thickness,
    poses: poses.find(levels),
    heights,
    travels,
    levels,
  }
}

// The piece turns about its contact, so a step moves its center along by its height times the
// angle.
pub fn stride(from: Height, to: Height) -> F64 { (from + to) / 2.0 * step_radians }

fn travels_by(heights: [Height]) -> List<F64> {
  var travels: List<F64> = [0.0]
  for step in 0..steps {
    travels.push(travels[step] + stride(heights[step], heights[step + 1]))
  }

  travels.map(travel => travel - travels[upright])
}

// The level of a place that's so high above the ground, and so far along it to the right.
pub fn level_of(height: Height, travel: F64, along: Along) -> Level {
  height * siting.radians(along).cos() - travel * siting.radians(along).sin()
}

// The same piece, cut from another plate. Its pockets deepen with it, so its center stays put.
pub fn Roll.in_plate(self, thickness: Int) -> Roll {
  Roll { ..self, thickness, kilograms: @kilograms * F64(thickness) / F64(@thickness) }
}

pub fn degrees(step_count: F64) -> F64 { step_count * 360.0 / F64(steps) }
pub fn lean_at(step: F64) -> F64 { degrees(step - F64(upright)) }
pub fn step_at(lean: Int) -> Int { upright + lean * steps / 360 }

// The directions, on the drawing, that face right and up once the piece has rolled to this step.
pub fn right_at(step: F64) -> Vector { Vector.unit(lean_at(step).to_radians()) }
pub fn up_at(step: F64) -> Vector { right_at(step + F64(steps / 4)) }

// The step at which level ground would meet the piece as this slope does.
pub fn against_ground(step: F64, along: Along) -> F64 { step - F64(along) }

// The place on the drawing that touches the ground.
pub fn contact(outline: [Span], step: F64, along: Along) -> Vector {
  curve.farthest(outline, -up_at(against_ground(step, along)))
}

// How far above the ground a place on the drawing is.
pub fn height_above_ground(outline: [Span], place: Vector, step: F64, along: Along) -> Height {
  (place - contact(outline, step, along)).dot(up_at(against_ground(step, along)))
}

pub fn Roll.height(self, step: F64) -> F64 {
  height_above_ground(@outline, @center, step, @site.along)
}

// How tall the whole piece stands.
pub fn Roll.stature(self, step: F64) -> F64 { @height(step) + @height(step + F64(upright)) }

// The level of the center of mass at a step of any turn.
pub fn Roll.level(self, step: Int) -> F64 { continued(@levels, step) }

// Each turn goes on from where the one before it ended.
fn continued(figures: [F64], step: Int) -> F64 {
  figures[step.floor_mod(steps)] + F64(step.floor_div(steps)) * (figures[steps] - figures[0])
}

// How fast the center of mass rises over the next step, in millimeters per radian. That's also how
// far it is to the left of the contact, so it's the lever by which gravity turns the piece back.
pub fn Roll.lever(self, step: Int) -> F64 { rate(@levels, step) }

// The same distance to the contact, but measured along the ground.
pub fn Roll.setback(self, step: Int) -> F64 { rate(@heights, step) }

fn rate(figures: [F64], step: Int) -> F64 {
  at = step.floor_mod(steps)
  (figures[at + 1] - figures[at]) / step_radians
}

// How far the center of mass has moved to the right, along the ground, since the piece was upright.
pub fn Roll.travel(self, step: F64) -> F64 {
  whole = step.floor().to_int_clamped()
  (from, to) = (continued(@travels, whole), continued(@travels, whole + 1))
  from + (to - from) * (step - F64(whole))
}

// The resting pose that is nearest to upright.
pub fn Roll.home(self) -> Pose? {
  claim (result is none) == @poses.is_empty()
  claim if result is some(home) {
    @poses.has(home)
      and every pose in @poses { (home.step - 1800).abs() <= (pose.step - 1800).abs() }
  }

  @poses.min_by(pose => (pose.step - upright).abs())
}

// A slope across and a gust never change a pose.
pub proof fn poses_ignore_the_face(piece: Sculpture, one: Site, other: Site) {
  require one.along == other.along

  claim if roll(piece, site: one) returns first and roll(piece, site: other) returns second {
    first.poses == second.poses
  }
}
