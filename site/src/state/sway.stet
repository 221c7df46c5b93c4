// How the piece in the park is moving.
import ../rules/poses { Side }
import ../rules/rocking { Motion }
import ../rules/rolling
import ./grounds
import ./studio

var motion = Motion { step: home_step() }
var is_moving = false
pub var is_held = false

pub live step = @motion.step

// The pose that the piece is in, or is swaying about.
pub live pose = rocking.pose_under(studio.roll, @step)

// A new shape has a new balance to find.
task wake {
  restart on studio.piece

  @is_moving = true
}

// The piece is set down afresh on a new slope, since a sudden tilt could throw it over.
task follow_slope {
  restart on grounds.along

  stand_up()
}

// The page opens with a sway, to show what the piece is for.
task greet {
  if not Window.matches_media("(prefers-reduced-motion: reduce)") { nudge(:right) }
}

task move {
  run while @is_moving and not @is_held

  var last_frame = await Window.next_frame()
  loop {
    now = await Window.next_frame()

    // A hidden tab gets no frames, so the gap is limited.
    @motion = @motion.after(studio.roll, min(now - last_frame, 100.0) / 1000.0)
    last_frame = now
    if @motion.settled(studio.roll) is some(still) {
      @motion = still
      @is_moving = false
    }
  }
}

pub fn nudge(side: Side) {
  @motion = @motion.nudged(studio.roll, side)
  @is_moving = true
}

pub fn hold(at: F64) {
  place(at)
  @is_held = true
}

pub fn release() { @is_held = false }

pub fn place(at: F64) {
  @motion = Motion { step: at }
  @is_moving = true
}

pub fn stand_up() { place(home_step()) }

fn home_step() -> F64 { F64(studio.roll.home()?.step else rolling.upright) }
