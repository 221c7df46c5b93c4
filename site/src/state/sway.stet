// How the piece in the park is moving.
import ../rules/poses { Side }
import ../rules/rocking { Motion, Run }
import ../rules/rolling
import ./grounds
import ./studio

var motion = Motion { step: home_step() }
var is_moving = false
var descent = Run { top: rolling.upright }
pub var is_held = false

pub live step = @motion.step

// The pose that the piece is in, or is swaying about.
pub live pose = rocking.pose_under(studio.roll, @step)

// On a slope, a piece that's still without a pose has only been stopped by the park.
pub live is_stopped_runaway = grounds.along != 0 and not @is_moving and @pose is none

// A new shape has a new balance to find.
task wake {
  restart on studio.piece

  set_off()
}

// The piece is set down afresh on a new slope, since a sudden tilt could throw it over.
task follow_slope {
  restart on grounds.along

  stand_up()
}

// The page opens with a sway, to show what the piece is for.
task greet {
  if not Window.matches_media("(prefers-reduced-motion: reduce)") { nudge(:right) }
}

task move {
  run while @is_moving and not @is_held

  var last_frame = await Window.next_frame()
  loop {
    now = await Window.next_frame()

    // A hidden tab gets no frames, so the gap is limited.
    @motion = @motion.after(studio.roll, min(now - last_frame, 100.0) / 1000.0)
    last_frame = now
    if @descent.stop_for(studio.roll, whole_step()) is some(stop) {
      @motion = Motion { step: F64(stop) }
      @is_moving = false
    } else if @motion.settled(studio.roll) is some(still) {
      @motion = still
      @is_moving = false
    }
  }
}

pub fn nudge(side: Side) {
  @motion = @motion.nudged(studio.roll, side)
  set_off()
}

// A piece that's already moving is still on the same run.
fn set_off() {
  if not @is_moving { @descent = Run { top: whole_step() } }
  @is_moving = true
}

fn whole_step() -> Int { @step.round().to_int_clamped() }

pub fn hold(at: F64) {
  place(at)
  @is_held = true
}

pub fn release() { @is_held = false }

pub fn place(at: F64) {
  @motion = Motion { step: at }
  @descent = Run { top: whole_step() }
  @is_moving = true
}

pub fn stand_up() { place(home_step()) }

fn home_step() -> F64 { F64(studio.roll.home()?.step else rolling.upright) }
