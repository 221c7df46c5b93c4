// The level of the center of mass through one turn, so a slope's downhill end is lower. Dips are
// resting poses, and crests are tipping points. The chart is also a slider that rolls the piece.
import ../rules/figures
import ../rules/rocking
import ../rules/rolling { steps }
import ../state/studio
import ../state/sway

const turn_labels = ["upside down", "90° left", "upright", "90° right", "upside down"]

live lowest: F64 = studio.roll.levels.min() else 0.0
live highest: F64 = studio.roll.levels.max() else 0.0
live step_in_turn = sway.step.floor_mod(F64(steps))

// Places on the plot are percentages of its width and height.
fn across(step: F64) -> F64 { (100.0 * step / F64(steps)).round_to(2) }

fn down(level: F64) -> F64 {
  (86.0 - 72.0 * (level - @lowest) / max(@highest - @lowest, 1.0)).round_to(2)
}

pub view Chart() {
  <section class="panel" aria-labelledby="chart-title">
    <header>
      <h2 id="chart-title">"Height of the center of mass"</h2>
      <span class="key"><span class="pose-number"></span>"Rests"</span>
      <span class="key"><span class="crest"></span>"Tips"</span>
    </header>
    <div class="chart">
      <Plot/>
      <div class="turn" aria-hidden="true">
        for i, label in turn_labels key i {
          <span>{label}</span>
        }
      </div>
    </div>
  </section>
}

view Plot() {
  var is_scrubbing = false

  fn scrub(event: PointerEvent) {
    if @is_scrubbing {
      sway.hold((event.x / event.width * F64(steps)).clamp(0.0, F64(steps - 1)))
    }
  }

  fn let_go() {
    @is_scrubbing = false
    sway.release()
  }

  <div
    id="plot"
    role="slider"
    tabindex="0"
    aria-label="Roll the sculpture"
    aria-valuemin="-180"
    aria-valuemax="180"
    aria-valuenow={rolling.lean_at(@step_in_turn).round()}
    on.pointerdown={
      @is_scrubbing = event.button == 0
      scrub(event)
    }
    on.pointermove={scrub(event)}
    on.pointerup={let_go()}
    on.pointercancel={let_go()}
    on.keydown.left.prevent={sway.hold(sway.step - 30.0)}
    on.keydown.right.prevent={sway.hold(sway.step + 30.0)}
    on.keyup={let_go()}
    on.blur={let_go()}
  >
    <Landscape/>
    <span
      class="spot ball"
      style.left="{across(@step_in_turn)}%"
      style.top="{down(rocking.level_between(studio.roll, @step_in_turn))}%"
    ></span>
  </div>
}

view Landscape() {
  live line = List
    .filled_by(steps / 5 + 1, i => i * 5)
    .map(step => "{across(F64(step))},{down(studio.roll.levels[step])}")
    .join(" ")

  <span class="level" style.top="{down(@lowest)}%">"{figures.whole(@lowest)}\u{a0}mm"</span>
  if @highest - @lowest >= 1.0 {
    <span class="level" style.top="{down(@highest)}%">"{figures.whole(@highest)}\u{a0}mm"</span>
  }
  <svg viewBox="0 0 100 100" preserveAspectRatio="none" aria-hidden="true">
    <path class="grid" d="M 0 14 H 100 M 0 86 H 100 M 25 0 V 100 M 50 0 V 100 M 75 0 V 100"/>
    <polygon points="0,100 {@line} 100,100"/>
    <polyline points={@line}/>
  </svg>
  for i, pose in studio.roll.poses key i {
    crest = (pose.step + pose.right_reach) % steps
    <span
      class="spot crest"
      style.left="{across(F64(crest))}%"
      style.top="{down(studio.roll.levels[crest])}%"
    ></span>
    <span
      class="spot pose-number"
      style.left="{across(F64(pose.step))}%"
      style.top="{down(studio.roll.levels[pose.step])}%"
    >
      "{i + 1}"
    </span>
  }
}
