// The piece on the ground of its site, where it can be nudged, or rolled by hand and let go.
import icons { Icon }
import ../rules/figures
import ../rules/rolling
import ../rules/siting
import ../rules/vector { Vector }
import ../state/grounds
import ../state/studio
import ../state/sway
import ./marks { CenterMark }
import ./scenery { Backdrop, Landmarks }

const scene_width = 7600.0

// The view follows the piece once it has rolled this far from the middle.
const slack = 1500.0

pub view Park() {
  <section class="panel park" aria-labelledby="park-title">
    <header>
      <h2 id="park-title">"In the park"</h2>
      <button class="small" on.click={sway.nudge(:left)}>
        <Icon name={icons.arrow_left}/>"Nudge left"
      </button>
      <button class="small" on.click={sway.nudge(:right)}>
        "Nudge right"<Icon name={icons.arrow_right}/>
      </button>
      <button class="small" on.click={sway.stand_up()}>"Stand it up"</button>
    </header>
    <div class="stage">
      <Scene/>
      <p id="lean-now">{figures.lean(rolling.lean_at(sway.step))}</p>
      <p class="invitation">
        if sway.is_stopped_runaway {
          "Stopped here, or it would roll on"
        } else {
          "Drag it over, and let go"
        }
      </p>
    </div>
  </section>
}

view Scene() {
  var grip: (F64, F64)? = none

  // The piece is placed as if the ground were level, and then the two are tilted together.
  live tilt = siting.degrees(grounds.along)
  live grounded = rolling.against_ground(sway.step, grounds.along)

  live plate = figures.plate_path(studio.piece.design)
  live center = Vector { x: studio.roll.travel(sway.step), y: studio.roll.height(sway.step) }
  live contact = (
    rolling.contact(studio.roll.outline, sway.step, grounds.along) - studio.roll.center
  ).dot(rolling.right_at(@grounded))
  live camera = @center.x - @center.x.clamp(-slack, slack)

  // A large piece is seen from farther off, so that it fits however it lies.
  live tallest =
    List.filled_by(18, i => studio.roll.stature(F64(i * 100 + grounds.along))).max() else 0.0
  live zoom = min(1.0, 2850.0 / @tallest)

  fn roll_by_hand(event: PointerEvent) {
    (from_x, from_step) = @grip else return
    sway.hold(from_step + (event.x - from_x) / event.width * 2700.0)
  }

  fn let_go() {
    @grip = none
    sway.release()
  }

  <svg
    id="park"
    viewBox="{-scene_width / 2.0} -3000 {scene_width} 3350"
    role="img"
    aria-label="The sculpture on {if grounds.along == 0 { "level" } else { "sloping" }} ground, beside a visitor"
    class.held={@grip is not none}
    on.pointerdown={
      if event.button != 0 { return }
      @grip = (event.x, sway.step)
      roll_by_hand(event)
    }
    on.pointermove={roll_by_hand(event)}
    on.pointerup={let_go()}
    on.pointercancel={let_go()}
  >
    <Backdrop tilt={@tilt}/>
    <linearGradient id="patina" x2="0.6" y2="1">
      <stop offset="0" stop-color="#7e3517"/>
      <stop offset="0.55" stop-color="#b4552a"/>
      <stop offset="1" stop-color="#d27c42"/>
    </linearGradient>
    <g transform="rotate({@tilt}) scale({@zoom}) translate({-@camera} 0)">
      <Landmarks near={@camera} tilt={@tilt}/>
      <ellipse class="shadow" cx={@center.x} cy="20" rx="750" ry="45"/>
      <g id="rolled" transform="scale(1 -1) translate({figures.pair(@center)})">
        <path
          class="plate"
          d={@plate}
          transform="rotate({0.0 - rolling.lean_at(@grounded)}) translate({figures.pair(-studio.roll.center)})"
        />
        <line class="plumb" y2={-@center.y / @tilt.to_radians().cos()} transform="rotate({@tilt})"/>
        <path class="contact" d="M {@contact} {-@center.y} l -60 -105 h 120 Z"/>
        <g transform="scale(1.5)"><CenterMark at={Vector {}}/></g>
      </g>
    </g>
  </svg>
}
