// The drawing, upright and with its weights showing, where its parts are pulled about.
import ../rules/editing { Part, Ring }
import ../rules/figures
import ../rules/picking
import ../rules/rolling
import ../rules/sculpture { half_height, half_width }
import ../rules/vector { Vector }
import ../state/advice
import ../state/grounds
import ../state/height_entry
import ../state/refusals
import ../state/studio
import ./marks { CenterMark }
import ./still_board

const margin = 80
const width = F64(2 * (half_width + margin))
const height = F64(2 * (half_height + margin))

fn place_of(event: PointerEvent) -> Vector {
  scale = width / event.width
  Vector { x: event.x * scale - width / 2.0, y: height / 2.0 - event.y * scale }
}

pub view Board() {
  // A second finger mustn't move or drop what the first one holds.
  var pointer = 0

  fn press(event: PointerEvent) {
    if event.button != 0 or (studio.is_dragging and event.id != @pointer) { return }
    if height_entry.enter_by_press() { return studio.select(none) }

    @pointer = event.id
    pixels = if event.touch { 24.0 } else { 14.0 }
    place = place_of(event)
    match picking.target_at(studio.piece, studio.selection, place, pixels * width / event.width) {
      some(target) => still_board.begin_drag(target, place)
      none => studio.select(none)
    }
  }

  fn cancel() {
    refusals.note(:canceled_press)
    studio.cancel_drag()
  }

  <svg
    id="board"
    viewBox="{-width / 2.0} {-height / 2.0} {width} {height}"
    role="group"
    aria-label="The drawing"
    tabindex="-1"
    on.pointerdown={press(event)}
    on.pointermove={if event.id == @pointer { studio.drag_to(place_of(event)) }}
    on.pointerup={if event.id == @pointer { studio.end_drag() }}
    on.pointercancel={if event.id == @pointer { cancel() }}
  >
    <Paper/>
    <g transform="scale(1 -1)">
      <GroundLine/>
      <path class="steel" d={figures.plate_path(studio.piece.design)}/>
      <Weights/>
      <Suggested/>
      <Refused/>
      <CenterMark at={studio.roll.center}/>
      <Holes/>
      <Handles ring={:outline}/>
    </g>
  </svg>
}

view Paper() {
  <pattern id="squares" width="500" height="500" patternUnits="userSpaceOnUse">
    <path class="fine" d="M 100 0 V 500 M 200 0 V 500 M 300 0 V 500 M 400 0 V 500"/>
    <path class="fine" d="M 0 100 H 500 M 0 200 H 500 M 0 300 H 500 M 0 400 H 500"/>
    <rect class="bold" width="500" height="500"/>
  </pattern>
  <rect
    class="paper"
    x={-half_width}
    y={-half_height}
    width={2 * half_width}
    height={2 * half_height}
  />
  <path class="rule" d="M 900 -1230 v 30 h 500 v -30"/>
  <text x="1150" y="-1125" text-anchor="middle">"0.5\u{a0}m"</text>
}

// Where the ground lies when the piece is in its most upright pose.
view GroundLine() {
  home = studio.roll.home() else return
  contact = rolling.contact(studio.roll.outline, F64(home.step), grounds.along)
  tilt = rolling.lean_at(rolling.against_ground(F64(home.step), grounds.along))

  <g id="ground-line" transform="translate({figures.pair(contact)}) rotate({tilt})">
    <rect class="earth" x="-5000" y="-5000" width="10000" height="5000"/>
    <path class="rule" d="M -5000 0 H 5000"/>
    <text y="120" text-anchor="middle" transform="scale(1 -1)">"the ground, at rest"</text>
  </g>
}

// A hole's points come straight after it, since tabbing through another part would hide them.
view Holes() {
  for i, hole in studio.piece.design.holes key i {
    <Selectable part={:hole(i)} label="Hole {i + 1}">
      <path class="hole" d={figures.ring_path(hole)}/>
    </Selectable>
    if picking.open_rings(studio.selection).has(:hole(i)) { <Handles ring={:hole(i)}/> }
  }
}

view Weights() {
  for i, weight in studio.piece.design.weights key i {
    <Selectable part={:weight(i)} label="Weight {i + 1}">
      <circle
        class="weight {weight.metal.name}"
        cx={weight.at.x}
        cy={weight.at.y}
        r={weight.radius}
      />
    </Selectable>
  }
}

view Handles(ring: Ring) {
  live knots = editing.knots_of(studio.piece.design, ring)

  for i, bud in editing.buds(@knots) key i {
    <path class="bud" d="M {figures.pair(bud)} m -22 0 h 44 m -22 -22 v 44"/>
  }
  for i, knot in @knots key i {
    name = if ring == :outline { "Point" } else { "Hole point" }
    <Selectable part={:knot(ring, i)} label="{name} {i + 1}">
      <rect
        class="knot"
        x={knot.at.x - 28}
        y={knot.at.y - 28}
        width="56"
        height="56"
        rx={if knot.is_corner { 0 } else { 28 }}
      />
    </Selectable>
  }
}

// Tabbing to a part selects it. A press has already chosen its own, which may be another.
view Selectable(part: Part, label: Str, children: view()) {
  // Tab can't be the way to this part's tools, since it would select the parts in between.
  fn go_to_tools() {
    studio.select(part)
    Window.focus("part-tools")
  }

  <g
    class="part"
    role="button"
    tabindex="0"
    aria-label={label}
    aria-pressed={studio.selection == part}
    on.focus={if not studio.is_dragging { studio.select(part) }}
    on.keydown.enter={go_to_tools()}
    on.keydown.space.prevent={go_to_tools()}
  >
    children()
  </g>
}

view Suggested() {
  plan = advice.plan else return

  for i, weight in plan.added key i {
    <circle class="suggested" cx={weight.at.x} cy={weight.at.y} r={weight.radius}/>
  }
}

view Refused() {
  wanted = refusals.current?.wanted else return

  <g class="refused">
    if wanted.outline != studio.piece.design.outline {
      <path d={figures.ring_path(wanted.outline)}/>
    }
    for i, hole in wanted.holes key i {
      if not studio.piece.design.holes.has(hole) { <path d={figures.ring_path(hole)}/> }
    }
    for i, weight in wanted.weights key i {
      if studio.piece.design.weights.has(weight) { continue }
      <circle cx={weight.at.x} cy={weight.at.y} r={weight.radius}/>
    }
  </g>
}
