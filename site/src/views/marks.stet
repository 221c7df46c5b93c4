// Small drawings that several views share.
import ../rules/curve
import ../rules/design { Design }
import ../rules/figures
import ../rules/rolling
import ../rules/siting { Along }
import ../rules/vector { Vector }

// The engineer's quartered circle for a center of mass.
pub view CenterMark(at: Vector) {
  <g class="center-mark" transform="translate({figures.pair(at)})">
    <circle r="46"/>
    <path d="M -46 0 H 46 A 46 46 0 0 1 0 46 V -46 A 46 46 0 0 0 -46 0 Z"/>
  </g>
}

// The design as it stands on the ground at one step of its roll.
pub view Thumbnail(drawn: Design, step: Int = rolling.upright, along: Along = 0) {
  <svg class="thumbnail" viewBox="-1700 -2800 3400 2900" aria-hidden="true">
    <g transform="rotate({siting.degrees(along)})">
      <path
        d={figures.plate_path(drawn)}
        transform={standing(drawn, rolling.against_ground(F64(step), along))}
      />
      <line x1="-1700" x2="1700" y1="30" y2="30"/>
    </g>
  </svg>
}

fn standing(drawn: Design, step: F64) -> Text {
  outline = curve.spans(drawn.outline)
  box = curve.bounds(outline)
  scale = 3000.0 / box.size().length()
  "scale({scale} {-scale}) translate(0 {rolling.height_above_ground(outline, box.middle(), step, 0)})"
    + " rotate({-rolling.lean_at(step)}) translate({figures.pair(-box.middle())})"
}
