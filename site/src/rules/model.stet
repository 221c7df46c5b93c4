// A cutting file for a tabletop model that rests as the full-size piece does.
import ./curve
import ./design { Design, Weight }
import ./figures
import ./vector { Vector }

// Densities are in kilograms per cubic meter.
pub table Sheet | label: Str      | density: F64 {
  plywood       | "Birch plywood" | 680.0
  acrylic       | "Acrylic"       | 1190.0
  aluminum      | "Aluminum"      | 2700.0
}

pub table Scale | ratio: F64 {
  fifth         | 5.0
  tenth         | 10.0
  twentieth     | 20.0
}

pub data Model { sheet: Sheet = :plywood, scale: Scale = :tenth }

// The blank border of the file, in millimeters.
const border = 5.0

pub fn Model.size(self, drawn: Design) -> Vector {
  curve.bounds(curve.spans(drawn.outline)).size() / @scale.ratio
}

pub fn Model.thickness(self, drawn: Design) -> F64 { F64(drawn.thickness) / @scale.ratio }

// Metal counts for far more in a light sheet than in steel, so a weight can't just be scaled down.
// It becomes a steel rod through the model, which adds the same share of the whole mass.
pub fn Model.rod_diameter(self, weight: Weight) -> F64 {
  rod_excess = design.steel_density / @sheet.density - 1.0
  2.0 * F64(weight.radius) * (weight.metal.excess() / rod_excess).sqrt() / @scale.ratio
}

pub fn Model.instructions(self, drawn: Design) -> Text {
  size = @size(drawn)
  cut = "Cut it {figures.whole(size.x)} × {figures.whole(size.y)} mm, from sheet {@thickness(drawn).to_fixed(1)} mm thick."
  if drawn.weights.is_empty() { return cut }
  rods = drawn.weights.map(weight => @rod_diameter(weight).to_fixed(1)).join(", ")
  "{cut} Plug each blue circle ({rods} mm) with steel rod, and it will balance as the real one does."
}

pub fn Model.file_name(self) -> Text {
  "rocker-1-to-{figures.whole(@scale.ratio)}-{@sheet.name}.svg"
}

// The drawing keeps its full-size numbers, and the file's width and height scale it down.
pub fn Model.svg(self, drawn: Design) -> Text {
  box = curve.bounds(curve.spans(drawn.outline))
  margin = border * @scale.ratio
  top_left = Vector { x: box.low.x, y: -box.high.y } - margin
  extent = box.size() + 2.0 * margin
  paper = extent / @scale.ratio
  """
    <svg xmlns="http://www.w3.org/2000/svg" width="{paper.x.to_fixed(2)}mm" height="{paper.y.to_fixed(2)}mm"
      viewBox="{figures.pair(top_left)} {figures.pair(extent)}">
      <desc>{@instructions(drawn)}</desc>
      <g transform="scale(1 -1)" fill="none" stroke-width="{(0.1 * @scale.ratio).to_fixed(1)}">
        <path stroke="red" d="{figures.plate_path(drawn)}"/>
        {drawn.weights.map(weight => @rod_circle(weight)).join("")}
      </g>
    </svg>
    """
}

fn Model.rod_circle(self, weight: Weight) -> Text {
  radius = @rod_diameter(weight) * @scale.ratio / 2.0
  "<circle stroke=\"blue\" cx=\"{weight.at.x}\" cy=\"{weight.at.y}\" r=\"{radius.to_fixed(1)}\"/>"
}
