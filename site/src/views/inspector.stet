// What can be done to the selected part.
import ../rules/design { Metal }
import ../rules/editing { Ring }
import ../rules/figures { quantity, unbroken }
import ../rules/mass
import ../state/commands
import ../state/studio

pub view Inspector() {
  if studio.selection is some(part) {
    match part {
      :knot(ring, index) => <KnotTools ring={ring} index={index}/>
      :hole(index) => <b id="selected">"Hole {index + 1}"</b>
      :weight(index) => <WeightTools index={index}/>
    }
    if part is not :knot(_, _) {
      <button class="small" on.click={commands.run(commands.smaller)}>"Smaller"</button>
      <button class="small" on.click={commands.run(commands.larger)}>"Larger"</button>
    }
    <button class="small" on.click={commands.run(:remove)}>"Remove"</button>
  } else {
    <span class="muted">
      "Drag a point, a hole or a weight. Pull a + to make a new point."
      " With keys, Tab to a part, and press Enter for its tools."
    </span>
  }
}

view KnotTools(ring: Ring, index: Int) {
  fn set_corner(is_corner: Bool) {
    studio.change(
      editing.with_corner(studio.piece.design, ring, index, is_corner),
      studio.selection,
    )
  }

  fn add_point() {
    studio.change(editing.with_knot_after(studio.piece.design, ring, index), :knot(ring, index + 1))
  }

  knot = editing.knots_of(studio.piece.design, ring).get(index) else return

  <b id="selected">{unbroken("Point at {knot.at.x}, {knot.at.y} mm")}</b>
  <div class="segmented" role="group" aria-label="Kind of point">
    <button class="small" aria-pressed={not knot.is_corner} on.click={set_corner(false)}>
      "Smooth"
    </button>
    <button class="small" aria-pressed={knot.is_corner} on.click={set_corner(true)}>"Sharp"</button>
  </div>
  <button class="small" on.click={add_point()}>"Add a point"</button>
}

view WeightTools(index: Int) {
  fn set_metal(metal: Metal) {
    studio.change(editing.with_metal(studio.piece.design, index, metal), studio.selection)
  }

  weight = studio.piece.design.weights.get(index) else return
  kilograms = mass.filling_kilograms(weight, studio.piece.design.thickness)

  <b id="selected">{unbroken("{quantity(kilograms, "kg")}, {2 * weight.radius} mm across")}</b>
  <div class="segmented" role="group" aria-label="Metal">
    for metal in Metal.all {
      <button class="small" aria-pressed={weight.metal == metal} on.click={set_metal(metal)}>
        {metal.label}
      </button>
    }
  </div>
}
