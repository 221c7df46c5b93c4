// Exports the outline for a tabletop model.
import browser
import icons { Icon }
import ../rules/figures
import ../rules/model { Model, Scale, Sheet }
import ../state/studio

pub view ModelPanel() {
  var chosen = Model {}

  fn download() {
    Files.download(
      File([@chosen.svg(studio.piece.design)], @chosen.file_name(), type: "image/svg+xml")
    )
  }

  <section class="panel model" aria-labelledby="model-title">
    <header><h2 id="model-title">"A tabletop model"</h2></header>
    <div class="choices">
      <select aria-label="Scale" value={edit @chosen.scale}>
        for scale in Scale.all {
          <option value={scale.name}>"1:{figures.whole(scale.ratio)}"</option>
        }
      </select>
      <select aria-label="Sheet" value={edit @chosen.sheet}>
        for sheet in Sheet.all {
          <option value={sheet.name}>{sheet.label}</option>
        }
      </select>
      <button on.click={download()}><Icon name={icons.download}/>"Download the SVG"</button>
    </div>
    <p id="instructions">{figures.unbroken(@chosen.instructions(studio.piece.design))}</p>
  </section>
}
