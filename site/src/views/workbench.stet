// The drawing board, with the tools above and below it.
import icons { Icon }
import ../rules/design { Design, Thickness, stock_thicknesses }
import ../state/commands
import ../state/refusals
import ../state/studio
import ./board { Board }
import ./file_tools { FileTools }
import ./height_field { HeightField }
import ./inspector { Inspector }
import ./reason { Reason }

pub view Workbench() {
  <section class="panel" aria-labelledby="board-title">
    <header id="board-tools">
      <h2 id="board-title">"Drawing board"</h2>
      <FileTools/>
      <div class="tools">
        <button class="small" on.click={commands.cut_hole()}>"Cut a hole"</button>
        <button class="small" on.click={commands.hide_weight()}>"Hide a weight"</button>
        <div class="pair sizes">
          <ThicknessChoice/>
          <HeightField/>
        </div>
        <div class="pair">
          <button
            class="small ghost icon"
            aria-label="Undo"
            data-tip="Undo"
            disabled={not studio.can_undo}
            on.click={studio.undo()}
          >
            <Icon name={icons.undo_2}/>
          </button>
          <button
            class="small ghost icon"
            aria-label="Redo"
            data-tip="Redo"
            disabled={not studio.can_redo}
            on.click={studio.redo()}
          >
            <Icon name={icons.redo_2}/>
          </button>
        </div>
      </div>
    </header>
    <div class="sheet" on.keydown={commands.press_on_board(event)}>
      <Board/>
      if refusals.current is some(refusal) { <Reason message={refusal.message}/> }
    </div>
    <div
      id="part-tools"
      class="inspector"
      role="group"
      aria-label="Tools for the selected part"
      tabindex="-1"
      on.keydown={commands.press_on_board(event)}
    >
      <Inspector/>
    </div>
  </section>
}

view ThicknessChoice() {
  live current = studio.piece.design.thickness
  live offered = (stock_thicknesses.filter(stock => stock != @current) + [Int(@current)]).sorted()

  fn choose(thickness: Thickness) {
    studio.change(Design { ..studio.piece.design, thickness }, studio.selection)
  }

  <select aria-label="Thickness" value={@current} on.change={choose(value)}>
    for thickness in @offered {
      <option value="{thickness}">"{thickness} mm thick"</option>
    }
  </select>
}
