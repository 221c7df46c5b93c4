// The drawing board, with the tools above and below it.
import icons { Icon }
import ../state/studio
import ./board { Board }

pub view Workbench() {
  <section class="panel" aria-labelledby="board-title">
    <header>
      <h2 id="board-title">"Drawing board"</h2>
      <button
        class="small ghost icon"
        aria-label="Undo"
        data-tip="Undo"
        disabled={not studio.can_undo}
        on.click={studio.undo()}
      >
        <Icon name={icons.undo_2}/>
      </button>
      <button
        class="small ghost icon"
        aria-label="Redo"
        data-tip="Redo"
        disabled={not studio.can_redo}
        on.click={studio.redo()}
      >
        <Icon name={icons.redo_2}/>
      </button>
    </header>
    <div class="sheet">
      <Board/>
      if studio.refusal is some(refusal) { <p id="refusal" role="alert">{refusal.message}</p> }
    </div>
  </section>
}
