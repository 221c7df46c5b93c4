// Shows how tall the piece is, and resizes it to a height that's typed.
import ../state/commands
import ../state/studio

pub view HeightField() {
  fn press(event: KeyEvent) {
    if event.key == "Escape" {
      studio.type_height(none)
    } else if studio.height_draft is none {
      // There's no typing for Ctrl+Z to undo, so it's the piece's, as it is anywhere else.
      commands.press_anywhere(KeyEvent { ..event, in_text_field: false })
    }
  }

  // The page takes a finger that lifts anywhere else as leaving the field.
  <div class="height" on.pointerup={event.stop_propagation()}>
    <label for="height">"Height"</label>
    <input
      id="height"
      inputmode="numeric"
      autocomplete="off"
      aria-describedby="height-unit"
      value={studio.height_draft else studio.height_shown}
      on.input={studio.type_height(value)}
      on.change={studio.enter_height()}
      on.blur={studio.enter_height()}
      on.keydown={press(event)}
    />
    <span id="height-unit">"mm"</span>
  </div>
}
