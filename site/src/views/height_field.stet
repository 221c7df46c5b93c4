// Shows how tall the piece is, and resizes it to a height that's typed.
import ../state/commands
import ../state/height_entry

pub view HeightField() {
  fn press(event: KeyEvent) {
    if event.key == "Escape" {
      height_entry.set_draft(none)
    } else if height_entry.draft is none {
      // There's no typing for Ctrl+Z to undo, so it's the piece's, as it is anywhere else.
      commands.press_anywhere(KeyEvent { ..event, in_text_field: false })
    }
  }

  // The page takes a finger that lifts anywhere else as leaving the field.
  <div class="height" on.pointerup={event.stop_propagation()}>
    <label for="height">"Height"</label>
    <input
      id="height"
      inputmode="numeric"
      autocomplete="off"
      aria-describedby="height-unit"
      value={height_entry.draft else height_entry.shown}
      on.input={height_entry.set_draft(value)}
      on.change={height_entry.enter()}
      on.blur={height_entry.enter()}
      on.keydown={press(event)}
    />
    <span id="height-unit">"mm"</span>
  </div>
}
