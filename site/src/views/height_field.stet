// Shows how tall the piece is, and resizes it to a height that's typed.
import ../rules/scaling
import ../state/commands
import ../state/studio

pub view HeightField() {
  // What has been typed, and not yet entered.
  var draft: Text? = none
  live shown = scaling.height_of(studio.piece.design).with_commas()

  task follow_piece {
    restart on studio.piece

    @draft = none
  }

  fn press(event: KeyEvent) {
    if event.key == "Escape" {
      @draft = none
    } else if @draft is none {
      // There's no typing for Ctrl+Z to undo, so it's the piece's, as it is anywhere else.
      commands.press_anywhere(KeyEvent { ..event, in_text_field: false })
    }
  }

  <div class="height">
    <label for="height">"Height"</label>
    <input
      id="height"
      inputmode="numeric"
      autocomplete="off"
      aria-describedby="height-unit"
      value={@draft else @shown}
      on.input={@draft = value}
      on.change={if @draft.take() is some(typed) { studio.set_height(typed) }}
      on.keydown={press(event)}
    />
    <span id="height-unit">"mm"</span>
  </div>
}
