// Shows how tall the piece is, and resizes it to a height that's typed.
import ../rules/scaling
import ../state/studio

pub view HeightField() {
  // What has been typed, and not yet entered.
  var draft: Text? = none
  live shown = scaling.height_of(studio.piece.design).with_commas()

  task follow_piece {
    restart on studio.piece

    @draft = none
  }

  <div class="height">
    <label for="height">"Height"</label>
    <input
      id="height"
      inputmode="numeric"
      autocomplete="off"
      aria-describedby="height-unit"
      value={@draft else @shown}
      on.input={@draft = value}
      on.change={if @draft.take() is some(typed) { studio.set_height(typed) }}
      on.keydown.escape={@draft = none}
    />
    <span id="height-unit">"mm"</span>
  </div>
}
