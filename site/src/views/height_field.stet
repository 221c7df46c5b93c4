// Shows how tall the piece is, and enters a typed height however the field is left.
//
// The height has to be entered before whatever she left the field for. These are the events that
// matter, in the order that they fire:
//
// 1. The board hears a press before the focus moves, so it calls `height_entry.enter_by_press`.
// 2. Any press or key reaches `AroundHeight`, which moves on from an earlier refusal.
// 3. Enter, Tab or a mouse's press gives the field its change or blur, which enters the height.
// 4. A finger or a pen enters it by lifting, since it can work a control and leave the focus here.
// 5. A button gets its click.
// 6. A key comes up, which also moves on.
//
// So a height that's refused at 3 or 4 is still fresh at 5, and its reason outlasts the click, as
// state/refusals.stet says. It's still fresh, too, for the next key or press that the board hears,
// since that comes before 2. README.md lists the result as a known fault.
import ../state/commands
import ../state/height_entry
import ../state/refusals

pub view HeightField() {
  fn press(event: KeyEvent) {
    if event.key == "Escape" {
      height_entry.set_draft(none)
    } else if height_entry.draft is none {
      // There's no typing for Ctrl+Z to undo, so it's the piece's, as it is anywhere else.
      commands.press_anywhere(KeyEvent { ..event, in_text_field: false })
    }
  }

  // A finger that lifts here hasn't left the field.
  <div class="height" on.pointerup={event.stop_propagation()}>
    <label for="height">"Height"</label>
    <input
      id="height"
      inputmode="numeric"
      autocomplete="off"
      aria-describedby="height-unit"
      value={height_entry.draft else height_entry.shown}
      on.input={height_entry.set_draft(value)}
      on.change={height_entry.enter()}
      on.blur={height_entry.enter()}
      on.keydown={press(event)}
    />
    <span id="height-unit">"mm"</span>
  </div>
}

// This has to be the page's outermost element, which hears keys even when nothing has the focus.
pub view AroundHeight(children: view(), ...main) {
  <main
    ...
    on.pointerdown={refusals.move_on()}
    on.keydown={refusals.move_on()}
    on.pointerup={if event.touch or event.pen { height_entry.enter() }}
    on.keyup={refusals.move_on()}
  >
    children()
  </main>
}
