// What the tool buttons and the keyboard do.
import widgets/shortcuts { Command }
import ../rules/editing
import ../rules/vector { Vector }
import ./refusals
import ./studio

pub type Action = undo | redo | deselect | remove | move(Vector) | resize(F64)

pub const larger = Action.resize(1.1)
pub const smaller = Action.resize(1.0 / 1.1)

const always_keys: List<Command<Action>> = [
  Command { id: :undo, label: "Undo", keys: "mod+z" },
  Command { id: :redo, label: "Redo", keys: "mod+shift+z" },
  Command { id: :deselect, label: "Cancel a drag", keys: "escape" },
]

const selection_keys: List<Command<Action>> = [
  Command { id: :remove, label: "Remove", keys: "delete" },
  Command { id: :remove, label: "Remove", keys: "backspace" },
  Command { id: :move(Vector { x: -10.0 }), label: "Move left", keys: "left" },
  Command { id: :move(Vector { x: 10.0 }), label: "Move right", keys: "right" },
  Command { id: :move(Vector { y: 10.0 }), label: "Move up", keys: "up" },
  Command { id: :move(Vector { y: -10.0 }), label: "Move down", keys: "down" },
]

var listener = shortcuts.Listener()

pub fn press_anywhere(event: KeyEvent) {
  if @listener.press(event, always_keys) is some(chosen) { run(chosen) }
}

// These keys are heard only on the board and its tools, since the page's sliders use the arrows
// too.
pub fn press_on_board(event: KeyEvent) {
  if studio.selection is none { return }
  if @listener.press(event, selection_keys) is some(chosen) { run(chosen) }
}

pub fn run(chosen: Action) {
  drawn = studio.piece.design
  match (chosen, studio.selection) {
    (:undo, _) => studio.undo()
    (:redo, _) => studio.redo()
    (:deselect, _) => {
      studio.select(none)
      refusals.note(:escape)
    }
    (:remove, some(part)) => studio.change(editing.without(drawn, part), none)
    (:move(shift), some(part)) => studio.change(editing.moved(drawn, part, shift), part)
    (:resize(factor), some(part)) =>
      studio.change(editing.with_part_scaled(drawn, part, factor), part)
    (_, none) => {}
  }
}

pub fn cut_hole() {
  wanted =
    editing.with_new_hole(studio.piece) else return refusals.refuse("There’s no room for a hole.")
  studio.change(wanted, :hole(wanted.holes.size - 1))
}

pub fn hide_weight() {
  wanted = editing.with_new_weight(studio.piece)
    else return refusals.refuse("There’s no room for a weight.")
  studio.change(wanted, :weight(wanted.weights.size - 1))
}
