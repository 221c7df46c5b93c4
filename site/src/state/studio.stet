// The piece that is being designed, and the changes that are made to it.
import json
import storage
import extra/undo { History }
import ../rules/design { Design }
import ../rules/editing { Part }
import ../rules/picking { Target }
import ../rules/presets { Preset }
import ../rules/rolling
import ../rules/sculpture { Sculpture }
import ../rules/vector { Vector }

// `before` is the piece to go back to, and `base` is that with any knot that the press added.
data Drag { part: Part, from: Vector, before: Sculpture, base: Design }

// Why the last change wasn't made. While it's being dragged, the design is kept to be shown.
pub data Refusal { message: Text, wanted: Design? = none }

live saved = storage.slot(
  "design",
  Preset.tern.piece().design,
  from_text: sound_design,
  on.outside_change: adopt_saved(),
)

pub var piece = saved_piece()
pub var selection: Part? = none
pub var refusal: Refusal? = none
var drag: Drag? = none
var history = History<Sculpture>.new(max_steps: 200)

pub live roll = rolling.roll(@piece)
pub live is_dragging = @drag is not none
pub live is_saved_unreadable = @saved.is_unreadable
pub live can_undo = @history.can_undo()
pub live can_redo = @history.can_redo()

// What's saved may have been edited by hand, so it's checked like any other design. The slot keeps
// a copy of text that's refused here, before it saves over it.
fn sound_design(text: Str) -> Design? {
  (Sculpture(try json.try_decode<Design>(text)) catch _ { return none }).design
}

fn saved_piece() -> Sculpture {
  Sculpture(@saved.value) catch flaw { panic("the slot holds only sound designs: {flaw.message}") }
}

// Another tab has saved, and Undo mustn't erase its work.
fn adopt_saved() {
  select(none)
  @history.clear()
  @piece = saved_piece()
}

pub fn start_from(preset: Preset) { change(preset.piece().design, none) }

pub fn select(part: Part?) {
  cancel_drag()
  @selection = part
}

// Makes a change as one step that can be undone, unless the result couldn't be built.
pub fn change(wanted: Design, selected: Part?) {
  end_drag()
  built = Sculpture(wanted) catch flaw { return refuse(flaw.message) }
  before = @piece
  @piece = built
  @selection = selected
  record(before)
}

pub fn refuse(message: Str) { @refusal = Refusal { message } }

fn record(before: Sculpture) {
  if before.design == @piece.design { return }
  @history.record(before)
  @saved.set(@piece.design)
}

pub fn undo() {
  end_drag()
  @selection = none
  if @history.undo(edit @piece) { @saved.set(@piece.design) }
}

pub fn redo() {
  end_drag()
  @selection = none
  if @history.redo(edit @piece) { @saved.set(@piece.design) }
}

pub fn begin_drag(target: Target, from: Vector) {
  end_drag()
  before = @piece
  (part, base) = match target {
    :part(held) => (held, before.design)
    :bud(ring, i) => (Part.knot(ring, i + 1), editing.with_knot_after(before.design, ring, i))
  }

  @piece = Sculpture(base) catch flaw { return refuse(flaw.message) }
  @selection = part
  @drag = Drag { part, from, before, base }
}

// The piece keeps its last sound shape while the pointer asks for one that isn't.
pub fn drag_to(place: Vector) {
  held = @drag else return
  wanted = editing.moved(held.base, held.part, place - held.from)
  @refusal = none
  @piece = Sculpture(wanted) catch flaw {
    @refusal = Refusal { message: flaw.message, wanted }
    return
  }
}

pub fn end_drag() {
  @refusal = none
  held = @drag.take() else return
  record(held.before)
}

pub fn cancel_drag() {
  @refusal = none
  held = @drag.take() else return
  @piece = held.before
  @selection = none
}
