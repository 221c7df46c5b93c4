// The piece that is being designed, and the changes, drags and Undo that act on it.
import extra/undo { History }
import ../rules/design { Design }
import ../rules/desk { Desk }
import ../rules/editing { Part }
import ../rules/picking { Target }
import ../rules/rolling
import ../rules/sculpture { Sculpture }
import ../rules/vector { Vector }
import ./grounds
import ./refusals
import ./saving

// `before` is the piece to go back to, and `base` is that with any knot that the press added.
data Drag { part: Part, from: Vector, before: Sculpture, base: Design }

var desk = saving.saved_desk()
pub var selection: Part? = none
var drag: Drag? = none

// A step has the kept design too, or undoing a swap would leave one of the two nowhere.
var history = History<Desk>.new(max_steps: 200)

pub live piece = @desk.piece
pub live kept = @desk.kept
pub live roll = rolling.roll(@piece, site: grounds.site)
pub live is_dragging = @drag is not none
pub live can_undo = @history.can_undo()
pub live can_redo = @history.can_redo()

task note_new_piece {
  restart on @piece

  refusals.note(:new_piece)
}

// Another tab has saved, and Undo mustn't erase its work.
pub fn adopt(take theirs: Desk) {
  select(none)
  @history.clear()
  @desk = theirs
}

// Puts another piece on the board as one step that can be undone, and keeps the one that was there.
pub fn start_from(incoming: Sculpture) {
  begin_step()
  before = @desk
  @desk.replace_piece(incoming)
  @selection = none
  record(before)
}

pub fn start_from_kept() { start_from(saving.saved_piece(@kept else return)) }

pub fn select(part: Part?) {
  refusals.note(:next_step)
  cancel_drag()
  @selection = part
}

// Makes a change as one step that can be undone, unless the result couldn't be built.
pub fn change(wanted: Design, selected: Part?) {
  begin_step()
  built = Sculpture(wanted) catch flaw { return refusals.refuse(flaw.message) }
  before = @desk
  @desk.piece = built
  @selection = selected
  record(before)
}

// A drag that's still going becomes a step of its own, before this one.
fn begin_step() {
  refusals.note(:next_step)
  end_drag()
}

fn record(before: Desk) {
  if before.piece.design == @piece.design { return }
  @history.record(before)
  saving.save(@desk)
}

pub fn undo() {
  begin_step()
  @selection = none
  if @history.undo(edit @desk) { saving.save(@desk) }
}

pub fn redo() {
  begin_step()
  @selection = none
  if @history.redo(edit @desk) { saving.save(@desk) }
}

pub fn begin_drag(target: Target, from: Vector) {
  begin_step()
  before = @piece
  (part, base) = match target {
    :part(held) => (held, before.design)
    :bud(ring, i) => (Part.knot(ring, i + 1), editing.with_knot_after(before.design, ring, i))
  }

  @desk.piece = Sculpture(base) catch flaw { return refusals.refuse(flaw.message) }
  @selection = part
  @drag = Drag { part, from, before, base }
}

// The piece keeps its last sound shape while the pointer asks for one that isn't.
pub fn drag_to(place: Vector) {
  held = @drag else return
  refusals.note(:drag_move)
  wanted = editing.moved(held.base, held.part, place - held.from)
  @desk.piece = Sculpture(wanted) catch flaw { return refusals.refuse_drag(flaw.message, wanted) }
}

pub fn end_drag() {
  held = @drag.take() else return
  refusals.note(:next_step)
  record(Desk { piece: held.before, kept: @kept })
}

pub fn cancel_drag() {
  held = @drag.take() else return
  @desk.piece = held.before
  @selection = none
}
