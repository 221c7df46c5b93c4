// The piece that is being designed, and the changes that are made to it.
import json
import storage
import extra/undo { History }
import ../rules/design { Design }
import ../rules/desk { Desk }
import ../rules/editing { Part }
import ../rules/picking { Target }
import ../rules/presets { Preset }
import ../rules/rolling
import ../rules/scaling
import ../rules/sculpture { Sculpture }
import ../rules/typed_height
import ../rules/vector { Vector }
import ./grounds

// `before` is the piece to go back to, and `base` is that with any knot that the press added.
data Drag { part: Part, from: Vector, before: Sculpture, base: Design }

// Why the last change wasn't made. While it's being dragged, the design is kept to be shown.
// One that lingers outlasts a press or a selection, since that may be how its field was left.
pub data Refusal { message: Text, wanted: Design? = none, lingers: Bool = false }

live saved = storage.slot(
  "design",
  Preset.tern.piece().design,
  from_text: sound_design,
  on.outside_change: adopt_saved(),
)

live saved_kept = storage.slot<Design?>(
  "last-design",
  none,
  from_text: sound_kept_design,
  on.outside_change: adopt_saved(),
)

var desk = saved_desk()
pub var selection: Part? = none
pub var refusal: Refusal? = none
var drag: Drag? = none

// This tells a refusal from the same one made again.
pub var refusal_count = 0

// What has been typed in Height, and not yet entered.
pub var height_draft: Text? = none

// The click that leaves the field goes on to its button, which mustn't wipe the height's refusal.
var is_height_just_refused = false

// A step has the kept design too, or undoing a swap would leave one of the two nowhere.
var history = History<Desk>.new(max_steps: 200)

pub live piece = @desk.piece
pub live kept = @desk.kept
pub live roll = rolling.roll(@piece, site: grounds.site)
pub live height_shown = scaling.height_of(@piece.design).with_commas()
pub live is_dragging = @drag is not none
pub live is_saved_unreadable = @saved.is_unreadable
pub live can_undo = @history.can_undo()
pub live can_redo = @history.can_redo()

// What's saved may have been edited by hand, so it's checked like any other design. The slot keeps
// a copy of text that's refused here, before it saves over it.
fn sound_design(text: Str) -> Design? {
  (Sculpture(try json.try_decode<Design>(text)) catch _ { return none }).design
}

// The slot holds null once Undo has gone back to before anything was kept.
fn sound_kept_design(text: Str) -> Design?? {
  if text == "null" { some(none) } else { some(some(try sound_design(text))) }
}

fn saved_piece(drawn: Design) -> Sculpture {
  Sculpture(drawn) catch flaw { panic("the slots hold only sound designs: {flaw.message}") }
}

fn saved_desk() -> Desk {
  Desk { piece: saved_piece(@saved.value), kept: @saved_kept.value }
}

// If there's no room to keep a replaced design, it isn't saved over.
fn save() {
  if @saved_kept.value != @kept or @saved_kept.has_failed { @saved_kept.set(@kept) }
  if not @saved_kept.has_failed { @saved.set(@piece.design) }
}

// Another tab has saved, and Undo mustn't erase its work.
fn adopt_saved() {
  select(none)
  @height_draft = none
  @is_height_just_refused = false
  @history.clear()
  @desk = saved_desk()
}

// Puts another piece on the board as one step that can be undone, and keeps the one that was there.
pub fn start_from(incoming: Sculpture) {
  end_drag()
  before = @desk
  @desk.replace_piece(incoming)
  @selection = none
  record(before)
}

pub fn start_from_kept() { start_from(saved_piece(@kept else return)) }

pub fn select(part: Part?) {
  cancel_drag()
  @selection = part
}

// Makes a change as one step that can be undone, unless the result couldn't be built.
pub fn change(wanted: Design, selected: Part?) {
  end_drag()
  built = Sculpture(wanted) catch flaw { return refuse(flaw.message) }
  before = @desk
  @desk.piece = built
  @selection = selected
  record(before)
}

pub fn type_height(typed: Text?) { @height_draft = typed }

pub fn enter_height() {
  typed = @height_draft.take() else return
  dismiss_refusal()
  resized = typed_height.apply(@piece, typed) catch refused {
    show(Refusal { message: refused.reason(), lingers: true })
    @is_height_just_refused = true
    return
  }

  change(resized.design, @selection)
}

// Whatever comes next is no longer part of the click that left the field.
pub fn move_on() { @is_height_just_refused = false }

pub fn refuse(message: Str) {
  if @is_height_just_refused and @refusal is some(first) {
    show(Refusal { ..first, message: "{first.message} {message}" })
  } else {
    show(Refusal { message })
  }
}

fn show(take reason: Refusal) {
  @refusal = reason
  @refusal_count += 1
}

pub fn dismiss_refusal() { @refusal = none }

fn let_refusal_pass() {
  if @refusal?.lingers != true { dismiss_refusal() }
}

task end_lingering {
  restart on @piece

  if @refusal?.lingers == true and not @is_height_just_refused { dismiss_refusal() }
}

fn record(before: Desk) {
  if before.piece.design == @piece.design { return }
  @history.record(before)
  save()
}

pub fn undo() {
  end_drag()
  @selection = none
  if @history.undo(edit @desk) { save() }
}

pub fn redo() {
  end_drag()
  @selection = none
  if @history.redo(edit @desk) { save() }
}

pub fn begin_drag(target: Target, from: Vector) {
  end_drag()
  before = @piece
  (part, base) = match target {
    :part(held) => (held, before.design)
    :bud(ring, i) => (Part.knot(ring, i + 1), editing.with_knot_after(before.design, ring, i))
  }

  @desk.piece = Sculpture(base) catch flaw { return refuse(flaw.message) }
  @selection = part
  @drag = Drag { part, from, before, base }
}

// The piece keeps its last sound shape while the pointer asks for one that isn't.
pub fn drag_to(place: Vector) {
  held = @drag else return
  wanted = editing.moved(held.base, held.part, place - held.from)
  @refusal = none
  @desk.piece = Sculpture(wanted) catch flaw {
    show(Refusal { message: flaw.message, wanted })
    return
  }
}

pub fn end_drag() {
  let_refusal_pass()
  held = @drag.take() else return
  record(Desk { piece: held.before, kept: @kept })
}

pub fn cancel_drag() {
  let_refusal_pass()
  held = @drag.take() else return
  @desk.piece = held.before
  @selection = none
}
