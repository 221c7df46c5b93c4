// What's typed in Height, and what comes of entering it. views/height_field.stet says when that is.
import ../rules/scaling
import ../rules/typed_height
import ./refusals
import ./studio

// This has been typed, and not yet entered.
pub var draft: Text? = none

pub live shown = scaling.drawn_height(studio.piece.design).with_commas()

pub fn set_draft(typed: Text?) { @draft = typed }

// This uses the draft up, so only the first of several events that leave the field does anything.
pub fn enter() {
  typed = @draft.take() else return
  refusals.note(:entered_height)
  resized = typed_height.apply(studio.piece, typed) catch refused {
    return refusals.refuse_height(refused.reason())
  }

  studio.change(resized.design, studio.selection)
}

// Returns whether that uses up the press. A new height moves everything on the board, so the press
// that enters one takes hold of nothing, even if the height is refused.
pub fn enter_by_press() -> Bool {
  is_new = @draft is some(typed) and typed != @shown
  enter()
  is_new
}
