// What's typed in Height, and what comes of entering it.
import ../rules/scaling
import ../rules/typed_height
import ./refusals
import ./studio

// This has been typed, and not yet entered.
pub var draft: Text? = none

pub live shown = scaling.height_of(studio.piece.design).with_commas()

pub fn set_draft(typed: Text?) { @draft = typed }

pub fn enter() {
  typed = @draft.take() else return
  refusals.note(:entered_height)
  resized = typed_height.apply(studio.piece, typed) catch refused {
    return refusals.refuse_height(refused.reason())
  }

  studio.change(resized.design, studio.selection)
}
