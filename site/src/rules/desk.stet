// The piece on the board, and the last design of the sculptor's own that another replaced.
import ./design { Design }
import ./presets { Preset }
import ./sculpture { Sculpture }

pub data Desk { piece: Sculpture, kept: Design? }

pub fn Desk.replace_piece(edit self, take incoming: Sculpture) {
  spec replaced = old @piece.design
  claim @piece.design == incoming.design

  // Her design is never lost: it's still on the board, or it's kept, or it's a starting shape.
  claim @piece.design == replaced
    or @kept == replaced
    or any preset: Preset { preset.design() == replaced }

  // Nor is the kept one pushed out by a design that she can still get at.
  claim if @piece.design == replaced or (any preset: Preset { preset.design() == replaced }) {
    @kept == old @kept
  }

  outgoing = replace(edit @piece, incoming).design
  if outgoing == @piece.design or Preset.all.any(preset => preset.design() == outgoing) { return }
  @kept = outgoing
}
