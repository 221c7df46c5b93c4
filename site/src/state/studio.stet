// The piece that is being designed.
import storage
import ../rules/presets { Preset }
import ../rules/rolling
import ../rules/sculpture { Sculpture }

live saved = storage.slot("design", Preset.tern.piece().design, on.outside_change: adopt_saved())

pub var piece = saved_piece()
pub live roll = rolling.roll(@piece)

// What's saved may have been edited by hand, so it's checked like any other design.
fn saved_piece() -> Sculpture {
  Sculpture(@saved.value) catch _ { Preset.tern.piece() }
}

fn adopt_saved() { @piece = saved_piece() }

pub fn start_from(preset: Preset) {
  @piece = preset.piece()
  @saved.set(@piece.design)
}
