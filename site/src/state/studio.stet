// The piece that is being designed.
import ../rules/presets { Preset }
import ../rules/rolling

pub var piece = Preset.tern.piece()
pub live roll = rolling.roll(@piece)
