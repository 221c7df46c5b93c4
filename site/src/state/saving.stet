// Keeps the piece and her last design in the browser, and hears when another tab saves them.
import json
import storage
import ../rules/design { Design }
import ../rules/desk { Desk }
import ../rules/presets { Preset }
import ../rules/sculpture { Sculpture }
import ./height_entry
import ./refusals
import ./studio

live saved = storage.slot(
  "design",
  Preset.tern.design(),
  from_text: sound_design,
  on.outside_change: give_way(),
)

live saved_kept = storage.slot<Design?>(
  "last-design",
  none,
  from_text: sound_kept_design,
  on.outside_change: give_way(),
)

pub live is_unreadable = @saved.is_unreadable

// What's saved may have been edited by hand, so it's checked like any other design. The slot keeps
// a copy of text that's refused here, before it saves over it.
fn sound_design(text: Str) -> Design? {
  (Sculpture(try json.try_decode<Design>(text)) catch _ { return none }).design
}

// The slot holds null once Undo has gone back to before anything was kept.
fn sound_kept_design(text: Str) -> Design?? {
  if text == "null" { some(none) } else { some(some(try sound_design(text))) }
}

pub fn saved_piece(drawn: Design) -> Sculpture {
  Sculpture(drawn) catch flaw { panic("the slots hold only sound designs: {flaw.message}") }
}

pub fn saved_desk() -> Desk {
  Desk { piece: saved_piece(@saved.value), kept: @saved_kept.value }
}

// If there's no room to keep a replaced design, it isn't saved over.
pub fn save(latest: Desk) {
  if @saved_kept.value != latest.kept or @saved_kept.has_failed { @saved_kept.set(latest.kept) }
  if not @saved_kept.has_failed { @saved.set(latest.piece.design) }
}

// Whatever is under way here gives way to what another tab has saved.
fn give_way() {
  height_entry.set_draft(none)
  refusals.move_on()
  studio.adopt(saved_desk())
}
