// Keeps the board still under a drag. The verdict and the table change size with the shape, so the
// summary and the page keep the room that they had for as long as a part is held.
import page
import ../rules/picking { Target }
import ../rules/vector { Vector }
import ../state/studio

// These are in pixels, from top to bottom.
data Room { summary: F64, page: F64 }

var measured: Room? = none
live held = if studio.is_dragging { @measured } else { none }

// The page is measured first, since taking hold of a part can change it.
pub fn begin_drag(target: Target, from: Vector) {
  @measured = Room { summary: room_for("#summary"), page: room_for("main") }
  studio.begin_drag(target, from)
}

fn room_for(selector: Str) -> F64 { page.rect(selector)?.height else panic("it's always drawn") }

// In one column the summary is above the board, and would push it down as it grew.
pub view SummaryRoom(children: view()) {
  <div id="summary" style.--held={if @held is some(room) { "{room.summary}px" } else { none }}>
    children()
  </div>
}

// If the page got shorter while it was scrolled to its end, the board would move down the window.
pub view PageRoom() {
  if @held is some(room) { <div class="strut" style.height="{room.page}px"></div> }
}
