// What the page has measured of itself, to keep the board still and a reason out of the way.
import page { Rect }
import ./studio

// These are in pixels.
pub data Heights { summary: F64, page: F64 }

var measured: Heights? = none

// The verdict and the table change size with the shape, so the page keeps these heights for as long
// as a part is being dragged.
pub live held = if studio.is_dragging { @measured } else { none }

// A fingertip's width round the latest press, unless a key has been used since.
pub var pressed: Rect? = none

pub fn note_press(event: PointerEvent) {
  @pressed = Rect { x: event.client_x - 24.0, y: event.client_y - 24.0, width: 48.0, height: 48.0 }
}

pub fn forget_press() { @pressed = none }

pub fn measure() {
  @measured = Heights { summary: height_of("#summary"), page: height_of("main") }
}

fn height_of(selector: Str) -> F64 { page.rect(selector)?.height else panic("it's always drawn") }
