// Where the page was last pressed, which a refusal's reason keeps clear of.
import page { Rect }

// A fingertip's width round that press, unless a key has been used since.
pub var spot: Rect? = none

pub fn note(event: PointerEvent) {
  @spot = Rect { x: event.client_x - 24.0, y: event.client_y - 24.0, width: 48.0, height: 48.0 }
}

pub fn forget() { @spot = none }
