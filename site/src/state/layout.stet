// The verdict and the table change size with the shape, which mustn't move the board under a drag.
import page
import ./studio

// These are in pixels.
pub data Heights { summary: F64, page: F64 }

var measured: Heights? = none

// The heights that the page keeps for as long as a part is being dragged.
pub live held = if studio.is_dragging { @measured } else { none }

pub fn measure() { @measured = Heights { summary: height_of("#summary"), page: height_of("main") } }

fn height_of(selector: Str) -> F64 { page.rect(selector)?.height else panic("it's always drawn") }
