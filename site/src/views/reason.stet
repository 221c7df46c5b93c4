// Says why a change was refused: at the top of the board, or as near to that as can be seen.
import browser
import page { Rect }
import ../rules/figures { unbroken }
import ../rules/placing { Band }
import ../state/last_press
import ../state/refusals
import ../state/studio

// These are in pixels: below the board's top, and round the window's edges and the controls.
const usual_top = 12
const gap = 4

// Any of these may have just been used. A button that's tapped doesn't always take the focus.
const controls = [
  "#board-tools",
  "#part-tools",
  ":is(button, input, select, [role=button], [role=slider]):focus",
]

pub view Reason(message: Str) {
  // It's measured from the board, so that it scrolls away with the page.
  var top = usual_top

  task place {
    restart on refusals.count, studio.piece

    await next_draw()
    @top = top_in_sight()

    // A field is left before the focus arrives elsewhere, which may scroll the page.
    _ = await Window.next_frame()
    @top = top_in_sight()
  }

  <p id="refusal" role="alert" style.top="{@top}px">{unbroken(message)}</p>
}

fn top_in_sight() -> Int {
  reason = page.rect("#refusal") else panic("it has been drawn")
  board_top = pixels((page.rect("#board") else panic("it's always drawn")).y)
  var used = controls.filter_map(selector => page.rect(selector))
  if last_press.spot is some(spot) { used.push(spot) }
  if studio.is_dragging and page.rect("#board [aria-pressed=true]") is some(held) {
    used.push(held)
  }

  in_the_way =
    used.filter(rect => rect.x < reason.x + reason.width and reason.x < rect.x + rect.width)
  placing.top_for(pixels(reason.height), board_top + usual_top, seen(), in_the_way.map(band_round))
    - board_top
}

// This leaves out what a phone's keyboard hides.
fn seen() -> Band {
  viewport = window.visual_viewport else panic("the page is showing")
  top = pixels(viewport.offset_top)
  Band { top: top + gap, bottom: top + pixels(viewport.height) - gap }
}

fn band_round(rect: Rect) -> Band {
  Band { top: pixels(rect.y) - gap, bottom: pixels(rect.y + rect.height) + gap }
}

fn pixels(length: F64) -> Int { length.round().to_int_clamped() }
