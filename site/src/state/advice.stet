// The lean that the sculptor wants, and the ballast that would give it.
import ../rules/ballast { Plan }
import ../rules/design { Metal }
import ../rules/report { Verdict }
import ../rules/rolling
import ./grounds
import ./studio
import ./sway

pub var lean = 0
pub var metal = Metal.tungsten
pub var is_wanted = false

// The plan follows the piece and its site, so it's never stale. The search is too slow to run
// during a drag.
pub live plan: Plan? = if @is_wanted and not studio.is_dragging {
  ballast.suggest(studio.piece, rolling.step_at(@lean), @metal, site: grounds.site)
} else {
  none
}

// The verdict is about the piece as it is, so the planned pose needs a warning of its own.
pub live warning: Verdict? = if @plan is some(plan) {
  report.warning_at(rolling.roll(plan.piece, site: grounds.site), rolling.step_at(@lean))
} else {
  none
}

pub fn ask(degrees: Int, filling: Metal) {
  @lean = degrees
  @metal = filling
  @is_wanted = true
}

pub fn dismiss() { @is_wanted = false }

pub fn accept() {
  chosen = @plan else return
  studio.change(chosen.piece.design, none)

  // A piece that's standing sways to its new lean by itself, but a fallen one has to be lifted.
  step = rolling.step_at(@lean)
  if sway.pose?.step != step { sway.place(F64(step)) }
}
