// Asks for a lean, and offers the ballast for it.
import ../rules/ballast
import ../rules/design { Metal, Weight }
import ../rules/figures { quantity, unbroken }
import ../rules/mass
import ../rules/rolling
import ../rules/sculpture { most_weights }
import ../state/advice
import ../state/grounds
import ../state/studio
import ./marks { Thumbnail }

pub view LeanPanel() {
  <section class="panel" aria-labelledby="lean-title">
    <header>
      <h2 id="lean-title">"The lean you want"</h2>
      <div class="segmented" role="group" aria-label="Ballast">
        for metal in Metal.all {
          <button
            class="small"
            aria-pressed={advice.metal == metal}
            on.click={advice.ask(advice.lean, metal)}
          >
            "With {metal.name}"
          </button>
        }
      </div>
    </header>
    <div class="wish">
      <Thumbnail
        drawn={studio.piece.design}
        step={rolling.step_at(advice.lean)}
        along={grounds.along}
      />
      <input
        type="range"
        aria-label="Wanted lean"
        min="-20"
        max="20"
        value={advice.lean}
        on.input={advice.ask(value, advice.metal)}
      />
      <b>{figures.lean(F64(advice.lean))}</b>
    </div>
    <div class="answer" tabindex="-1">
      <p id="advice" role="status">{unbroken(answer())}</p>
      if not advice.is_wanted {
        <button on.click={advice.ask(advice.lean, advice.metal)}>"Suggest ballast"</button>
      } else if advice.plan is some(plan) and not plan.added.is_empty() {
        <button class="ghost" on.click={advice.dismiss()}>"Dismiss"</button>
        <button class="primary" on.click={advice.accept()}>"Add the ballast"</button>
      }
    </div>
  </section>
}

fn answer() -> Text {
  if not advice.is_wanted {
    return "Choose a lean, and see where hidden ballast would give it."
  }

  if studio.is_dragging { return "Let go to see the ballast for this shape." }
  plan = advice.plan else return "No ballast was found for that lean. {remedy()}"
  offer = if plan.added.is_empty() { "It rests at that lean now." } else { describe(plan.added) }
  warning = advice.warning else return offer
  "{offer} Take care at that lean. {warning.headline} {warning.detail}"
}

fn remedy() -> Text {
  held = studio.piece.design.weights.size
  limit = "It can hold {most_weights} weights and has {held}"
  if held == most_weights { return "{limit}, so try removing some." }

  other = if advice.metal == :lead { "tungsten" } else { "a rounder base" }
  usual = "Try {other}, or a hole on the other side."
  if not ballast.is_short_of_pockets(studio.piece) { return usual }
  "{usual} {limit}, so removing some may also help."
}

fn describe(added: [Weight]) -> Text {
  kilograms = added.sum(weight => mass.filling_kilograms(weight, studio.piece.design.thickness))
  sizes = added.map(weight => "{2 * weight.radius}").join(" + ")
  "Put {quantity(kilograms, "kg")} of {advice.metal.name} in {added.size.with_noun("pocket", "pockets")},"
    + " {sizes} mm across, where the board shows gold."
}
