// The verdict on the piece, and its main figures.
import ../rules/curve
import ../rules/figures { quantity, unbroken }
import ../rules/poses { Pose }
import ../rules/report
import ../rules/rocking
import ../rules/tipping
import ../rules/wind
import ../state/studio

pub view Summary() {
  live verdict = report.verdict(studio.roll)
  live meters = curve.bounds(studio.roll.outline).size() / 1000.0

  <section class="panel summary {@verdict.tone.name}" aria-label="How it behaves">
    <p id="verdict"><strong>{@verdict.headline}</strong><span>{unbroken(@verdict.detail)}</span></p>
    if studio.roll.site.statement() is some(statement) {
      <p id="site" class="muted">{unbroken(statement)}</p>
    }
    <dl>
      <Figure name="Size" text="{@meters.x.to_fixed(2)} × {@meters.y.to_fixed(2)} m"/>
      <Figure name="Mass" text={quantity(studio.roll.kilograms, "kg")}/>
      if studio.roll.home() is some(home) { <HomeFigures home={home}/> }
    </dl>
  </section>
}

view HomeFigures(home: Pose) {
  live period = rocking.period(studio.roll, home).map(seconds => "{seconds.to_fixed(1)} s")
  live face = tipping.face_degrees(studio.roll, home)

  <Figure name="One sway" text={@period else "none"}/>
  <Figure name="Falls on its face at" text="{@face.to_fixed(1)}°"/>
  <Figure name="Blows over at" text="{wind.blows_over_at(studio.roll, home)} m/s"/>
}

view Figure(name: Str, text: Str) {
  <div><dt>{name}</dt><dd>{unbroken(text)}</dd></div>
}
