// Every resting pose, in rolling order, with what it takes to tip it each way.
import fields
import extra/data_table
import ../rules/figures { quantity, unbroken }
import ../rules/poses { Pose, Side }
import ../rules/report
import ../rules/rolling
import ../rules/tipping
import ../state/grounds
import ../state/studio
import ../state/sway
import ./marks { Thumbnail }

data Entry { index: Int }
pub Entry is fields.Fields

pub view PoseTable() {
  // The columns can't be sorted, since the order of the rows is what they mean.
  live columns = [("pose", "Pose"), ("left", "To tip it left"), ("right", "To tip it right")].map(
    ((field, label)) => data_table.column(field, label, sortable: false, has_data: false)
  )
  live entries = List.filled_by(studio.roll.poses.size, index => Entry { index })
  live table = data_table.table(@entries, entry => "{entry.index}", @columns, data_table.Query {
    page_size: 200,
  })

  <section class="panel poses" aria-labelledby="poses-title">
    <header>
      <h2 id="poses-title">"{studio.roll.poses.size.with_noun("way", "ways")} to rest"</h2>
      <small class="muted">"In rolling order. Choose one to see it in the park."</small>
    </header>
    <data_table.Table
      table={@table}
      label="Resting poses"
      empty="It doesn’t rest anywhere."
      cards={false}
    >
      view cell(entry, field) {
        pose = studio.roll.poses.get(entry.index) else return
        match Side.from_name(field) {
          some(side) => <TipCell pose={pose} side={side}/>
          none => <PoseCell pose={pose} number={entry.index + 1}/>
        }
      }
    </data_table.Table>
    <p class="muted">
      "These are slow, steady pushes at hand height. Pushing in time with the sway takes much less,"
      " so have an engineer check a piece that people will touch."
    </p>
  </section>
}

view PoseCell(pose: Pose, number: Int) {
  <button class="plain pose" aria-pressed={sway.pose == pose} on.click={sway.place(F64(pose.step))}>
    <span class="pose-number">"{number}"</span>
    <Thumbnail drawn={studio.piece.design} step={pose.step} along={grounds.along}/>
    <span class="lines">
      <b>{figures.lean(rolling.lean_at(F64(pose.step)))}</b>
      <small>{unbroken("center at {figures.whole(studio.roll.heights[pose.step])} mm")}</small>
    </span>
  </button>
}

view TipCell(pose: Pose, side: Side) {
  live tip = tipping.tip(studio.roll, pose, side)
  live work = "{quantity(@tip.joules, "J")} · lifts {quantity(@tip.lift, "mm")}"

  <span class="lines tip-{side.name}">
    <b>{unbroken("{@tip.degrees.to_fixed(1)}°, by {report.pushers(@tip.newtons)}")}</b>
    <small>{unbroken("{quantity(@tip.newtons, "N")} · {@work}")}</small>
  </span>
}
