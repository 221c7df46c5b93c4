import widgets/tooltips
import ./rules/design { Design }
import ./rules/presets { Preset }
import ./state/commands
import ./state/height_entry
import ./state/layout
import ./state/refusals
import ./state/saving
import ./state/studio
import ./state/sway
import ./views/chart { Chart }
import ./views/lean_panel { LeanPanel }
import ./views/marks { Thumbnail }
import ./views/model_panel { ModelPanel }
import ./views/park { Park }
import ./views/pose_table { PoseTable }
import ./views/site_panel { SitePanel }
import ./views/summary { Summary }
import ./views/workbench { Workbench }

view Page() {
  <main
    on.keydown={
      refusals.move_on()
      layout.forget_press()
      commands.press_anywhere(event)
    }
    on.keyup={refusals.move_on()}
    on.pointerdown={
      refusals.move_on()
      layout.note_press(event)
    }
    // Unlike a mouse, these can work a control and leave the focus in Height.
    on.pointerup={if event.touch or event.pen { height_entry.enter() }}
  >
    <header class="masthead">
      <hgroup>
        <h1>"Rocking Sculpture Balance"</h1>
        <p>"Shape a slab of steel, and see how it rests, rocks and tips."</p>
      </hgroup>
      <Presets/>
    </header>
    if saving.is_unreadable {
      <p id="unopened" role="alert">"The saved design couldn’t be opened, so this is the tern."</p>
    }
    <div class="bench">
      <div class="column">
        <Workbench/>
        <SitePanel/>
        <LeanPanel/>
        <ModelPanel/>
      </div>
      <div class="column">
        <div
          id="summary"
          style.--held={if layout.held is some(held) { "{held.summary}px" } else { none }}
        >
          <Summary/>
        </div>
        <Park/>
        <Chart/>
        <PoseTable/>
      </div>
    </div>
    if layout.held is some(held) { <div class="strut" style.height="{held.page}px"></div> }
    <tooltips.Tooltips/>
  </main>
}

view Presets() {
  <div class="presets" role="group" aria-label="Start from a shape">
    for preset in Preset.all {
      <Shape
        drawn={preset.design()}
        label={preset.label}
        on.choose={studio.start_from(preset.piece())}
      />
    }
    if studio.kept is some(kept) {
      <Shape drawn={kept} label="My last design" on.choose={studio.start_from_kept()}/>
    }
  </div>
}

view Shape(drawn: Design, label: Str, on.choose) {
  <button
    class="ghost"
    on.click={
      on.choose()
      sway.stand_up()
    }
  >
    <Thumbnail drawn={drawn}/>
    {label}
  </button>
}
