import widgets/tooltips
import ./rules/design { Design }
import ./rules/presets { Preset }
import ./state/commands
import ./state/last_press
import ./state/saving
import ./state/studio
import ./state/sway
import ./views/chart { Chart }
import ./views/height_field { AroundHeight }
import ./views/lean_panel { LeanPanel }
import ./views/marks { Thumbnail }
import ./views/model_panel { ModelPanel }
import ./views/park { Park }
import ./views/pose_table { PoseTable }
import ./views/site_panel { SitePanel }
import ./views/still_board { PageRoom, SummaryRoom }
import ./views/summary { Summary }
import ./views/workbench { Workbench }

view Page() {
  <AroundHeight
    on.keydown={
      last_press.forget()
      commands.press_anywhere(event)
    }
    on.pointerdown={last_press.note(event)}
  >
    <header class="masthead">
      <hgroup>
        <h1>"Rocking Sculpture Balance"</h1>
        <p>"Shape a slab of steel, and see how it rests, rocks and tips."</p>
      </hgroup>
      <Presets/>
    </header>
    if saving.is_unreadable {
      <p id="unopened" role="alert">"The saved design couldn’t be opened, so this is the tern."</p>
    }
    <div class="bench">
      <div class="column">
        <Workbench/>
        <SitePanel/>
        <LeanPanel/>
        <ModelPanel/>
      </div>
      <div class="column">
        <SummaryRoom><Summary/></SummaryRoom>
        <Park/>
        <Chart/>
        <PoseTable/>
      </div>
    </div>
    <PageRoom/>
    <tooltips.Tooltips/>
  </AroundHeight>
}

view Presets() {
  <div class="presets" role="group" aria-label="Start from a shape">
    for preset in Preset.all {
      <Shape
        drawn={preset.design()}
        label={preset.label}
        on.choose={studio.start_from(preset.piece())}
      />
    }
    if studio.kept is some(kept) {
      <Shape drawn={kept} label="My last design" on.choose={studio.start_from_kept()}/>
    }
  </div>
}

view Shape(drawn: Design, label: Str, on.choose) {
  <button
    class="ghost"
    on.click={
      on.choose()
      sway.stand_up()
    }
  >
    <Thumbnail drawn={drawn}/>
    {label}
  </button>
}
