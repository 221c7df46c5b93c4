// Sets the site that the piece is judged on.
import ../rules/figures { unbroken }
import ../rules/siting { most_gust, most_slope }
import ../state/grounds

const most_degrees = siting.degrees(most_slope)

fn in_tenths(degrees: F64) -> Int { (degrees * 10.0).round().to_int_clamped() }

pub view SitePanel() {
  <section class="panel" aria-labelledby="site-title">
    <header><h2 id="site-title">"The site"</h2></header>
    if grounds.is_saved_unreadable {
      <p role="alert">"The saved site couldn’t be opened, so this is level ground in still air."</p>
    }
    <div class="settings">
      <Setting
        name="Slope along"
        reading={
          if grounds.along == 0 { "level" } else { "falls {siting.fall_along(grounds.along)}" }
        }
        min={-most_degrees}
        max={most_degrees}
        step="0.1"
        amount={siting.degrees(grounds.along)}
        on.set={grounds.set_along(in_tenths(value))}
      />
      <Setting
        name="Slope across"
        reading={
          if grounds.site.across == 0 {
            "level"
          } else {
            "falls {siting.fall_across(grounds.site.across)}"
          }
        }
        min="0"
        max={most_degrees}
        step="0.1"
        amount={siting.degrees(grounds.site.across)}
        on.set={grounds.set_across(in_tenths(value))}
      />
      <Setting
        name="Strongest gust"
        reading="{grounds.site.gust} m/s"
        min="0"
        max={most_gust}
        amount={F64(grounds.site.gust)}
        on.set={grounds.set_gust(value.round().to_int_clamped())}
      />
    </div>
  </section>
}

view Setting(name: Str, reading: Str, amount: F64, on.set: F64, ...input) {
  <span aria-hidden="true">{name}</span>
  <input
    type="range"
    aria-label={name}
    aria-valuetext={reading}
    ...
    value={amount}
    on.input={on.set(value)}
  />
  <b aria-hidden="true">{unbroken(reading)}</b>
}
