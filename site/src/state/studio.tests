import test_tabs { BrowserTab, css, open_tab }
import ../browsing { saved_design }

with test_tabs

fn mass_shown(tab: BrowserTab) -> Text { tab.texts(css(".summary dd"))[1] }

test "a reshaped tern outlasts two starting shapes and a reload" {
  tab = open_tab("/")
  tab.set_frame_rate(10)
  expect not tab.is_visible("My last design")
  tab.type("Thickness", "100 mm thick")
  tab.click("Moon")
  tab.click("Seed")
  tab.reload()
  expect saved_design(tab) == Preset.seed.piece().design
  tab.click("My last design")
  expect saved_design(tab) == Design { ..Preset.tern.piece().design, thickness: 100 }
  expect mass_shown(tab) == "1,813 kg"
}
