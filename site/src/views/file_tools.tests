import test_tabs { BrowserTab, css }
import ../browsing { figure, lean, open_file, open_with, saved_design, text_of }
import ../rules/design { Design }
import ../rules/presets { Preset }
import ../rules/samples { half_disc, slab }
import ../rules/scaling

with test_tabs

fn thin_tern() -> Design { Design { ..Preset.tern.design(), thickness: 100 } }

fn download(tab: BrowserTab, button: Str) -> Text {
  before = tab.downloads().size
  tab.click(button)
  tab.downloads()[before].text()
}

test "a saved design opens as it was, as one step that Undo reverses, and opens again" {
  tab = open_with(thin_tern())
  saved = download(tab, "Save design")
  tab.click("Moon")
  open_file(tab, saved)
  expect saved_design(tab) == thin_tern() and lean(tab) == "6.6° right"
  tab.click("Undo")
  expect saved_design(tab) == Preset.moon.design()
  open_file(tab, saved)
  expect saved_design(tab) == thin_tern()
}

test "a file's own thickness is weighed, and shown in the menu" {
  tab = open_with(thin_tern())
  open_file(tab, download(tab, "Save design").replace(`"thickness":100`, `"thickness":120`))
  expect figure(tab, "Mass") == "2,175 kg" and tab.value("Thickness") == "120"
  expect tab.count(css("option[value='120']", text: "120 mm thick")) == 1
}

test "the design that a file replaces is kept, unless the file is that very design" {
  tab = open_with(slab())
  tab.focus("Point 4")
  for _ in 0..2 { open_file(tab, design_file.write(half_disc())) }
  expect text_of(tab, "#selected") == ""
  tab.reload()
  expect saved_design(tab) == half_disc()
  tab.click("My last design")
  expect saved_design(tab) == slab()
}

test "her last design may be one that a typed height has just made, or one from a file" {
  tab = open_with(Preset.tern.design())
  tab.type("Height", "2200")
  tab.click("Moon")
  expect tab.value("Height") == "1,890"
  tab.click("My last design")
  expect saved_design(tab) == scaling.resized(Preset.tern.piece(), 2200).design
  thick_sloop = Design { ..Preset.sloop.design(), thickness: 200 }
  open_file(tab, design_file.write(thick_sloop))
  tab.click("Moon")
  tab.reload()
  tab.click("My last design")
  expect saved_design(tab) == thick_sloop
}

test "a file that's refused says why, and leaves the board, Undo and the kept design as they were" {
  tab = open_with(thin_tern())
  (saved, svg) = (download(tab, "Save design"), download(tab, "Download the SVG"))
  tab.click("Moon")
  tab.type("Thickness", "200 mm thick")
  faulty: List<(List<u8>, Text)> = [
    ([], "It isn’t one that Save design made."),
    (saved.replace("-660", "-900").into_bytes(), "A weight needs 20 mm of steel all round it."),
    (svg.into_bytes(), "It isn’t one that Save design made."),
    ([0xff, 0xd8, 0xff], "It couldn’t be read as text."),
  ]

  for (contents, reason) in faulty {
    open_file(tab, contents)
    expect text_of(tab, "#refusal") == "That file wasn’t opened. {reason}"
    expect saved_design(tab) == Design { ..Preset.moon.design(), thickness: 200 }
  }

  tab.click("Undo")
  expect saved_design(tab) == Preset.moon.design() and not tab.is_visible(css("#refusal"))
  tab.click("My last design")
  expect saved_design(tab) == thin_tern()
}
