import test_tabs { BrowserTab, becomes_true, css, open_tab, wait }
import ../browsing { figure, lean, open_file, open_with, saved_design, text_of }
import ../rules/design { Design }
import ../rules/design_file
import ../rules/presets { Preset }
import ../rules/samples { post, slab }
import ../rules/siting { Site }

with test_tabs

fn readings(tab: BrowserTab) -> Text { text_of(tab, ".settings b") }

test "the site starts level, and is stated with the verdict only while it isn't" {
  tab = open_with(Preset.seed.design())
  expect readings(tab) == "level | level | 0 m/s" and text_of(tab, "#site") == ""
  tab.type("Slope along", "1")
  expect readings(tab) == "falls 1.0° to the right | level | 0 m/s"
  expect text_of(tab, "#site")
    == "Its site has ground that falls 1.0° to the right, with still air."
  expect text_of(tab, ".good #verdict strong") == "It sways and comes back, leaning 21.4° right."
  expect lean(tab) == "21.4° right"
  tab.type("Slope along", "0")
  expect text_of(tab, "#verdict strong") == "It always comes back, upright."
  expect text_of(tab, "#site") == ""
}

test "the slope goes to 5° either way, in steps of 0.1°" {
  tab = open_with(slab())
  for (key, reading) in [
    ("left", "0.1° to the left"), ("home", "5.0° to the left"), ("right", "4.9° to the left"),
    ("end", "5.0° to the right"),
  ] {
    tab.press_in("Slope along", key)
    expect readings(tab).starts_with("falls {reading}")
  }
}

test "the site outlasts a starting shape, Undo and a reload" {
  tab = open_with(Preset.tern.design())
  tab.type("Slope along", "2")
  expect text_of(tab, ".pose b") == "119.4° left | 16.7° right | 174.6° right"
  tab.type("Slope along", "-2")
  expect tab.is_disabled("Undo")
  tab.click("Moon")
  tab.click("Undo")
  tab.reload()
  expect tab.value("Slope along") == "-2" and readings(tab).starts_with("falls 2.0° to the left")
  expect text_of(tab, ".pose b") == "123.4° left | 3.7° left | 170.6° right"
}

test "the site is in no file, and opening one leaves it alone" {
  tab = open_with(Preset.tern.design())
  for slope in ["0", "3.3"] {
    tab.type("Slope along", slope)
    tab.click("Save design")
    tab.click("Download the SVG")
  }

  files = tab.downloads().map(file => file.text())
  expect files.size == 4 and files[..2] == files[2..]
  open_file(tab, design_file.write(slab()))
  expect saved_design(tab) == slab() and lean(tab) == "3.3° right"
}

test "a post stays standing when the ground swings from one side to the other" {
  tab = open_with(post(400), site: Site { along: -50 })
  tab.type("Slope along", "5")
  wait(3s)
  expect lean(tab) == "5.0° right"
  expect text_of(tab, ".pose b") == "175.0° left | 85.0° left | 5.0° right | 95.0° right"
  expect tab.texts(css(".pose small"))[2] == "center at 1,000 mm"
  expect tab.texts(css(".tip-right small"))[2] == "946 N · 35 J · lifts 1.9 mm"
}

test "a saved site that's out of range gives way to level ground, and the page says so" {
  tab = open_with(slab())
  tab.store(:local, "site", `{"along":51}`)
  tab.reload()
  notice = "The saved site couldn’t be opened, so this is level ground in still air."
  expect tab.is_visible(notice) and lean(tab) == "upright"
  tab.type("Slope along", "1")
  expect not tab.is_visible(notice)
}

test "the piece is judged on the site that's shown, even if there's no room to save it" {
  tab = open_with(slab())
  tab.set_storage_full(true)
  tab.type("Slope along", "2")
  expect tab.value("Slope along") == "2" and lean(tab) == "2.0° right"
}

test "two tabs share the site" {
  first = open_with(slab())
  second = open_tab("/")
  second.type("Slope along", "-1.5")
  expect becomes_true(5s, () => lean(first) == "1.5° left")
  first.type("Strongest gust", "12")
  second.type("Slope across", "0.3")
  both = "falls 1.5° to the left | falls 0.3° toward a face | 12 m/s"
  expect becomes_true(5s, () => readings(first) == both and readings(second) == both)
}

test "a slope across makes the tern easier to push onto its face, and changes no pose" {
  tab = open_with(Preset.tern.design())
  on_level = text_of(tab, ".poses td")
  tab.type("Slope across", "2")
  expect text_of(tab, "#site")
    == "Its site has ground that falls 2.0° toward a face, with still air."
  expect text_of(tab, ".good #verdict strong") == "It sways and comes back, leaning 6.6° right."
  expect text_of(tab, "#verdict span")
    .starts_with("It takes 1,032 N, about 3 adults, to push it onto")
  expect figure(tab, "Falls on its face at") == "3.2°" and figure(tab, "Blows over at") == "30 m/s"
  expect on_level.contains("center at 818 mm") and text_of(tab, ".poses td") == on_level
}

test "the summary gives the gust that blows it over, even in still air" {
  (thickness, gust) = each((150, "38 m/s"), (100, "26 m/s"))
  tab = open_with(Design { ..Preset.tern.design(), thickness })
  expect figure(tab, "Blows over at") == gust
}

test "the tern turns red when the gust reaches it, and stays so after a reload" {
  tab = open_with(Preset.tern.design())
  tab.type("Strongest gust", "29")
  expect text_of(tab, "#site") == "Its site has level ground, with gusts of up to 29 m/s."
  tab.type("Slope across", "2")
  expect tab.count(css(".summary.good")) == 1
  tab.press_in("Strongest gust", "right")
  tab.reload()
  expect text_of(tab, ".poor #verdict strong") == "The wind could blow it over."
  expect text_of(tab, "#verdict span").ends_with("would stand it is 200 mm.")
  tab.type("Thickness", "200 mm thick")
  expect tab.count(css(".summary.good")) == 1
}

test "with each setting at its end, the boulder's figures stop at 0" {
  tab = open_with(Preset.boulder.design())
  for setting in ["Slope along", "Slope across", "Strongest gust"] { tab.press_in(setting, "end") }
  expect text_of(tab, ".poor #verdict strong") == "It falls on its face on this ground."
  expect figure(tab, "Falls on its face at") == "0.0°" and figure(tab, "Blows over at") == "0 m/s"
  expect text_of(tab, "#site")
    == "Its site has ground that falls 5.0° to the right and 5.0° toward a face, with gusts of up to 60 m/s."
}
