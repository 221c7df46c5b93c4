import json
import test_tabs { BrowserTab, css, open_tab }
import ./browsing { figure, lean, mouse, on_board, open_with, saved_design, text_of }
import ./rules/samples { slab, weight_at }

with test_tabs

test "README.md's example stands the tern upright, and downloads its model" {
  tab = open_tab("/")
  expect text_of(tab, "#verdict strong") == "It sways and comes back, leaning 6.6° right."
  tab.click("Suggest ballast")
  expect text_of(tab, "#advice")
    == "Put 150 kg of tungsten in 1 pocket, 280 mm across, where the board shows gold."
  expect figure(tab, "Mass") == "2,719 kg"
  tab.click("Add the ballast")
  expect text_of(tab, "#verdict strong") == "It sways and comes back, upright."
  expect figure(tab, "Mass") == "2,803 kg"
  expect text_of(tab, "#instructions")
    == "Cut it 260 × 195 mm, from sheet 15.0 mm thick. Plug each blue circle (6.6, 9.3 mm) with"
      + " steel rod, and it will balance as the real one does."
  tab.click("Download the SVG")
  expect tab.downloads().map(file => file.name) == ["rocker-1-to-10-plywood.svg"]
}

test "a chosen shape is still there after a reload" {
  tab = open_with(slab())
  tab.click("Moon")
  expect saved_design(tab) == Preset.moon.design()
  tab.reload()
  expect lean(tab) == "3.4° right"
}

test "a saved design that couldn't be built gives way to the tern" {
  tab = open_with(Design { ..slab(), weights: [weight_at(490, 0, 100)] })
  expect lean(tab) == "6.6° right"
}

test "the page says so, and keeps a copy of that design when the next one is saved" {
  unsound = Design { ..slab(), weights: [weight_at(490, 0, 100)] }
  tab = open_with(unsound)
  notice = text_of(tab, "#unopened")
  tab.click("Moon")
  expect tab.stored(:local, "design.unread") == json.encode(unsound)
  expect notice == "The saved design couldn’t be opened, so this is the tern."
  expect text_of(tab, "#unopened") == ""
}

test "the page fits a phone" {
  tab = open_with(Preset.tern.design())
  tab.resize(360, 740)
  expect not tab.overflows_horizontally(css("html"))
}

test "the starting shapes stay where they are when her last design joins them" {
  tab = open_with(slab())
  tab.resize(each(360, 800, 1280), 800)
  before = tab.bounding_box("Boulder")
  tab.click("Boulder")
  expect tab.is_visible("My last design") and tab.bounding_box("Boulder") == before
  expect not tab.overflows_horizontally(css("html"))
}

const units = ["mm", "m", "kg", "N", "J", "s", "adult", "adults", "pocket", "pockets", "weights"]

// Each number on the page that has only a plain space before its unit, where a line could end.
fn loose_figures(tab: BrowserTab) -> List<Text> {
  var loose = List<Text>()
  words = tab.screen().replace("\n", " ").split(' ').list()
  for i in 1..words.size {
    (number, word) = (words[i - 1], words[i])
    unit = word[..word.bytes.find_where(c => c is not 'a'..='z' | 'J' | 'N') else word.size]
    if number.bytes.last()?.is_digit() == true and units.has(unit) { loose.push("{number} {unit}") }
  }

  loose
}

test "no number on the page can be parted from its unit, whatever the width" {
  set_time_limit(120s)
  tab = open_with(Design { ..slab(), weights: List.filled_by(5, i => weight_at(0, -100 * i, 20)) })
  tab.type("Wanted lean", "20")
  mouse.press(tab, on_board(tab, 0, 0))
  mouse.move(tab, on_board(tab, 490, 0))
  expect tab.is_visible(css("#refusal")) and loose_figures(tab) == []
  mouse.lift(tab)
  tab.type("Wanted lean", "3")
  for preset in Preset.all {
    tab.click(preset.label)
    tab.focus("Point 1")
    expect loose_figures(tab) == []
    tab.type("Thickness", "50 mm thick")
    expect loose_figures(tab) == []
  }

  tab.click("Tern")
  tab.type("Strongest gust", "45")
  expect text_of(tab, "#advice").contains("45 m/s") and loose_figures(tab) == []
}

test "the page survives being used at random" {
  set_time_limit(120s)
  open_with(Preset.tern.design()).run_random_steps(80)
}
