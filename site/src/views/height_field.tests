import json
import test_tabs { BrowserTab, becomes_true, css }
import ../browsing {
  enter_height, figure, finger, middle_of, mouse, on_board, open_with, saved_design, text_of,
}
import ../rules/design { Design }
import ../rules/presets { Preset }
import ../rules/samples { box, corner, post, smooth, weight_at }
import ../rules/scaling
import ../rules/siting { Site }
import ../rules/vector { Vector }

with test_tabs

fn headline(tab: BrowserTab) -> Text { text_of(tab, "#verdict strong") }
fn detail(tab: BrowserTab) -> Text { text_of(tab, "#verdict span") }

test "the tern grows to 2,200 on Enter and not before, and is the same after a reload" {
  tab = open_with(Preset.tern.design())
  expect tab.value("Height") == "1,950"
  tab.type("Height", "2200")
  expect figure(tab, "Size") == "2.60 × 1.95 m" and saved_design(tab) == Preset.tern.design()
  tab.press("enter")
  for _ in 0..2 {
    expect tab.value("Height") == "2,200"
    expect figure(tab, "Size") == "2.93 × 2.20 m" and figure(tab, "Mass") == "3,462 kg"
    expect headline(tab) == "It sways and comes back, leaning 6.4° right."
    expect detail(tab).starts_with("It takes 2,123 N, about 6 adults, to push it onto its face")
    tab.focus("Weight 1")
    expect text_of(tab, "#selected").ends_with("384 mm across")
    tab.reload()
  }
}

fn low_slab() -> Design {
  Design { outline: box(200, 0, 800, 400), weights: [weight_at(400, 200, 100)] }
}

fn grown_slab() -> Design {
  Design { outline: box(-750, -500, 750, 500), weights: [weight_at(-250, 0, 250)] }
}

test "a slab stays put at its own height, and another is one step for Undo and Redo" {
  tab = open_with(low_slab())
  expect tab.value("Height") == "400"
  enter_height(tab, "400")
  expect saved_design(tab) == low_slab() and tab.is_disabled("Undo")
  enter_height(tab, "1,000")
  expect saved_design(tab) == grown_slab()
  tab.click("Undo")
  expect saved_design(tab) == low_slab() and tab.value("Height") == "400"
  expect tab.is_disabled("Undo")
  tab.click("Redo")
  expect saved_design(tab) == grown_slab() and tab.value("Height") == "1,000"
}

test "leaving the field enters the height, whether by Tab or by a press on the board" {
  tab = open_with(low_slab())
  tab.type("Height", "1000")
  if each(true, false) { tab.press("tab") } else { mouse.click(tab, on_board(tab, -1200, -1000)) }

  expect saved_design(tab) == grown_slab()
  tab.click("Undo")
  expect saved_design(tab) == low_slab() and tab.is_disabled("Undo")
}

fn grown_tern() -> Design { scaling.resized(Preset.tern.piece(), 2200).design }

test "a click on a + enters the height, and adds no point" {
  tab = open_with(Preset.tern.design())
  for typed in ["2400", "2200"] {
    tab.type("Height", typed)
    mouse.click(tab, on_board(tab, 340, -891))
    if typed == "2400" {
      expect saved_design(tab) == Preset.tern.design() and tab.is_disabled("Undo")
      expect text_of(tab, "#refusal").contains("3.2 m wide")
    }
  }

  expect tab.value("Height") == "2,200" and saved_design(tab).outline.size == 16
  tab.click("Undo")
  expect saved_design(tab) == Preset.tern.design() and tab.is_disabled("Undo")
}

test "a finger that drags a point enters the height, and moves nothing until its next drag" {
  tab = open_with(Preset.tern.design())
  tab.type("Height", "2200")
  finger.drag(tab, on_board(tab, 690, 790), on_board(tab, 690, 900))
  expect saved_design(tab) == grown_tern()
  head = grown_tern().outline[6].at
  finger.drag(tab, on_board(tab, head.x, head.y), on_board(tab, head.x, 1000))
  expect saved_design(tab).outline[6].at.y == 1000
}

// Goes back to the start, and gives each design that was undone, the earliest last.
fn undo_all(tab: BrowserTab) -> List<Design> {
  var undone = List<Design>()
  while tab.is_enabled("Undo") {
    undone.push(saved_design(tab))
    tab.click("Undo")
  }

  undone
}

test "wherever the board is pressed or pulled, a typed height is taken or refused, and that's all" {
  set_time_limit(120s)
  (hand, typed) = (each(mouse, finger), each("2200", "2400"))
  tab = open_with(Preset.tern.design())

  // These are a +, a point, the weight, a hole and bare paper.
  for (x, y) in [(340, -891), (690, 790), (-250, -660), (-150, 150), (-1400, -1200)] {
    tab.type("Height", typed)
    at = on_board(tab, x, y)
    hand.drag(tab, at, at + Vector { x: 20.0 })
    expect text_of(tab, "#refusal").contains("3.2 m wide") == (typed == "2400")
    expect undo_all(tab) == if typed == "2200" { [grown_tern()] } else { [] }
    tab.press("escape")
  }
}

test "whatever else is used next, a typed height is taken first, or its refusal is left to be read" {
  set_time_limit(120s)
  (hand, typed) = (each(mouse, finger), each("2200", "2400"))
  tab = open_with(Preset.tern.design())
  tapped: List<Text> = ["Cut a hole", "Smaller", "Moon", "Nudge left", css("h1")]
  pulled: List<Text> = [css("#park"), "Roll the sculpture", "Strongest gust"]
  for target in tapped + pulled {
    tab.focus("Weight 1")
    tab.type("Height", typed)
    at = middle_of(tab, target)
    if pulled.has(target) {
      hand.drag(tab, at, at + Vector { x: 30.0 })
    } else {
      hand.click(tab, at)
    }

    expect text_of(tab, "#refusal").contains("3.2 m wide") == (typed == "2400")
    expect (undo_all(tab).last() == grown_tern()) == (typed == "2200")
    tab.press("escape")
  }
}

test "ballast that's added straight from the field is the resized piece's, in a step of its own" {
  tab = open_with(Preset.tern.design())
  tab.click("With lead")
  expect text_of(tab, "#advice").contains(" 532 + 150 mm across")
  tab.type("Height", "2200")
  tab.click("Add the ballast")
  expect tab.value("Height") == "2,200" and headline(tab).ends_with(" upright.")
  expect saved_design(tab).weights[1..].map(weight => 2 * weight.radius) == [606, 154]
  tab.click("Undo")
  expect saved_design(tab) == grown_tern() and grown_tern().weights.size == 1
  tab.click("Undo")
  expect saved_design(tab) == Preset.tern.design()
}

test "a tap in the field, or a swipe that scrolls the page, leaves her typing as it is" {
  tab = open_with(Preset.tern.design())
  tab.resize(820, 1180)
  tab.type("Height", "22")
  tab.tap("Height")
  verdict = middle_of(tab, css("#verdict"))
  finger.drag(tab, verdict, verdict - Vector { y: 100.0 })
  expect middle_of(tab, css("#verdict")).y < verdict.y
  expect tab.value("Height") == "22" and text_of(tab, "#refusal") == ""
}

test "if the button that leaves the field is refused too, both reasons are given" {
  tab = open_with(Design { outline: box(0, 0, 70, 1000) })
  tab.type("Height", "tall")
  for reasons in ["The height has to be a whole number from 300 to 2,600 mm. ", ""] {
    tab.click("Cut a hole")
    expect text_of(tab, "#refusal") == "{reasons}There’s no room for a hole."
  }
}

test "the figure that's shown, typed again, doesn't cost her the next drag" {
  tab = open_with(post(400))
  tab.type("Height", "2,000")
  tab.press(each("tab", "enter"))
  mouse.drag(tab, on_board(tab, 150, 1000), on_board(tab, 150, 1100))
  expect tab.value("Height") == "2,100"
}

test "a tern with its suggested ballast grows to 2,000, and is told which height is nearest to 1,998" {
  tab = open_with(Preset.tern.design())
  tab.click("With lead")
  tab.type("Wanted lean", "15")
  tab.click("Add the ballast")
  ballasted = saved_design(tab)
  expect ballasted.weights[1..] == [weight_at(620, -121, 313), weight_at(1003, 511, 30)]
  enter_height(tab, "2000")
  expect tab.value("Height") == "2,000" and text_of(tab, "#refusal") == ""
  tab.click("Undo")
  expect saved_design(tab) == ballasted
  enter_height(tab, "1998")
  expect text_of(tab, "#refusal")
    == "It can’t be 1,998 mm tall. A wall would be under 20 mm, only because of rounding."
      + " The nearest height that works is 1,999 mm."
}

test "at 1,973 that tern's weights are rounded away from their walls, which moves its lean" {
  tab = open_with(Preset.tern.design())
  tab.click("With lead")
  tab.type("Wanted lean", "15")
  tab.click("Add the ballast")
  enter_height(tab, "1973")
  expect tab.value("Height") == "1,973" and headline(tab).ends_with(" leaning 14.6° right.")
  expect saved_design(tab).weights
    == [weight_at(-222, -693, 172), weight_at(657, -147, 317), weight_at(1045, 492, 30)]
}

test "a curve that's steered by two close points misses its height, and the field shows by how much" {
  tab = open_with(Design {
    outline: [smooth(-700, 0), smooth(-690, -44), corner(700, 0), smooth(0, 500)],
  })

  enter_height(tab, "2000")
  expect tab.value("Height") == "1,995" and text_of(tab, "#refusal") == ""
}

test "a smaller moon is green, and a still smaller one could be pushed over" {
  tab = open_with(Preset.moon.design())
  expect tab.value("Height") == "1,890"
  enter_height(tab, "1,200")
  expect figure(tab, "Mass") == "760 kg"
  expect text_of(tab, ".good #verdict strong") == "It sways and comes back, leaning 3.4° right."
  expect detail(tab).contains("476 N, about 2 adults, to push it onto its face")
  enter_height(tab, "800")
  expect headline(tab) == "One person could push it onto its face."

  // A perfect copy would take 317 N, and rounding its points moves that by well under 1%.
  expect detail(tab).starts_with("A push of 318 N on its face")
}

test "a taller seed blows over in the gust that it stood, and the site stays" {
  tab = open_with(Preset.seed.design(), site: Site { gust: 36 })
  expect tab.is_visible(css(".summary.good")) and figure(tab, "Blows over at") == "38 m/s"
  enter_height(tab, "2,500")
  expect headline(tab) == "The wind could blow it over."
    and figure(tab, "Blows over at") == "36 m/s"
  expect tab.value("Strongest gust") == "36"
}

test "a refused height is explained, and leaves the tern and its figure as they were" {
  tab = open_with(Preset.tern.design())
  for typed in ["299", "2601", "1500.5", "tall", "", "2400", "2400"] {
    enter_height(tab, typed)
    expect text_of(tab, "#refusal")
      == if typed == "2400" {
        "It can’t be 2,400 mm tall. It would be 3.2 m wide, and the plate is 3 m."
      } else {
        "The height has to be a whole number from 300 to 2,600 mm."
      }

    expect tab.value("Height") == "1,950" and tab.is_disabled("Undo")
    expect saved_design(tab) == Preset.tern.design()
  }

  enter_height(tab, "1950")
  expect text_of(tab, "#refusal") == "" and tab.value("Height") == "1,950"
}

test "Escape puts the old figure back, and leaving then enters nothing" {
  tab = open_with(Preset.tern.design())
  tab.type("Height", "2000")
  tab.press("escape")
  expect tab.value("Height") == "1,950"
  tab.press(each("tab", "enter"))
  expect saved_design(tab) == Preset.tern.design() and tab.is_disabled("Undo")
}

test "a post's height follows a drag and Undo, and at half its size it could be tipped" {
  tab = open_with(post(400))
  mouse.press(tab, on_board(tab, 150, 1000))
  mouse.move(tab, on_board(tab, 150, 1050))
  expect tab.value("Height") == "2,050"
  mouse.move(tab, on_board(tab, 150, 1100))
  mouse.lift(tab)
  expect tab.value("Height") == "2,100"
  tab.click("Undo")
  expect tab.value("Height") == "2,000"
  enter_height(tab, "1,000")
  expect figure(tab, "Size") == "0.15 × 1.00 m" and figure(tab, "Mass") == "471 kg"
  expect headline(tab) == "One person could tip it over." and detail(tab).contains(" 345 N")
}

test "a resized moon is kept as her last design" {
  tab = open_with(Preset.moon.design())
  enter_height(tab, "1,200")
  smaller = saved_design(tab)
  tab.click("Seed")
  expect tab.value("Height") == "2,200"
  tab.click("My last design")
  expect tab.value("Height") == "1,200" and saved_design(tab) == smaller
}

test "resizing leaves her last design alone, the first time and the next" {
  tab = open_with(Preset.tern.design())
  tab.click("Cut a hole")
  hers = saved_design(tab)
  tab.click("Moon")
  for typed in ["1,500", "1,600"] {
    enter_height(tab, typed)
    tab.reload()
    expect tab.value("Height") == typed
  }

  tab.click("My last design")
  expect saved_design(tab) == hers and hers.holes.size == 3
}

test "the suggested ballast and the tabletop model are those of the resized piece" {
  tab = open_with(Preset.moon.design())
  tab.click("Suggest ballast")
  before = (text_of(tab, "#advice"), text_of(tab, "#instructions"))
  enter_height(tab, "1,500")
  after = (text_of(tab, "#advice"), text_of(tab, "#instructions"))
  expect after.0 != before.0 and after.1 != before.1
  tab.reload()
  tab.click("Suggest ballast")
  expect (text_of(tab, "#advice"), text_of(tab, "#instructions")) == after
}

test "a half-typed height gives way to a piece that another tab saves" {
  tab = open_with(low_slab())
  tab.type("Height", "15")
  tab.store(:local, "design", json.encode(grown_slab()))
  expect becomes_true(5s, () => tab.value("Height") == "1,000")
  tab.press("tab")
  expect saved_design(tab) == grown_slab() and text_of(tab, "#refusal") == ""
}

test "a refusal can still be read when the field was left for the board" {
  tab = open_with(Preset.tern.design())
  tab.type("Height", "2400")

  // With nothing to undo, Tab goes to a part. The presses are on bare paper, and on a point.
  if each(none, some((-1400, -1200)), some((0, -950))) is some((x, y)) {
    mouse.click(tab, on_board(tab, x, y))
  } else {
    tab.press("tab")
  }

  expect text_of(tab, "#refusal").contains("3.2 m wide") and tab.value("Height") == "1,950"
  expect saved_design(tab) == Preset.tern.design() and tab.is_disabled("Undo")
}

test "it goes at Escape, or when the piece changes" {
  tab = open_with(low_slab())
  enter_height(tab, "tall")
  expect tab.is_visible(css("#refusal"))
  tab.press("escape")
  expect not tab.is_visible(css("#refusal"))
  enter_height(tab, "tall")
  tab.click("Moon")
  expect not tab.is_visible(css("#refusal"))
  enter_height(tab, "tall")
  tab.click("Undo")
  expect not tab.is_visible(css("#refusal"))
}

test "the keys for Undo and Redo work straight after Enter, but not in the middle of typing" {
  tab = open_with(low_slab())
  enter_height(tab, "1,000")
  tab.press("ctrl+z")
  expect saved_design(tab) == low_slab() and tab.value("Height") == "400"
  tab.press("ctrl+shift+z")
  expect saved_design(tab) == grown_slab() and tab.value("Height") == "1,000"
  tab.type("Height", "15")
  tab.press("ctrl+z")
  expect saved_design(tab) == grown_slab()
}

test "the height stays beside the thickness, and Redo beside Undo, at any width" {
  tab = open_with(low_slab())
  for width in [360, 390, 1000, 1280] {
    tab.resize(width, 800)
    expect tab.bounding_box("Height").y == tab.bounding_box("Thickness").y
    expect tab.bounding_box("Redo").y == tab.bounding_box("Undo").y
  }
}
