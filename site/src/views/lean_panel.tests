import math { pi }
import test_tabs { css, wait }
import ../browsing {
  lean, middle_of, millimeters_per_pixel, mouse, on_board, open_with, saved_design, text_of,
}
import ../rules/design { Design }
import ../rules/plain
import ../rules/plane { Point }
import ../rules/presets { Preset }
import ../rules/samples { half_disc, keel_block, slab, slanted_block, weight_at }
import ../rules/siting { Site }
import ../rules/sketches { sketch }
import ../rules/vector { Vector }

with test_tabs

test "the ballast that's drawn and described is what's added, and it gives the lean" {
  tab = open_with(half_disc())
  tab.type("Wanted lean", "-4")
  drawn = ["cx", "cy", "r"].map(name => tab.attribute(css(".suggested"), name) else "")
  described = text_of(tab, "#advice")
  tab.click("Add the ballast")
  [weight] = saved_design(tab).weights else panic("one pocket should do")
  expect drawn == ["{weight.at.x}", "{weight.at.y}", "{weight.radius}"]

  // The pocket is 90 mm deep, and tungsten weighs 18 g for each cubic centimeter.
  kilograms = (pi * F64(weight.radius * weight.radius) * 90.0 * 0.000018).to_fixed(0)
  expect described.starts_with("Put {kilograms} kg of tungsten in 1 pocket, {2 * weight.radius} mm")
  expect text_of(tab, "#advice") == "It rests at that lean now."
  wait(30s)
  expect lean(tab) == "4.0° left"
}

test "lead is used when it's chosen, and every pocket of it is drawn and counted" {
  tab = open_with(half_disc())
  tab.click("With lead")
  tab.type("Wanted lean", "7")
  (drawn, described) = (tab.count(css(".suggested")), text_of(tab, "#advice"))
  tab.click("Add the ballast")
  weights = saved_design(tab).weights
  expect drawn > 1 and weights.size == drawn and weights.all(weight => weight.metal == :lead)

  // Lead weighs 11.34 g for each cubic centimeter.
  kilograms = pi * F64(weights.sum(weight => weight.radius * weight.radius)) * 90.0 * 0.00001134
  sizes = weights.map(weight => "{2 * weight.radius}").join(" + ")
  expect described.starts_with(
    "Put {kilograms.to_fixed(0)} kg of lead in {drawn} pockets, {sizes} mm"
  )
}

test "on the screen, the plate, its weights and the ballast are the right way up and in their places" {
  tab = open_with(Design { ..half_disc(), weights: [weight_at(-300, -700, 100)] })
  tab.type("Wanted lean", "4")
  board = tab.bounding_box(css("#board"))
  drawn = [".steel", ".weight", ".suggested"].map(mark => {
    offset = middle_of(tab, css("#board {mark}")) - middle_of(tab, css("#board"))
    (Vector { x: offset.x, y: -offset.y } * millimeters_per_pixel(board)).rounded()
  })

  tab.click("Add the ballast")
  expect drawn == [Point { x: 0, y: -500 }] + saved_design(tab).weights.map(weight => weight.at)
}

test "a suggestion can be dismissed, and doesn't outlive its shape" {
  tab = open_with(half_disc())
  tab.type("Wanted lean", "6")
  tab.click("Dismiss")
  expect tab.count(css(".suggested")) == 0
  tab.click("Suggest ballast")
  expect tab.count(css(".suggested")) == 1 and tab.is_visible("Add the ballast")
  tab.click("Boulder")
  expect text_of(tab, "#advice")
    == "No ballast was found for that lean. Try a rounder base, or a hole on the other side."
  expect tab.count(css(".suggested")) == 0 and not tab.is_visible("Add the ballast")
}

test "a suggestion is put away during a drag, and is back when that's canceled" {
  tab = open_with(Preset.tern.design())
  tab.click("Suggest ballast")
  offer = "Put 150 kg of tungsten in 1 pocket, 280 mm across, where the board shows gold."
  expect text_of(tab, "#advice") == offer
  mouse.press(tab, on_board(tab, 690, 790))
  mouse.move(tab, on_board(tab, 690, 850))
  expect text_of(tab, "#advice") == "Let go to see the ballast for this shape."
  expect tab.count(css(".suggested")) == 0
  tab.press("escape")
  mouse.lift(tab)
  expect text_of(tab, "#advice") == offer and tab.attribute(css(".suggested"), "r") == "140"
}

test "a fallen piece is stood up to show its new lean" {
  tab = open_with(half_disc())
  tab.click(css(".pose", showing: "upside down"))
  tab.type("Wanted lean", "3")
  tab.click("Add the ballast")
  expect lean(tab) == "3.0° right"
}

test "ballast that leaves a piece for a child to tip comes with a warning, which stays once it's added" {
  tab = open_with(slanted_block(1050))
  tab.click("Suggest ballast")
  expect text_of(tab, "#advice").contains("gold. Take care at that lean. One person could tip it")
  tab.click("Add the ballast")
  expect text_of(tab, "#advice").contains("now. Take care at that lean. One person could tip it")
}

test "the warning is about the wanted lean, and not the most upright one" {
  tab = open_with(keel_block())
  tab.type("Wanted lean", "10")
  expect text_of(tab, "#advice")
    == "It rests at that lean now. Take care at that lean. One person could tip it over."
      + " It tips if it’s rolled 1.8° to the left, which takes 207 N: about 1 adult."
  tab.type("Wanted lean", "-5")
  expect text_of(tab, "#advice") == "It rests at that lean now."
}

test "on any piece, a suggestion has a warning just if one adult could then fell it from that lean" {
  set_time_limit(120s)
  tab = open_with(sketch(each(0, 1, 3, 4, 6, 38)).design)
  for wanted in [-20, 10] {
    tab.type("Wanted lean", "{wanted}")
    if not tab.is_visible("Add the ballast") { continue }
    is_warned = text_of(tab, "#advice").contains("One person could")
    tab.click("Add the ballast")
    if plain.can_adult_fell(saved_design(tab), F64(wanted)) is some(is_risky) {
      expect is_warned == is_risky
    }

    tab.click("Undo")
  }
}

test "a piece that has no room for more weights is told so, and its shape isn't blamed" {
  weights = List.filled_by(8, i => weight_at(0, -100 - 100 * i, 20))
  tab = open_with(Design { ..half_disc(), weights })
  tab.click("With lead")
  tab.type("Wanted lean", "7")
  expect text_of(tab, "#advice")
    == "No ballast was found for that lean. It can hold 8 weights and has 8, so try removing some."
}

fn sloop_with_weights(count: Size) -> Design {
  weights = [0, -100, 100, -200, 200][..count].map(x => weight_at(x, -600, 20))
  Design { ..Preset.sloop.design(), weights }
}

test "a sloop with five small weights is told to try tungsten, which works" {
  tab = open_with(sloop_with_weights(5))
  tab.click("With lead")
  tab.type("Wanted lean", "10")
  expect text_of(tab, "#advice")
    == "No ballast was found for that lean. Try tungsten, or a hole on the other side."
      + " It can hold 8 weights and has 5, so removing some may also help."
  tab.click("With tungsten")
  expect tab.is_visible("Add the ballast")
}

test "with four, it isn't told of the limit" {
  tab = open_with(sloop_with_weights(4))
  tab.click("With lead")
  tab.type("Wanted lean", "10")
  expect text_of(tab, "#advice")
    == "No ballast was found for that lean. Try tungsten, or a hole on the other side."
}

test "a failed search gives the usual remedy unless the piece is full, and the limit from five weights on" {
  set_time_limit(120s)

  // No ballast can stand a slab on its corner, however many pockets are left.
  tab = open_with(Design { ..slab(), weights: List.filled_by(8, i => weight_at(0, -100 * i, 20)) })
  tab.type("Wanted lean", "20")
  for held in reverse 0..=8 {
    for (choice, remedy) in [
      ("With lead", "Try tungsten"), ("With tungsten", "Try a rounder base"),
    ] {
      tab.click(choice)
      said = text_of(tab, "#advice")
      expect said.starts_with("No ballast was found for that lean.")
      expect said.contains(remedy) == (held < 8)
      expect said.contains("It can hold 8 weights and has {held},") == (held >= 5)
    }

    if held > 0 { tab.press_in("Weight {held}", "delete") }
  }
}

test "ballast stands the sloop upright on a slope, and so leans it uphill on level ground" {
  tab = open_with(Preset.sloop.design(), site: Site { along: 10 })
  expect lean(tab) == "5.0° right"
  tab.click("Suggest ballast")
  expect text_of(tab, "#advice").ends_with("where the board shows gold.")
  tab.type("Strongest gust", "50")
  expect text_of(tab, "#advice")
    .contains("gold. Take care at that lean. The wind could blow it over.")
  tab.click("Add the ballast")
  expect tab.texts(css(".pose b")).has("upright")
  tab.type("Slope along", "0")
  expect lean(tab).ends_with("° left") and tab.is_visible("Add the ballast")
}

test "the site's warnings are about the ballasted piece, and not the one on the board" {
  // The half disc blows over at 30 m/s, and falls on its face at 4.96°.
  tab = open_with(half_disc(), site: Site { gust: 30 })
  tab.type("Wanted lean", "9")
  expect text_of(tab, "#verdict strong") == "The wind could blow it over."
  expect text_of(tab, "#advice").ends_with("where the board shows gold.")
  tab.type("Slope across", "5")
  expect text_of(tab, "#advice")
    .contains("gold. Take care at that lean. It falls on its face on this ground.")
}
