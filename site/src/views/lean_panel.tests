import math { pi }
import test_tabs { css, wait }
import ../browsing { lean, open_with, saved_design, text_of }
import ../rules/samples { half_disc }

with test_tabs

test "the ballast that's drawn and described is what's added, and it gives the lean" {
  tab = open_with(half_disc())
  tab.type("Wanted lean", "-4")
  drawn = ["cx", "cy", "r"].map(name => tab.attribute(css(".suggested"), name) else "")
  described = text_of(tab, "#advice")
  tab.click("Add the ballast")
  [weight] = saved_design(tab).weights else panic("one pocket should do")
  expect drawn == ["{weight.at.x}", "{weight.at.y}", "{weight.radius}"]

  // The pocket is 90 mm deep, and tungsten weighs 18 g for each cubic centimeter.
  kilograms = (pi * F64(weight.radius * weight.radius) * 90.0 * 0.000018).to_fixed(0)
  expect described.starts_with("Put {kilograms} kg of tungsten in 1 pocket, {2 * weight.radius} mm")
  expect text_of(tab, "#advice") == "It rests at that lean now."
  wait(30s)
  expect lean(tab) == "4.0° left"
}

test "a suggestion can be dismissed, and doesn't outlive its shape" {
  tab = open_with(half_disc())
  tab.type("Wanted lean", "6")
  tab.click("Dismiss")
  expect tab.count(css(".suggested")) == 0
  tab.click("Suggest ballast")
  expect tab.count(css(".suggested")) == 1 and tab.is_visible("Add the ballast")
  tab.click("Boulder")
  expect text_of(tab, "#advice").starts_with("No ballast was found")
  expect tab.count(css(".suggested")) == 0 and not tab.is_visible("Add the ballast")
}

test "a fallen piece is stood up to show its new lean" {
  tab = open_with(half_disc())
  tab.click(css(".pose", showing: "upside down"))
  tab.type("Wanted lean", "3")
  tab.click("Add the ballast")
  expect lean(tab) == "3.0° right"
}
