import test_tabs { css, wait }
import ../browsing { lean, open_with, text_of }
import ../rules/design { Design }
import ../rules/presets { Preset }
import ../rules/samples { regular, slab, wedge }

with test_tabs

test "a slab's four poses are listed once each, in rolling order" {
  tab = open_with(slab())
  expect text_of(tab, "#poses-title") == "4 ways to rest"
  expect text_of(tab, ".pose b") == "upside down | 90.0° left | upright | 90.0° right"
  expect tab.texts(css(".pose small"))[1..3] == ["center at 500 mm", "center at 1,000 mm"]

  tab.click(css(".pose", showing: "90.0° left"))
  wait(1s)
  expect lean(tab) == "90.0° left"
  expect text_of(tab, ".pose[aria-pressed=true] b") == "90.0° left"
  picture = tab.attribute(css(".pose[aria-pressed=true] path"), "transform") else ""
  expect picture.contains("rotate(90")
}

test "a wedge shows a different tipping point on each side" {
  // It weighs 2,079 N. Its center is 200 mm up, 300 mm from the left end and 600 from the right.
  tab = open_with(wedge(100))
  expect tab.texts(css(".pose b"))[1] == "upright"
  expect tab.texts(css(".tip-left b"))[1] == "56.3°, by 3 adults"
  expect tab.texts(css(".tip-left small"))[1] == "1,039 N · 334 J · lifts 161 mm"
  expect tab.texts(css(".tip-right b"))[1] == "71.6°, by 6 adults"
  expect tab.texts(css(".tip-right small"))[1] == "2,079 N · 899 J · lifts 432 mm"
}

test "a shape with 32 sides has all its poses on one page, numbered, in an order that's fixed" {
  tab = open_with(Design { outline: regular(32, 1200) })
  expect text_of(tab, "#poses-title") == "32 ways to rest"
  expect tab.texts(css(".pose .pose-number")) == List.filled_by(32, i => "{i + 1}")
  expect tab.texts(css("#plot .pose-number")) == List.filled_by(32, i => "{i + 1}")

  // The sides are 11.25° apart, give or take the rounding of their corners.
  for i, name in tab.texts(css(".pose b")) {
    (size, side) = name.cut_text("° ")
    degrees = (size.to_float() else panic("{name} isn't a lean"))
      * if side == "left" { -1.0 } else { 1.0 }
    expect degrees.is_near(11.25 * (F64(i) + 0.5) - 180.0, 0.4)
  }

  listed = text_of(tab, ".pose b")
  for heading in ["Pose", "To tip it left", "To tip it right"] {
    tab.double_click(css(".poses thead th", text: heading))
    expect text_of(tab, ".pose b") == listed
  }
}

// Only `screen` tells a no-break space from a plain one.
test "a line can't end between the tern's 818 and its mm" {
  tab = open_with(Preset.tern.design())
  tab.resize(1280, 800)
  expect tab.screen().contains("center at 818\u{a0}mm")
}
