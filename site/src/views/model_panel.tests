import test_tabs
import ../browsing { open_with, text_of }
import ../rules/design { Design }
import ../rules/samples { box, weight_at }

test "the exported file has the outline, its hole and a rod, at true size" with test_tabs {
  tab = open_with(Design {
    outline: box(0, 0, 900, 1200),
    holes: [box(300, 600, 600, 900)],
    weights: [weight_at(600, 300, 200)],
  })

  tab.type("Scale", "1:5")
  tab.type("Sheet", "Acrylic")

  // Lead adds 0.400 of the plate that it replaces, and steel 5.597 of the acrylic. So the rod's
  // radius is √(0.400 / 5.597), or 0.2674, of the weight's.
  expect text_of(tab, "#instructions")
    .starts_with("Cut it 180 × 240 mm, from sheet 30.0 mm thick. Plug each blue circle (21.4 mm)")
  tab.click("Download the SVG")
  [file] = tab.downloads() else panic("there should be one file")
  svg = file.text()
  expect file.name == "rocker-1-to-5-acrylic.svg"
  expect svg.contains(`width="190.00mm" height="250.00mm"`)
  expect svg.contains(`viewBox="-25 -1225 950 1250"`)
  expect svg.contains(`d="M 0 0 C 300 0 600 0 900 0 C 900 400 900 800 900 1200 C`)
  expect svg.contains("Z M 300 600 C 400 600 500 600 600 600 C")
  expect svg.contains(`cx="600" cy="300" r="53.5"`)
}
