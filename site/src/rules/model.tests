import html
import ./plain
import ./presets { Preset }
import ./samples { slab, weight_at }
import ./sketches { sketch }

// What a cutter would make of a file, in millimeters from the paper's lower left corner.
data Cutting { paper: Vector, rings: List<List<Vector>> = [], rods: List<Rod> = [] }
data Rod { at: Vector, radius: F64 }

fn numbers(text: Str) -> List<F64> {
  text.words().map(word => word.to_float() else panic("{word} isn't a number"))
}

fn attribute(tag: html.Tag, name: Str) -> Text { tag.get(name) else panic("there's no {name}") }
fn number(tag: html.Tag, name: Str) -> F64 { numbers(attribute(tag, name))[0] }

fn millimeters(tag: html.Tag, name: Str) -> F64 {
  numbers(attribute(tag, name).strip_suffix("mm") else panic("{name} has to be a true size"))[0]
}

// This follows SVG's own rules for the viewBox and a group's scale, and panics at anything else.
fn read_back(svg: Str) -> Cutting {
  var cutting = Cutting { paper: Vector {} }, open = List<Text>()
  var box = List<F64>(), flip = 1.0
  for token in html.tokens(svg) {
    if token is :end(name) {
      if open.pop() != name { panic("</{name}> closes nothing") }
      if name == "g" { flip = 1.0 }
    }

    :start(tag) = token else continue
    if not tag.is_self_closing { open.push(tag.name) }
    if tag.get("transform") is some(transform) {
      if tag.name != "g" or transform != "scale(1 -1)" { panic("can't follow {transform}") }
      flip = -1.0
    }

    match tag.name {
      "svg" => {
        cutting.paper = Vector { x: millimeters(tag, "width"), y: millimeters(tag, "height") }
        box = numbers(attribute(tag, "viewbox"))
      }
      "path" => for ring in rings_in(attribute(tag, "d")) {
        cutting.rings.push(ring.map(place => on_paper(place, flip, box, cutting.paper)))
      }
      "circle" => cutting.rods.push(Rod {
        at: on_paper(
          Vector { x: number(tag, "cx"), y: number(tag, "cy") },
          flip,
          box,
          cutting.paper,
        ),
        radius: number(tag, "r") * cutting.paper.x / box[2],
      })
      "desc" | "g" => {}
      else => panic("can't cut a {tag.name}")
    }
  }

  if not open.is_empty() { panic("a tag is left open") }
  cutting
}

fn on_paper(place: Vector, flip: F64, box: [F64], paper: Vector) -> Vector {
  Vector {
    x: paper.x * (place.x - box[0]) / box[2],
    y: paper.y * (1.0 - (flip * place.y - box[1]) / box[3]),
  }
}

fn rings_in(path: Str) -> List<List<Vector>> {
  path.split('M').list()[1..].map(ring => {
    parts = (ring.trim().strip_suffix("Z") else panic("a cut has to close")).split('C').list()
    var places = List<Vector>(), from = pairs(parts[0])[0]
    for part in parts[1..] {
      [leave, arrive, to] = pairs(part) else panic("a curve has three places")
      places.append(plain.along([from, leave, arrive, to], 200))
      from = to
    }

    places
  })
}

fn pairs(text: Str) -> List<Vector> {
  values = numbers(text)
  List.filled_by(values.size / 2, i => Vector { x: values[2 * i], y: values[2 * i + 1] })
}

table density_of(sheet: Sheet) -> F64 {
  :plywood  => 680.0
  :acrylic  => 1190.0
  :aluminum => 2700.0
}

table ratio_of(scale: Scale) -> F64 {
  :fifth     => 5.0
  :tenth     => 10.0
  :twentieth => 20.0
}

// Expects the file to cut the piece to scale, the right way up, and with its balance.
fn expect_true_model(model: Model, drawn: Design) {
  (cutting, ratio) = (read_back(model.svg(drawn)), ratio_of(model.scale))
  rings = ([drawn.outline] + drawn.holes).map(knots => plain.traced(knots))
  origin = cutting.rings[0][0] - rings[0][0] / ratio
  expect cutting.rings.map(ring => ring.size) == rings.map(ring => ring.size)
  for i, ring in rings {
    for j, place in ring {
      expect (cutting.rings[i][j] - origin - place / ratio).length() < 0.02
    }
  }

  // There are 5 mm of paper on each side.
  outline = cutting.rings[0]
  for margins in [
    outline.map(place => place.x),
    outline.map(place => place.y),
    outline.map(place => cutting.paper.x - place.x),
    outline.map(place => cutting.paper.y - place.y),
  ] {
    expect margins.min() is some(margin) and margin.is_near(5.0, 0.05)
  }

  // Each rod lies within its weight's place, so it's in solid sheet and clear of the others.
  expect cutting.rods.size == drawn.weights.size
  for i, weight in drawn.weights {
    rod = cutting.rods[i]
    expect (rod.at - origin - Vector.from(weight.at) / ratio).length() < 0.02
    expect rod.radius < F64(weight.radius) / ratio
  }

  // A rod takes the place of the sheet that's cut out for it.
  sheet = density_of(model.sheet)
  rods = cutting.rods.map(rod => plain.disc(rod.at, rod.radius, 7850.0 - sheet))
  center = plain.together(plain.plate(cutting.rings, sheet) + rods).center
  expect (center - origin - plain.weighed(drawn).center / ratio).length() < 0.05
}

test "a model of any piece, cut from its file, has the same shape and center of mass" (
  seed: u16,
  model: Model,
) {
  set_time_limit(120s)
  expect_true_model(model, sketch(seed).design)
}

test "so has one with lead and tungsten in it, in every sheet and at every scale" {
  tern = Preset.tern.design()
  drawn = Design { ..tern, weights: tern.weights + [weight_at(450, -450, 200, :tungsten)] }
  expect_true_model(Model { sheet: each(Sheet.all), scale: each(Scale.all) }, drawn)
}

test "the file is an SVG of lines to cut, with the rods in blue as its instructions say" {
  svg = Model {}.svg(Preset.tern.design())
  expect svg.starts_with(`<svg xmlns="http://www.w3.org/2000/svg" `) and svg.contains(`fill="none"`)
  expect svg.contains(`<path stroke="red" `) and svg.contains(`<circle stroke="blue" `)
}

test "the instructions give a rod for each weight, and none if there are no weights" {
  // Lead adds 0.400 of the plate that it replaces and tungsten 1.164, and steel 1.907 of aluminum.
  model = Model { sheet: :aluminum, scale: :twentieth }
  weights: List<Weight> = [weight_at(0, -500, 200), weight_at(0, 0, 100, :tungsten)]
  expect model.instructions(slab()) == "Cut it 50 × 100 mm, from sheet 5.0 mm thick."
  expect model.instructions(Design { ..slab(), weights }).contains(" circle (9.2, 7.8 mm) with ")
}
