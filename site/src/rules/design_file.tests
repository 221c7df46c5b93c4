import random
import ./model { Model }
import ./presets { Preset }
import ./samples { slab }
import ./sketches { sketch }
import ./report
import ./rolling
import ./curve
import ./plane

fn refusal_of(text: Str) -> Text {
  _ = open(text) catch refused { return refused.reason() }
  "opened"
}

test "any piece opens exactly as it was saved" (seed: u16) {
  set_time_limit(120s)
  drawn = sketch(seed).design
  expect open(write(drawn)).design == drawn
}

test "a file that's written today goes on opening" {
  text =
    `{"outline":[{"at":{"x":0,"y":0},"is_corner":true},{"at":{"x":900,"y":0},"is_corner":true},`
      + `{"at":{"x":0,"y":600},"is_corner":false}],"holes":[],`
      + `"weights":[{"at":{"x":200,"y":150},"radius":40,"metal":"tungsten"}],"thickness":120}`
  expect open(text).design == Design {
    outline: [samples.corner(0, 0), samples.corner(900, 0), samples.smooth(0, 600)],
    weights: [samples.weight_at(200, 150, 40, :tungsten)],
    thickness: 120,
  }
}

test "a file that isn't a sound design is refused with the reason" {
  tern = write(Preset.tern.design())
  for text in ["", "null", "[]", Model {}.svg(slab()), tern[..tern.size - 1]] {
    expect refusal_of(text) == "It isn’t one that Save design made."
  }

  expect refusal_of("\{\}") == "It doesn’t hold a design: outline is needed."
  expect refusal_of(tern.replace(`"thickness":150`, `"thickness":401`))
    == "It doesn’t hold a design: thickness must be 50 to 400."
  expect refusal_of(tern.replace("-660", "-900")) == "A weight needs 20 mm of steel all round it."
  expect refusal_of(`{"outline":[]}`) == "A shape needs at least three points."
}

test "any design that a file can hold is opened or refused, without a panic" (drawn: Design) {
  piece = open(write(drawn)) catch refused {
    expect refused is :unsound(_)
    return
  }

  _ = rolling.roll(piece)
}

// Few of those are sound, so these are scribbles of all sizes, many of which are.
test "any scribble that opens can be rolled and judged" {
  set_time_limit(120s)
  var rng = random.new(1), opened = 0
  for _ in 0..300 {
    (wide, tall) = (rng.between(30, 1500), rng.between(1, 1300))
    outline = List.filled_by(rng.between(3, 4), _ => curve.Knot {
      at: plane.Point { x: rng.between(-wide, wide), y: rng.between(-tall, tall) },
      is_corner: rng.chance(0.7),
    })

    piece = open(write(Design { outline })) catch _ { continue }
    opened += 1
    expect not report.verdict(rolling.roll(piece)).headline.is_empty()
  }

  expect opened >= 100
}
