import ./design { Design }
import ./samples { box, slab, weight_at }

fn pressed(x: F64, y: F64) -> Target? {
  piece = Sculpture(Design {
    ..slab(),
    holes: [box(0, 400, 200, 600), box(-300, 0, -100, 200)],
    weights: [weight_at(0, -500, 100), weight_at(455, 955, 20)],
  })

  target_at(piece, none, Vector { x, y }, 100.0)
}

test "a press finds the hole or the weight that it's on, and nothing in plain steel" {
  expect pressed(100.0, 500.0) == :part(:hole(0)) and pressed(-200.0, 100.0) == :part(:hole(1))
  expect pressed(90.0, -500.0) == :part(:weight(0))
  expect pressed(110.0, -500.0) is none
}

test "a small weight can be grabbed even within a point's reach" {
  expect pressed(455.0, 955.0) == :part(:weight(1))
  expect pressed(545.0, 955.0) == :part(:knot(:outline, 2))
}
