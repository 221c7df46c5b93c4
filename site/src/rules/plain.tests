// Slow, plain geometry for the tests to judge by. It takes a curve's Bézier spans from curve.stet,
// and shares no other code with the rules but Vector's arithmetic.
import math { pi }
import ./curve { Knot }
import ./design { Design }
import ./samples { half_disc, post, slab, wedge }
import ./siting { Site }
import ./vector { Vector }

// Closely spaced places along a Bézier curve, by De Casteljau's method. The end is left out.
pub fn along(controls: [Vector], count: Size) -> List<Vector> {
  List.filled_by(count, i => {
    t = F64(i) / F64(count)
    var places = controls.map(control => control)
    for last in reverse 1..places.size {
      for at in 0..last { places[at] = places[at] * (1.0 - t) + places[at + 1] * t }
    }

    places[0]
  })
}

pub fn traced(knots: [Knot], count: Size = 200) -> List<Vector> {
  curve.spans(knots).flat_map(span => along([span.from, span.leave, span.arrive, span.to], count))
}

// How far a place is from the nearest part of a closed ring.
pub fn distance_to(ring: [Vector], place: Vector) -> F64 {
  var nearest = F64.infinity()
  for i, from in ring {
    (side, offset) = (ring[(i + 1) % ring.size] - from, place - from)
    nearest = min(nearest, offset.length())
    if 0.0 < offset.dot(side) < side.dot(side) {
      nearest = min(nearest, offset.cross(side).abs() / side.length())
    }
  }

  nearest
}

// This adds up the angle that the ring turns round a place.
pub fn winds_round(ring: [Vector], place: Vector) -> Bool {
  var angle = 0.0
  for i, from in ring {
    angle += (from - place).angle_to(ring[(i + 1) % ring.size] - place)
  }

  angle.abs() > pi
}

// Some material, as its kilograms for each millimeter of thickness, and its center of mass. Its
// mass is negative if it has been cut away.
pub data Patch { mass: F64, center: Vector }

// Densities are in kilograms per cubic meter.
pub fn disc(center: Vector, radius: F64, density: F64) -> Patch {
  Patch { mass: pi * radius * radius * density / 1e9, center }
}

// The first ring is the outline, and the others are holes. This is the shoelace formula.
pub fn plate(rings: [List<Vector>], density: F64) -> List<Patch> {
  List.filled_by(rings.size, index => {
    ring = rings[index]
    var area = 0.0, moment = Vector {}
    for i, from in ring {
      to = ring[(i + 1) % ring.size]
      area += from.cross(to) / 2.0
      moment += (from + to) * from.cross(to) / 6.0
    }

    sign = if index == 0 { 1.0 } else { -1.0 }
    Patch { mass: sign * area.abs() * density / 1e9, center: moment / area }
  })
}

pub fn together(patches: [Patch]) -> Patch {
  var mass = 0.0, moment = Vector {}
  for patch in patches {
    mass += patch.mass
    moment += patch.center * patch.mass
  }

  Patch { mass, center: moment / mass }
}

pub fn weighed(drawn: Design) -> Patch {
  var patches = plate(([drawn.outline] + drawn.holes).map(knots => traced(knots)), 7850.0)
  for weight in drawn.weights {
    filling = match weight.metal {
      :lead => 11340.0
      :tungsten => 18000.0
    }

    patches.push(disc(Vector.from(weight.at), F64(weight.radius), 0.9 * (filling - 7850.0)))
  }

  together(patches)
}

// The degrees to the right of plumb that a step of the roll stands for.
pub fn lean_of(step: Int) -> F64 { F64(step) / 10.0 - 180.0 }

// How high the center is when the ring has rolled this many degrees to the right.
pub fn height(ring: [Vector], center: Vector, degrees: F64) -> F64 {
  (sin, cos) = (degrees.to_radians().sin(), degrees.to_radians().cos())
  depths = ring.map(place => (place.x - center.x) * sin - (place.y - center.y) * cos)
  depths.max() else panic("a ring has places")
}

// The place that touches the ground at a lean from plumb. The ground falls `slope` degrees to the
// right.
pub fn touching(ring: [Vector], degrees: F64, slope: F64) -> Vector {
  down = Vector { y: -1.0 }.turned((degrees - slope).to_radians())
  ring.max_by(place => place.dot(down)) else panic("a ring has places")
}

// The center's level at each of some closely spaced leans, from left to right. The place that
// touches goes as far down the slope as it goes round the ring.
pub fn levels(ring: [Vector], center: Vector, leans: [F64], slope: F64) -> List<F64> {
  var last = touching(ring, leans[0], slope), rolled = 0.0, found = List<F64>()
  for degrees in leans {
    foot = touching(ring, degrees, slope)
    rolled += (foot - last).length()
    last = foot
    found.push((center - foot).turned(-degrees.to_radians()).y - rolled * slope.to_radians().sin())
  }

  found
}

// `lightest_push` can be trusted to this share of itself, from about 200 N up. It leaves out the
// first tenth of a degree, so it can be far out for a piece that's all but tipping.
pub const push_error = 0.03

// Whether one adult's 400 N would fell a piece from this lean, or none if that's too close to call.
pub fn can_adult_fell(drawn: Design, degrees: F64) -> Bool? {
  push = lightest_push(drawn, degrees)
  if (push / 400.0).is_near(1.0, push_error) { none } else { push < 400.0 }
}

// The lightest level push, in newtons, that fells a piece from this lean: either by rolling it
// until its center starts to drop, or by tilting it about the edge of its thickness. With fewer
// places, the ring's own corners would pass for tipping points.
pub fn lightest_push(drawn: Design, degrees: F64) -> F64 {
  (ring, body) = (traced(drawn.outline, count: 1000), weighed(drawn))
  hand = hand_height(ring, body.center, degrees)
  leverages = [-0.1, 0.1].map(turn => steepest_rise(ring, body.center, degrees, turn))
  least = min(min(leverages[0], leverages[1]), F64(drawn.thickness) / 2.0 / hand)
  least * body.mass * F64(drawn.thickness) * 9.81
}

fn hand_height(ring: [Vector], center: Vector, degrees: F64) -> F64 {
  min(1200.0, height(ring, center, degrees) + height(ring, center, degrees + 180.0))
}

// The most that the center rises for each millimeter that the hand moves.
fn steepest_rise(ring: [Vector], center: Vector, from: F64, turn: F64) -> F64 {
  var steepest = 0.0, degrees = from + turn
  loop {
    rise = height(ring, center, degrees + turn) - height(ring, center, degrees)
    if rise < -0.01 { return steepest }
    steepest = max(steepest, rise / (turn.abs().to_radians() * hand_height(ring, center, degrees)))
    degrees += turn
  }
}

// The gust that just fells a piece at a lean from plumb, in meters per second. It's 0 if the piece
// falls with no wind.
pub fn felling_gust(drawn: Design, degrees: F64, site: Site) -> F64 {
  rings = ([drawn.outline] + drawn.holes).map(knots => traced(knots))
  (turned, across) = (degrees - F64(site.along) / 10.0, (F64(site.across) / 10.0).to_radians())
  (body, thickness) = (weighed(drawn), F64(drawn.thickness))
  lever = thickness / 2.0 * across.cos() - height(rings[0], body.center, turned) * across.sin()

  // At this density, a patch's mass is its square meters.
  face = together(plate(rings, 1000.0))
  moment = 0.75 * face.mass * height(rings[0], face.center, turned)
  if lever <= 0.0 { 0.0 } else { (body.mass * thickness * 9.81 * lever / moment).sqrt() }
}

test "the lightest push is within its error of those that were worked out by hand" {
  // Each is the weight, times its lever, over the hand's height.
  (drawn, newtons) = each(
    (slab(), 15_402.0 * 50.0 / 1200.0),
    (post(400), 18_482.0 * 150.0 / 1200.0),
    (half_disc(), 12_096.0 * 50.0 / 1000.0),
    (wedge(400), 8317.0 * 200.0 / 600.0),
  )
  expect (lightest_push(drawn, 0.0) / newtons).is_near(1.0, push_error)
}
