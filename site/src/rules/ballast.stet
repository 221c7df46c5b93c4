// Suggests ballast for a wanted lean. A search proposes pockets, and a plan is given out only once
// the piece has been rebuilt with them and rolled.
import ./curve { Span }
import ./design { Design, Metal, Weight, least_radius, most_radius }
import ./mass { Moments }
import ./poses
import ./rocking
import ./rolling
import ./room { Spot }
import ./sculpture { Sculpture, most_weights }
import ./siting { Along, Site }
import ./steel
import ./vector { Vector }

const most_pockets = 4

// The piece with its ballast. Nothing is added if it already has the lean.
pub data Plan { piece: Sculpture, added: List<Weight> }

pub fn suggest(piece: Sculpture, step: Int, metal: Metal, site: Site = Site {}) -> Plan? {
  claim if result is some(plan) {
    plan.piece.design.weights == piece.design.weights + plan.added
      and Design { ..plan.piece.design, weights: piece.design.weights } == piece.design
  }

  claim if result is some(plan) {
    every weight in plan.added { plan.piece.steel.buries(weight) }
  }

  // The page describes the plan as so many pockets of the chosen metal.
  claim if result is some(plan) {
    plan.added.size <= 4 and every weight in plan.added { weight.metal == metal }
  }

  // The wanted lean is in the list of resting poses that the page will show.
  claim if result is some(plan) {
    any pose in rolling.roll(plan.piece, site: site).poses { pose.step == step.floor_mod(3600) }
  }

  var plan = Plan { piece, added: [] }
  while not rests_at(plan.piece, step, site) { plan = try plan.with_next_pocket(step, metal, site) }

  // A piece rests as soon as its center is over a flat side at all, where a touch could tip it.
  while not plan.added.is_empty() and is_near_edge_of_foot(plan.piece, step, site) {
    firmer = (copy plan).with_next_pocket(step, metal, site) else break
    if not rests_at(firmer.piece, step, site) { break }
    plan = firmer
  }

  plan
}

// Whether the weights that a piece already has leave a plan fewer pockets than usual.
pub fn is_short_of_pockets(piece: Sculpture) -> Bool {
  claim result == (piece.design.weights.size >= 5)

  piece.design.weights.size + most_pockets > most_weights
}

fn Plan.with_next_pocket(take self, step: Int, metal: Metal, site: Site) -> Plan? {
  if @added.size == most_pockets or @piece.design.weights.size == most_weights { return none }
  weight = try next_weight(@piece, step, metal, site)
  drawn = Design { ..@piece.design, weights: @piece.design.weights + [weight] }
  piece = Sculpture(drawn) catch flaw { panic("a proposed pocket must fit: {flaw.message}") }
  Plan { piece, added: @added + [weight] }
}

// Whether the center of mass is over a millimeter short of where it should be on a flat side.
fn is_near_edge_of_foot(piece: Sculpture, step: Int, site: Site) -> Bool {
  balance = Balance(piece.design, step, site.along)
  rocking.is_planted(balance.outline, step, site.along)
    and balance.shortfall().abs() > balance.moments.area
}

fn rests_at(piece: Sculpture, step: Int, site: Site) -> Bool {
  claim result
    == any pose in rolling.roll(piece, site: site).poses { pose.step == step.floor_mod(3600) }

  poses.is_stable(rolling.roll(piece, site: site).levels, step)
}

// The piece as it's held at the wanted lean. `pivot` is where its center of mass has to come to,
// measured in the level direction `right`.
data Balance {
  outline: List<Span>,
  moments: Moments,
  step: F64,
  along: Along,
  right: Vector,
  pivot: F64,
}

fn Balance.new(drawn: Design, step: Int, along: Along) -> Balance {
  (outline, moments, at) = (curve.spans(drawn.outline), mass.of_design(drawn), F64(step))
  right = rolling.right_at(at)
  var pivot = rolling.contact(outline, at, along).dot(right)
  if rocking.is_planted(outline, step, along) {
    // On a flat side, it's enough for the center of mass to be well in from each end.
    heel = rolling.contact(outline, at - 1.0, along).dot(right)
    toe = rolling.contact(outline, at + 1.0, along).dot(right)
    inset = (toe - heel) / 10.0
    pivot = moments.center().dot(right).clamp(heel + inset, toe - inset)
  }

  Balance { outline, moments, step: at, along, right, pivot }
}

// The moment about the pivot that ballast still has to supply.
fn Balance.shortfall(self) -> F64 { @pivot * @moments.area - @moments.first.dot(@right) }

fn Balance.lever(self, weight: Weight) -> F64 { Vector.from(weight.at).dot(@right) - @pivot }

// The share of the shortfall that a weight makes up, which is negative on the wrong side.
fn Balance.share(self, weight: Weight) -> F64 {
  mass.of_weight(weight).area * @lever(weight) / @shortfall()
}

// The lightest pocket that finishes the job, or else the one that does the most toward it.
fn next_weight(piece: Sculpture, step: Int, metal: Metal, site: Site) -> Weight? {
  claim if result is some(weight) { weight.metal == metal }

  balance = Balance(piece.design, step, site.along)
  largest = room.spots(piece).map(spot => largest_at(spot, metal))
  finishing = largest
    .filter(weight => balance.share(weight) >= 1.0)
    .map(weight => balance.trimmed(weight))
    .filter(weight => fits(piece, weight) and balance.holds_with(weight))
  if finishing.min_by(weight => weight.radius) is some(lightest) { return lightest }
  largest
    .filter(weight => 0.0 < balance.share(weight) < 1.0)
    .max_by(weight => balance.share(weight))
}

fn largest_at(spot: Spot, metal: Metal) -> Weight {
  Weight { at: spot.at, radius: min(spot.radius, most_radius), metal }
}

// Shrinks a weight that does too much. Its radius has to be whole, so it's rounded up, and the
// weight then slides toward the pivot to make the balance exact.
fn Balance.trimmed(self, weight: Weight) -> Weight {
  radius = F64(weight.radius) / @share(weight).sqrt()
  shrunk = Weight { ..weight, radius: radius.ceil().to_int_clamped(least_radius, most_radius) }
  slide = @lever(shrunk) * (1.0 - 1.0 / @share(shrunk))
  Weight { ..shrunk, at: (Vector.from(shrunk.at) - @right * slide).rounded() }
}

// A weight that's high up can balance the piece and yet leave it top-heavy.
fn Balance.holds_with(self, weight: Weight) -> Bool {
  center = (@moments + mass.of_weight(weight)).center()
  here = rolling.height_above_ground(@outline, center, @step, @along)
  [-1.0, 1.0].all(offset => {
    there = rolling.height_above_ground(@outline, center, @step + offset, @along)
    rolling.level_of(there, offset * rolling.stride(here, there), @along)
      > rolling.level_of(here, 0.0, @along)
  })
}

fn fits(piece: Sculpture, weight: Weight) -> Bool {
  piece.steel.buries(weight)
    and piece.design.weights.all(other => steel.have_wall_between(other, weight))
}
