// Where a design has solid steel, and whether a weight is buried in it.
import ./curve
import ./design { Design, Weight }
import ./plane { Edge, Point, distance_squared, encloses }

// The least steel, in millimeters, that is left round a hole or a weight.
pub const wall = 20

pub type Steel { pub readonly outline: List<Edge>, pub readonly holes: List<List<Edge>> }
  claim plane.is_closed(@outline) and every hole in @holes { plane.is_closed(hole) }

pub fn Steel.from(drawn: Design) -> Steel {
  claim result.outline == curve.flattened(drawn.outline)
  claim result.holes == drawn.holes.map(hole => curve.flattened(hole))

  Steel {
    outline: curve.flattened(drawn.outline),
    holes: drawn.holes.map(hole => curve.flattened(hole)),
  }
}

pub fn Steel.is_solid_at(self, point: Point) -> Bool {
  encloses(@outline, point) and @holes.all(hole => not encloses(hole, point))
}

// A disc is wholly in the steel if its center is, and no edge of the steel comes into it.
pub fn Steel.buries(self, weight: Weight) -> Bool {
  spec gap = weight.radius + 20
  claim result
    == (encloses(@outline, weight.at)
      and (every edge in @outline { edge.clears(weight.at, gap) })
      and every hole in @holes {
        not encloses(hole, weight.at) and every edge in hole { edge.clears(weight.at, gap) }
      })

  @is_solid_at(weight.at)
    and is_clear(@outline, weight)
    and @holes.all(hole => is_clear(hole, weight))
}

fn is_clear(edges: [Edge], weight: Weight) -> Bool {
  edges.all(edge => edge.clears(weight.at, weight.radius + wall))
}

pub fn have_wall_between(a: Weight, b: Weight) -> Bool {
  spec x = a.at.x - b.at.x
  spec y = a.at.y - b.at.y
  spec reach = a.radius + b.radius + 20
  claim result == (x * x + y * y >= reach * reach)

  least = a.radius + b.radius + wall
  distance_squared(a.at, b.at) >= least * least
}
