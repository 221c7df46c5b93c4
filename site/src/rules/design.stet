// What the sculptor has drawn. It may be impossible to build, which sculpture.stet decides.
import json { Json }
import ./curve { Knot }
import ./plane { Point }

// Densities are in kilograms per cubic meter, and lengths in millimeters.
pub const steel_density = 7850.0

pub table Metal | label: Str | density: F64 {
  lead          | "Lead"     | 11340.0
  tungsten      | "Tungsten" | 18000.0
}

// A weight's pocket takes this share of the plate's thickness. The rest is the covers that hide it.
pub const pocket_depth = 0.9

pub const least_radius = 20
pub const most_radius = 500

pub type Radius = Int where least_radius <= it <= most_radius
pub type Thickness = Int where 50 <= it <= 400

pub const stock_thicknesses = [50, 75, 100, 150, 200, 300, 400]

// A round pocket in the plate, filled with a denser metal.
pub data Weight is Json { at: Point, radius: Radius, metal: Metal }

pub data Design is Json {
  outline: List<Knot>,
  holes: List<List<Knot>> = [],
  weights: List<Weight> = [],
  thickness: Thickness = 150,
}

// How much a pocket of this metal adds, as a multiple of the same area of plain plate.
pub fn Metal.excess(self) -> F64 { pocket_depth * (@density / steel_density - 1.0) }
