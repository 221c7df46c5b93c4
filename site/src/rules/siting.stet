// Where the piece will stand. It's no part of a design.
import json { Json }

// Slopes are in tenths of a degree, as a roll's steps are.
pub const most_slope = 50

// The ground falls to the right by this much, or to the left if it's negative.
pub type Along = Int where -most_slope <= it <= most_slope

// It falls toward one face by this much.
pub type Across = Int where 0 <= it <= most_slope

// Gusts are in meters per second.
pub const most_gust = 60
pub type Gust = Int where 0 <= it <= most_gust

pub data Site is Json { along: Along = 0, across: Across = 0, gust: Gust = 0 }

pub fn degrees(slope: Int) -> F64 { F64(slope) / 10.0 }
pub fn radians(slope: Int) -> F64 { degrees(slope).to_radians() }

pub fn fall_along(along: Along) -> Text {
  "{degrees(along.abs()).to_fixed(1)}° to the {if along < 0 { "left" } else { "right" }}"
}

pub fn fall_across(across: Across) -> Text { "{degrees(across).to_fixed(1)}° toward a face" }

// A site that's all zeros goes without saying.
pub fn Site.statement(self) -> Text? {
  claim (result is none) == (@along == 0 and @across == 0 and @gust == 0)

  if self == Site {} { return none }
  var falls = List<Text>()
  if @along != 0 { falls.push(fall_along(@along)) }
  if @across != 0 { falls.push(fall_across(@across)) }
  ground = if falls.is_empty() { "level ground" } else { "ground that falls {falls.join(" and ")}" }
  air = if @gust == 0 { "still air" } else { "gusts of up to {@gust} m/s" }
  "Its site has {ground}, with {air}."
}
