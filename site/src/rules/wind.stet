// What a gust does to a resting sculpture. It presses on the face, toward the downhill side.
import ./design { stock_thicknesses }
import ./poses { Pose }
import ./rolling { Roll }
import ./tipping

// A gust of v m/s presses with this many times v² newtons on each square meter.
const pressure = 0.75

// Whether a gust matches or beats the weight's hold.
pub fn fells(roll: Roll, pose: Pose, gust: Int) -> Bool {
  is_enough(gust, sail(roll, pose), tipping.face_hold(roll, pose))
}

fn is_enough(gust: Int, sail: F64, hold: F64) -> Bool {
  pressure * F64(gust) * F64(gust) * sail >= hold
}

// The face's square meters, times the millimeters from the ground to its middle. A sliver whose
// curve crosses itself might seem to have its middle underground, and some gust has to fell it too.
fn sail(roll: Roll, pose: Pose) -> F64 {
  height =
    rolling.height_above_ground(roll.outline, roll.face.center(), F64(pose.step), roll.site.along)
  (roll.face.area / 1e6 * height).abs()
}

pub fn blows_over_at(roll: Roll, pose: Pose) -> Int {
  claim result >= 0 and fells(roll, pose, result)
  claim every gust in 0..result { not fells(roll, pose, gust) }

  (exposed, hold) = (sail(roll, pose), tipping.face_hold(roll, pose))
  var gust = 0
  while not is_enough(gust, exposed, hold) { gust += 1 }
  gust
}

// The thinnest stock plate that would stand the site's strongest gust in this pose.
pub fn thinnest_to_stand(roll: Roll, pose: Pose) -> Int? {
  claim if result is some(plate) {
    stock_thicknesses.has(plate) and not fells(roll.in_plate(plate), pose, roll.site.gust)
  }

  claim every plate in stock_thicknesses {
    if not fells(roll.in_plate(plate), pose, roll.site.gust) {
      result is some(chosen) and chosen <= plate
    }
  }

  stock_thicknesses.first_where(plate => not fells(roll.in_plate(plate), pose, roll.site.gust))
}
