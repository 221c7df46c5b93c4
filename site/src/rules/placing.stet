// Chooses how far down the window a notice goes.

// These are in pixels, counted downward.
pub data Band { top: Int, bottom: Int }

spec fn covers_none(top: Int, height: Int, controls: [Band]) -> Bool {
  every control in controls { top + height <= control.top or control.bottom <= top }
}

// Of the places in the window that cover the fewest controls, this is the nearest to the wanted
// one.
pub fn top_for(height: Int, wanted: Int, window: Band, controls: [Band]) -> Int {
  spec lowest = window.bottom - height
  claim if window.top <= lowest { window.top <= result <= lowest }
  claim if any top in window.top..=lowest { covers_none(top, height, controls) } {
    covers_none(result, height, controls)
  }

  // A notice that's taller than the window shows its beginning.
  var best = window.top
  for top in window.top..=window.bottom - height {
    cost = (covered(top, height, controls), (top - wanted).abs())
    if cost < (covered(best, height, controls), (best - wanted).abs()) { best = top }
  }

  best
}

fn covered(top: Int, height: Int, controls: [Band]) -> Int {
  claim (result == 0) == covers_none(top, height, controls)

  controls.count(control => control.top < top + height and top < control.bottom)
}

test "a notice moves no farther than it has to" {
  window = Band { top: 0, bottom: 400 }
  expect [100, -300, 900].map(wanted => top_for(30, wanted, window, [])) == [100, 0, 370]
  expect top_for(30, -300, window, [Band { top: -10, bottom: 50 }, Band { top: 70, bottom: 90 }])
    == 90
  expect top_for(30, 900, window, [Band { top: 350, bottom: 420 }]) == 320
}

test "with no clear place it covers as little as it can, and with no room it starts at the top" {
  (window, whole) = (Band { top: 0, bottom: 400 }, Band { top: -50, bottom: 450 })
  expect top_for(30, 100, window, [whole, Band { top: 90, bottom: 120 }]) == 120
  expect top_for(500, 100, window, []) == 0
}
