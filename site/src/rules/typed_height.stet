// What comes of typing a height: the piece at that height, or the reason why not.
import ./scaling { Misfit, WantedHeight }
import ./sculpture { Sculpture }

pub type Untaken =
  | not_a_height
  | misfit(WantedHeight, Misfit)
  | rounding(WantedHeight, nearest: Int)

pub fn Untaken.reason(self) -> Text {
  match self {
    :not_a_height => "The height has to be a whole number from 300 to 2,600 mm."
    :misfit(height, misfit) => "It can’t be {height.with_commas()} mm tall. {explain(misfit)}"
    :rounding(height, nearest) => "It can’t be {height.with_commas()} mm tall. {explain(:rounding)}"
      + " The nearest height that works is {nearest.with_commas()} mm."
  }
}

fn explain(misfit: Misfit) -> Text {
  match misfit {
    :too_wide(width) => "It would be {F64(width) / 1000.0} m wide, and the plate is 3 m."
    :weight_too_small => "A weight would be under 40 mm across."
    :weight_too_large => "A weight would be over 1,000 mm across."
    :unsound(:crowded_knots) => "Two of its points would be under 40 mm apart."
    :unsound(flaw) => flaw.message
    :rounding => "A wall would be under 20 mm, only because of rounding."
  }
}

pub fn apply(piece: Sculpture, typed: Str) -> Sculpture fails Untaken {
  claim if whole_number(typed) == scaling.drawn_height(piece.design) {
    succeeds and result.design == piece.design
  } else if succeeds {
    whole_number(typed) is some(number)
      and 300 <= number <= 2600
      and scaling.is_resized(result.design, piece.design, number)
  }

  claim succeeds == (whole_number(typed) is some(number) and is_taken(piece, number))

  // A piece that's growing is never just told that a wall is too thin.
  claim if fails :misfit(height, :unsound(flaw)) and height > scaling.drawn_height(piece.design) {
    flaw is not :weight_shows | :hole_breaks_out
  }

  // Nor is rounding blamed without the nearest height that works.
  claim if fails :misfit(_, misfit) { misfit is not :rounding }

  claim if fails :rounding(height, nearest) {
    whole_number(typed) == height and is_nearest_taken(piece, height, nearest)
  }

  number = whole_number(typed) else fail Untaken.not_a_height
  if number == scaling.drawn_height(piece.design) { return piece }
  height = WantedHeight.of(number) else fail Untaken.not_a_height
  scaling.resized(piece, height) catch misfit {
    if misfit is :rounding { fail Untaken.rounding(height, nearest_taken(piece, height)) }
    fail Untaken.misfit(height, misfit)
  }
}

fn is_taken(piece: Sculpture, number: Int) -> Bool {
  if number == scaling.drawn_height(piece.design) { return true }
  _ = scaling.resized(piece, WantedHeight.of(number) else return false) catch _ { return false }
  true
}

// No other height that's taken is nearer, or as near and taller.
spec fn is_nearest_taken(piece: Sculpture, height: Int, nearest: Int) -> Bool {
  gap = (nearest - height).abs()
  is_taken(piece, nearest) and every other in height - gap + 1..=height + gap {
    other == nearest or not is_taken(piece, other)
  }
}

// The piece's own height is taken, so the search ends there at the latest.
fn nearest_taken(piece: Sculpture, refused: WantedHeight) -> Int {
  proved require not is_taken(piece, refused)
  claim is_nearest_taken(piece, refused, result)

  var gap = 1
  loop {
    if is_taken(piece, refused + gap) { return refused + gap }
    if is_taken(piece, refused - gap) { return refused - gap }
    gap += 1
  }
}

// A comma counts only where the page would write one, since "150,5" may mean 150.5.
fn whole_number(typed: Str) -> Int? {
  text = typed.trim()
  number = try text.replace(",", "").parse_digits(10)
  if text.has(',') and text != number.with_commas() { none } else { number }
}
