// What comes of typing a height: the piece at that height, or the reason why not.
import ./scaling { Height, Misfit }
import ./sculpture { Sculpture }

pub type Refusal = not_a_height | misfit(Height, Misfit)

pub fn Refusal.reason(self) -> Text {
  match self {
    :not_a_height => "The height has to be a whole number from 300 to 2,600 mm."
    :misfit(height, misfit) => "It can’t be {height.with_commas()} mm tall. {explain(misfit)}"
  }
}

fn explain(misfit: Misfit) -> Text {
  match misfit {
    :too_wide(width) => "It would be {F64(width) / 1000.0} m wide, and the plate is 3 m."
    :weight_too_small => "A weight would be under 40 mm across."
    :weight_too_large => "A weight would be over 1,000 mm across."
    :unsound(:crowded_knots) => "Two of its points would be under 40 mm apart."
    :unsound(flaw) => flaw.message
  }
}

pub fn apply(piece: Sculpture, typed: Str) -> Sculpture fails Refusal {
  claim if whole_number(typed) == scaling.height_of(piece.design) {
    succeeds and result.design == piece.design
  } else if succeeds {
    whole_number(typed) is some(number)
      and 300 <= number <= 2600
      and scaling.is_resized(result.design, piece.design, number)
  }

  number = whole_number(typed) else fail Refusal.not_a_height
  if number == scaling.height_of(piece.design) { return piece }
  height = Height.of(number) else fail Refusal.not_a_height
  scaling.resized(piece, height) catch misfit { fail Refusal.misfit(height, misfit) }
}

// A comma counts only where the page would write one, since "150,5" may mean 150.5.
fn whole_number(typed: Str) -> Int? {
  text = typed.trim()
  number = try text.replace(",", "").parse_digits(10)
  if text.has(',') and text != number.with_commas() { none } else { number }
}
