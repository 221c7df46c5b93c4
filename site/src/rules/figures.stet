// How numbers and curves are written, on the page and in an exported file.
import ./curve { Knot }
import ./design { Design }
import ./vector { Vector }

pub fn whole(number: F64) -> Text { number.round().to_int_clamped().with_commas() }

// A small quantity keeps one decimal, so that it doesn't read as nothing.
pub fn quantity(number: F64, unit: Str) -> Text {
  if number < 9.95 { "{number.to_fixed(1)} {unit}" } else { "{whole(number)} {unit}" }
}

// Ties each number to the word after it with a no-break space, so that it stays with its unit.
pub fn unbroken(text: Str) -> Text {
  var tied = "", is_after_digit = false
  for letter in text.chars {
    tied.push_char(if letter == ' ' and is_after_digit { '\u{a0}' } else { letter })
    is_after_digit = letter.is_digit()
  }

  tied
}

// Degrees count clockwise from upright, and may go on past a full turn.
pub fn lean(degrees: F64) -> Text {
  tenths = ((degrees * 10.0).round().to_int_clamped() + 1800).floor_mod(3600) - 1800
  size = "{tenths.abs() / 10}.{tenths.abs() % 10}°"
  match tenths {
    0 => "upright"
    -1800 => "upside down"
    else => if tenths < 0 { "{size} left" } else { "{size} right" }
  }
}

pub fn pair(place: Vector) -> Text { "{place.x.round_to(2)} {place.y.round_to(2)}" }

// SVG path data for a closed curve, with y still pointing up.
pub fn ring_path(knots: [Knot]) -> Text {
  spans = curve.spans(knots)
  curves = spans.map(span => "C {pair(span.leave)} {pair(span.arrive)} {pair(span.to)}")
  "M {pair(spans[0].from)} {curves.join(" ")} Z"
}

// The outline and its holes, to be filled by the even-odd rule.
pub fn plate_path(drawn: Design) -> Text {
  ([drawn.outline] + drawn.holes).map(ring => ring_path(ring)).join(" ")
}

expect [0.04, -7.26, 180.0, 350.0, -725.0].map(lean)
  == ["upright", "7.3° left", "upside down", "10.0° left", "5.0° left"]

expect [0.42, 9.96, 1234.5].map(n => quantity(n, "J")) == ["0.4 J", "10 J", "1,235 J"]

expect unbroken("8.5° by 6 adults, or 2,297 N") == "8.5° by 6\u{a0}adults, or 2,297\u{a0}N"
