// The reason that's up for the latest refusal, and when it goes.
import ../rules/design { Design }

// `wanted` is the design that a refused drag asks for, which the board draws.
pub data Refusal { message: Text, wanted: Design? = none, is_of_height: Bool = false }

pub type Occasion =
  | next_step       // She selects or deselects, tries a change, or begins or ends a drag.
  | canceled_press  // The browser takes a press away from the board.
  | drag_move       // The pointer moves in a drag.
  | new_piece       // The piece has changed, by any means.
  | entered_height  // A typed height is about to be taken or refused.
  | escape

// A reason stays until another takes its place, or this says that it goes. A height's outlasts the
// next step, since that may be just how its field was left.
table goes_at(occasion: Occasion, is_of_height: Bool, is_fresh: Bool) -> Bool {
  :next_step or :canceled_press | false | _     => true
  :new_piece                    | true  | false => true
  :drag_move or :entered_height | _     | _     => true
  :escape                       | _     | _     => true
  _                             | _     | _     => false
}

pub var current: Refusal? = none

// This tells a refusal from the same one made again, whose reason has to be brought into sight.
pub var count = 0

// The click that leaves Height goes on to its button. Until she moves on from that click, the
// height's reason outlasts a new piece, and another reason is added to it. views/height_field.stet
// has the order of those events.
var is_height_fresh = false

pub fn refuse(message: Str) {
  if @is_height_fresh and @current is some(first) {
    show(Refusal { ..first, message: "{first.message} {message}" })
  } else {
    show(Refusal { message })
  }
}

pub fn refuse_drag(message: Str, wanted: Design) { show(Refusal { message, wanted }) }

pub fn refuse_height(message: Str) {
  show(Refusal { message, is_of_height: true })
  @is_height_fresh = true
}

pub fn move_on() { @is_height_fresh = false }

pub fn note(occasion: Occasion) {
  shown = @current else return
  if goes_at(occasion, shown.is_of_height, @is_height_fresh) { @current = none }
}

fn show(take refusal: Refusal) {
  @current = refusal
  @count += 1
}
