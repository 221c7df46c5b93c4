// A design as a file for the sculptor to keep. It's the same JSON that the browser holds.
import json
import ./design { Design }
import ./sculpture { Flaw, Sculpture }

pub const name = "rocker-design.json"

pub type Unopened = not_a_design | misread(Text) | unsound(Flaw)

pub fn Unopened.reason(self) -> Text {
  match self {
    :not_a_design => "It isn’t one that Save design made."
    :misread(where_and_why) => "It doesn’t hold a design: {where_and_why}."
    :unsound(flaw) => flaw.message
  }
}

pub fn write(drawn: Design) -> Text { json.encode(drawn) }

// Only a sound design can be a Sculpture, so no file gives one that isn't.
pub fn open(text: Str) -> Sculpture fails Unopened {
  drawn = json.decode<Design>(text) catch e {
    fail if e.cause == :not_json or e.path.is_empty() {
      Unopened.not_a_design
    } else {
      Unopened.misread("{e.path} {e.reason}")
    }
  }

  Sculpture(drawn) catch flaw { fail Unopened.unsound(flaw) }
}

// A design that's saved is never refused, and opens exactly as it was.
pub proof fn opens_as_saved(piece: Sculpture) {
  claim if open(write(piece.design)) returns opened { opened.design == piece.design }
  claim not (open(write(piece.design)) fails)

  prove not (json.decode<Design>(write(piece.design)) fails)
  prove if json.decode<Design>(write(piece.design)) returns drawn { identical(drawn, piece.design) }
  prove not (Sculpture(piece.design) fails)
}
