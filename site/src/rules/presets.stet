// Shapes to start from.
import ./curve { Knot }
import ./design { Design, Weight }
import ./plane { Coordinate, Point }
import ./rolling
import ./sculpture { Sculpture }

pub table Preset | label: Str {
  tern           | "Tern"
  seed           | "Seed"
  sloop          | "Sloop"
  moon           | "Moon"
  boulder        | "Boulder"
}

pub fn Preset.design(self) -> Design {
  match self {
    :tern => tern()
    :seed => seed()
    :sloop => sloop()
    :moon => moon()
    :boulder => boulder()
  }
}

pub fn Preset.piece(self) -> Sculpture {
  Sculpture(@design()) catch flaw { panic("a preset must be sound: {flaw.message}") }
}

fn tern() -> Design {
  Design {
    outline: [
      smooth(0, -950), smooth(640, -720), smooth(960, -130), smooth(950, 380), corner(1270, 540),
      corner(950, 640), smooth(690, 790), smooth(470, 560), corner(330, 60), smooth(-130, 650),
      corner(-860, 1000), smooth(-590, 470), corner(-600, -30), corner(-1330, 230),
      smooth(-1010, -280), smooth(-640, -720),
    ],
    holes: [
      [corner(-430, 620), smooth(-340, 60), smooth(-10, -170), smooth(70, 130)],
      curve.circle(Point { x: 730, y: 590 }, 60),
    ],
    weights: [Weight { at: Point { x: -250, y: -660 }, radius: 170, metal: :lead }],
  }
}

fn seed() -> Design {
  Design {
    outline: [smooth(0, -1100), smooth(950, -150), corner(0, 1100), smooth(-950, -150)],
    holes: [[smooth(0, -380), smooth(680, 130), corner(0, 960), smooth(-680, 130)]],
    weights: [Weight { at: Point { x: 0, y: -780 }, radius: 220, metal: :lead }],
  }
}

fn sloop() -> Design {
  Design {
    outline: [
      smooth(0, -1100), corner(1150, -330), corner(90, -450), corner(90, -320), corner(760, -260),
      smooth(500, 480), corner(-20, 1150), smooth(-300, 400), corner(-780, -260), corner(-90, -320),
      corner(-90, -450), corner(-1150, -330),
    ],
    holes: [
      [corner(80, -180), corner(590, -140), smooth(390, 400), corner(80, 820)],
      [corner(-70, -180), corner(-70, 560), corner(-520, -150)],
    ],
  }
}

fn moon() -> Design {
  Design {
    outline: [
      smooth(0, -1050), smooth(1050, 0), corner(630, 840), smooth(740, 180), smooth(-40, -430),
      smooth(-700, 20), corner(-840, 630), smooth(-1050, 0),
    ],
  }
}

fn boulder() -> Design {
  Design {
    outline: [
      corner(-380, -1000), corner(420, -1000), corner(930, -250), corner(620, 720),
      corner(-210, 1020), corner(-900, 130),
    ],
    holes: [curve.circle(Point { x: 60, y: 300 }, 320)],
  }
}

fn smooth(x: Coordinate, y: Coordinate) -> Knot { Knot { at: Point { x, y } } }
fn corner(x: Coordinate, y: Coordinate) -> Knot { Knot { at: Point { x, y }, is_corner: true } }

test "every preset is sound and has somewhere to rest" {
  expect rolling.roll(each(Preset.all).piece()).home() is not none
}
