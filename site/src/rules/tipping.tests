import ./presets { Preset }
import ./samples { post, slab, wedge }
import ./sculpture { Sculpture }
import ./siting { Site }

test "a standing slab tips when its center is lifted over a corner" {
  roll = rolling.roll(Sculpture(slab()))
  over = tip(roll, roll.poses[2], :left)
  expect over.step == 1534 and over.degrees == 26.6
  expect over.lift.is_near(118.03, 0.01) and over.joules.is_near(1817.9, 0.1)

  // It weighs 15,402 N, on a lever of 0.5 m against the hand's 1.2 m.
  expect over.newtons.is_near(6417.0, 15.0)
  expect face_degrees(roll, roll.poses[2]).is_near(2.862, 0.001)
  expect face_degrees(roll, roll.poses[1]).is_near(5.711, 0.001)

  // On its face, the lever is 50 mm. Lying down, it's pushed at its top, which is 1 m up.
  expect face_newtons(roll, roll.poses[2]).is_near(641.7, 0.1)
  expect face_newtons(roll, roll.poses[1]).is_near(770.1, 0.1)
}

test "a low wedge is pushed at its top, and goes more easily over its blunt end" {
  // It weighs 2,079 N, with its center 0.3 m from the left end and 0.6 m from the right.
  roll = rolling.roll(Sculpture(wedge(100)))
  home = roll.home() else panic("a wedge rests")
  expect easiest(roll, home).side == :left
  expect tip(roll, home, :left).newtons.is_near(1040.0, 3.0)
  expect tip(roll, home, :right).newtons.is_near(2079.0, 3.0)
}

test "a lying slab takes the same push either way" {
  roll = rolling.roll(Sculpture(slab()))
  lying = roll.poses[1]
  expect tip(roll, lying, :left).newtons.is_near(tip(roll, lying, :right).newtons, 0.001)
}

test "on a slope, the seed is easier to tip downhill, whichever way that is" {
  (downhill, uphill) = each((Side.right, Side.left), (Side.left, Side.right))
  roll = rolling.roll(Preset.seed.piece(), site: Site {
    along: if downhill == :right { 10 } else { -10 },
  })

  [pose] = roll.poses else panic("the seed has one pose")
  expect pose.step == 1800 + 214 * downhill.sign
  (down, up) = (tip(roll, pose, downhill), tip(roll, pose, uphill))
  expect down.degrees == 158.6 and down.newtons.is_near(5349.0, 5.0)
  expect up.degrees == 201.4 and up.newtons.is_near(6035.0, 6.0)
}

test "a post on a slope is lifted only until its center is straight over a corner" {
  // The corner is 1,011.2 mm from its center, and 8.53° from its long axis.
  roll = rolling.roll(Sculpture(post(400)), site: Site { along: 50 })
  (down, up) = (tip(roll, roll.poses[2], :right), tip(roll, roll.poses[2], :left))
  expect down.degrees == 3.5 and down.lift.is_near(1.92, 0.01) and down.newtons.is_near(946.0, 0.5)
  expect up.degrees == 13.5 and up.lift.is_near(28.07, 0.01)
  expect face_newtons(roll, roll.poses[2]).is_near(3080.0, 0.5)
}

test "a slope across shortens the lever on the face, until nothing is left" {
  // On 2°, the lever is 50 mm × cos 2° - 1 m × sin 2°, which is 15.07 mm.
  roll = rolling.roll(Sculpture(slab()), site: Site { across: 20 })
  expect face_newtons(roll, roll.poses[2]).is_near(193.4, 0.1)
  expect face_degrees(roll, roll.poses[2]).is_near(0.862, 0.001)

  steeper = rolling.roll(Sculpture(slab()), site: Site { across: 29 })
  expect face_newtons(steeper, steeper.poses[2]) == 0.0
    and face_degrees(steeper, steeper.poses[2]) == 0.0
}
