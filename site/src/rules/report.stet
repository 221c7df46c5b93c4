// Says in plain words how a sculpture behaves.
import ./figures { quantity }
import ./poses { Pose }
import ./rocking
import ./rolling { Roll }
import ./tipping
import ./wind

pub type Tone = good | fair | poor
pub data Verdict { tone: Tone, headline: Text, detail: Text }

// These are rough figures for a steady push, in newtons.
const child_push = 100.0
const adult_push = 400.0

// A piece that leans by more than this many degrees is lying down.
const most_lean = 45.0

pub fn pushers(newtons: F64) -> Text {
  if newtons <= child_push { return "a child" }
  (newtons / adult_push).ceil().to_int_clamped().with_noun("adult", "adults")
}

fn effort(newtons: F64) -> Text { "{quantity(newtons, "N")}, about {pushers(newtons)}" }

spec fn lightest_push(roll: Roll, pose: Pose) -> F64 {
  (side, face) = (tipping.easiest(roll, pose).newtons, tipping.face_newtons(roll, pose))
  if side < face { side } else { face }
}

// Its own weight would fell it on this ground, or some gust that the site has would.
spec fn is_felled_by_site(roll: Roll, pose: Pose) -> Bool {
  tipping.face_lever(roll, pose) <= 0.0
    or any gust in 0..=roll.site.gust { wind.fells(roll, pose, gust) }
}

pub fn verdict(roll: Roll) -> Verdict {
  // Nobody is reassured about a piece that rests nowhere, or that one adult could push over.
  claim if result.tone != :poor {
    roll.home() is some(home)
      and not (tipping.easiest(roll, home).newtons <= 400.0)
      and not (tipping.face_newtons(roll, home) <= 400.0)
  }

  // Nor about one that its site would fell with nobody near.
  claim if result.tone != :poor {
    roll.home() is some(home)
      and not (rolling.lean_at(F64(home.step)).abs() > 45.0)
      and not is_felled_by_site(roll, home)
  }

  // Nor is anyone promised more than it takes. The first figure is that of the lightest push.
  claim if result.tone != :poor {
    roll.home() is some(home)
      and result.detail.starts_with("It takes {effort(lightest_push(roll, home))},")
  }

  // On a site that has wind, nobody is left to think that those pushes hold in it.
  claim if result.tone != :poor and roll.site.gust > 0 {
    roll.home() is some(home)
      and result.detail.starts_with(both_pushes(roll, home))
      and both_pushes(roll, home)
        .ends_with(" They are for still air, and in a gust it takes less to push it onto its face.")
  }

  home = roll.home() else return restless(roll)
  lean = rolling.lean_at(F64(home.step))
  if lean.abs() > most_lean {
    advice = "Widen the base, or cut steel from the top."
    return poor("It won’t stand up.", "Its nearest rest is {figures.lean(lean)}. {advice}")
  }

  standing_verdict(roll, home, if lean == 0.0 { "upright" } else { "leaning {figures.lean(lean)}" })
}

fn restless(roll: Roll) -> Verdict {
  if roll.site.along == 0 {
    return poor("It has no stable pose.", "It rolls like a wheel. Cut a hole or hide a weight.")
  }

  poor(
    "It rolls away downhill.",
    "It can’t rest on this slope. Flatten its base, or hide more weight low down.",
  )
}

fn standing_verdict(roll: Roll, home: Pose, stance: Str) -> Verdict {
  claim if result.headline == "It always comes back, {stance}." { roll.site.along == 0 }

  if warning(roll, home) is some(danger) { return danger }
  detail = both_pushes(roll, home)

  // On a slope, a piece that has gone over comes to the same pose a turn away, if it stops at all.
  if roll.poses.size == 1 and roll.site.along == 0 {
    return Verdict {
      tone: :good,
      headline: "It always comes back, {stance}.",
      detail: "{detail} It has just one resting pose, so it rolls back from any other.",
    }
  }

  if rocking.is_planted(roll.outline, home.step, roll.site.along) {
    return Verdict { tone: :fair, headline: "It stands {stance}, but won’t sway.", detail }
  }

  Verdict { tone: :good, headline: "It sways and comes back, {stance}.", detail }
}

// Two pushes that read the same are a tie, which goes to the face.
fn is_side_lighter(side_push: F64, face_push: F64) -> Bool {
  side_push < face_push and effort(side_push) != effort(face_push)
}

fn both_pushes(roll: Roll, pose: Pose) -> Text {
  (over, face_push) = (tipping.easiest(roll, pose), tipping.face_newtons(roll, pose))
  side = "{effort(over.newtons)}, to tip it {over.degrees.to_fixed(1)}° to the {over.side.name}"
  face = "{effort(face_push)}, to push it onto its face"
  (first, second) = if is_side_lighter(over.newtons, face_push) {
    (side, face)
  } else {
    (face, side)
  }

  pushes = "It takes {first}, and {second}."
    + " These are steady pushes, and pushing in time with the sway takes less."
  if roll.site.gust == 0 { return pushes }
  "{pushes} They are for still air, and in a gust it takes less to push it onto its face."
}

// What to say of a pose that the site would fell the piece from, or that one adult could.
pub fn warning(roll: Roll, pose: Pose) -> Verdict? {
  claim (result is not none)
    == (is_felled_by_site(roll, pose)
      or tipping.easiest(roll, pose).newtons <= 400.0
      or tipping.face_newtons(roll, pose) <= 400.0)

  // The side is never named for a push that's no lighter than the one on the face.
  claim if result is some(said) and said.headline == "One person could tip it over." {
    not (tipping.face_newtons(roll, pose) <= tipping.easiest(roll, pose).newtons)
  }

  if tipping.face_lever(roll, pose) <= 0.0 {
    detail = "The slope across takes its center of mass past its edge. Choose a thicker plate, or flatter ground."
    return poor("It falls on its face on this ground.", detail)
  }

  (side_push, face_push) = (tipping.easiest(roll, pose).newtons, tipping.face_newtons(roll, pose))
  if face_push <= adult_push and not is_side_lighter(side_push, face_push) {
    detail =
      "A push of {quantity(face_push, "N")} on its face would fell it. Choose a thicker plate."
    return poor("One person could push it onto its face.", detail)
  }

  if side_push <= adult_push {
    return poor("One person could tip it over.", tipping_risk(roll, pose))
  }

  if roll.site.gust >= wind.blows_over_at(roll, pose) {
    return poor("The wind could blow it over.", wind_risk(roll, pose))
  }

  none
}

pub fn warning_at(roll: Roll, step: Int) -> Verdict? {
  // It's the pose at that step that's judged, however safe the most upright one is.
  claim any pose in roll.poses { pose.step == step and result == warning(roll, pose) }

  warning(roll, roll.poses.first_where(pose => pose.step == step) else panic("it must rest there"))
}

fn tipping_risk(roll: Roll, pose: Pose) -> Text {
  over = tipping.easiest(roll, pose)
  "It tips if it’s rolled {over.degrees.to_fixed(1)}° to the {over.side.name}, which takes"
    + " {quantity(over.newtons, "N")}: about {pushers(over.newtons)}."
}

fn wind_risk(roll: Roll, pose: Pose) -> Text {
  remedy = match wind.thinnest_to_stand(roll, pose) {
    some(plate) => "The thinnest stock plate that would stand it is {plate} mm."
    none => "No stock plate would stand that gust."
  }

  "It blows over at {wind.blows_over_at(roll, pose)} m/s, and the site’s strongest gust is {roll.site.gust} m/s. {remedy}"
}

fn poor(headline: Str, detail: Str) -> Verdict { Verdict { tone: :poor, headline, detail } }
