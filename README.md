# Rocking Sculpture Balance

This page is for designing a thick steel sculpture that sways when it's touched and comes back upright.
You shape the piece, and the page shows every way that it can rest, how it rocks and what would tip it.
It suggests hidden ballast for the lean that you want, and exports an outline for a tabletop model.

It's for sketching, and a piece that people will touch still needs an engineer.

## Try it

The page runs in the browser, with no server. It's written in Stet, whose pages are experimental.

    stet run --watch    # serves the page at http://127.0.0.1:8080
    stet test           # runs the tests, some of them in Chromium
    stet prove          # proves the claims

These steps stand the Tern upright, and make a model of it.

1. Open the page. A first visit shows the Tern, on level ground in still air. Its verdict is "It sways
   and comes back, leaning 6.6° right."
2. Under "The lean you want", leave the slider at upright, and click **Suggest ballast**. The page says
   "Put 150 kg of tungsten in 1 pocket, 280 mm across, where the board shows gold."
3. Click **Add the ballast**. The verdict becomes "It sways and comes back, upright." The mass goes from
   2,719 kg to 2,803 kg, since the tungsten takes the place of some steel.
4. Under "A tabletop model", the page says "Cut it 260 × 195 mm, from sheet 15.0 mm thick. Plug each
   blue circle (6.6, 9.3 mm) with steel rod, and it will balance as the real one does."
5. Click **Download the SVG**, and you get `rocker-1-to-10-plywood.svg`.

## What's proved, and what's only tested

The first three rules are SPEC.md's.

| It's proved that | But it's only tested that |
|-|-|
| **A pose is stable only if a small roll either way raises the center of mass,** on any slope. | The center's heights are right. |
| **Each resting pose is listed once, in rolling order,** and none is left out. | The table shows that list. |
| **Ballast lies wholly inside solid steel,** whether it's suggested or placed by hand. | The polygon that's checked is close to the curve. |
| A suggestion gives the wanted lean, and only adds up to four weights of the chosen metal. | The search finds ballast. |
| A tipping point is the first place beyond which the center drops, and the center rises on the way. | The push that reaches it is right. |
| A design is accepted just if it's sound, and no crossing of edges is missed. | No false crossing or thin wall is found. |
| The pose that's judged gets a warning if one adult, or the site, could fell it. So does a piece that won't stand. | The warnings come in order. |
| Any other verdict gives the lightest push first, and on a windy site says that it's for still air. | Its rounding, people, directions and second figure are right. |
| "Blows over at" is the least gust that fells the piece, and the plate that's named is the thinnest that stands. | The wind's push is right. |
| A slope across and a gust change no pose. | Their effect on the face is right. |
| A resized piece is a true scale copy. The height that's shown changes nothing, and no other that's out of range is taken. | A size that fits is taken, the heights are read and measured rightly, and one Undo restores the piece. |
| A greater height that's refused for a wall blames rounding, and names the nearest that works. | The wording is right. |
| A starting shape or a file never loses the design that was on the board, or needlessly replaces your last one. | The browser keeps what's saved. |
| A saved file opens as exactly the same design, and no file opens as an unsound one. | The buttons save and open that file. |
| A runaway is stopped within two turns of the top of its run, and never on level ground. | That top is tracked. |
| A refusal's reason is in the window and clear of the controls, if there's such a place. | Those controls are found and measured. |

The proofs are about calls that return, and don't rule out a panic. These are only tested:

- The figures that the proofs take as given, such as the mass, the pushes and the time of a sway, are
  right. The tests use figures worked out by hand, and a plain model on random pieces and sites.
- The page's controls go by these rules, and it words, draws and lays out their answers as described
  below.
- The motion never gains energy, and is the same either way. One nudge can't tip a resting piece.
- An exported model has the piece's shape and center of mass, in every sheet and at every scale.

## The rules in detail

### Shaping

- On the drawing board, you can drag a point, a hole or a weight, or pull a + to make a new point. A
  selected hole shows its own points. Escape cancels a drag, and Ctrl+Z undoes up to 200 steps.
- With keys, Tab selects each part, the arrows move it, and Delete removes it. Enter goes to its tools,
  where Add a point does what a + does.
- The board keeps still under a drag, and the part stays under the pointer unless its move is refused.
  The verdict follows the shape. In one column, a verdict that grows lies over the top of the park
  until the drag ends.
- A number stays on the same line as its unit.

A change is refused unless the design would be **sound**, which means all of these:

- It fits a plate of 3 × 2.6 m, with up to 6 holes and 8 weights.
- Each curve has 3 to 32 points, each at least 40 mm from the next.
- No edge crosses or touches any but its two neighbors.
- Each hole and each weight is inside the outline and outside all the others, with a wall of 20 mm of
  steel round it.
- The moment of inertia is positive.

### A refusal's reason

- The reason appears at the top of the board. If that's out of sight, or would cover the control that
  was used, it appears at the nearest clear place in the window. It scrolls with the page from there.
- Most reasons go at the next selection, change or drag, or at Escape. A drag's goes when it moves on
  or ends.
- A height's reason stays until the piece changes, a drag moves, another height is entered, Escape is
  pressed or another reason replaces it. It outlasts the click that left the field, even if that changes
  the piece. If that click is refused too, both reasons are given.

### Poses and ballast

- The roll is measured every 0.1°, so a small roll is 0.1°, or 0.2° to the right where two neighboring
  heights tie. A level stretch or a ledge is never a pose, and a dip between two steps can't be seen.
- In the park, you can nudge the piece, or drag it or the chart and let go. A base that's flatter than a
  circle of about 10 m radius is said not to sway.
- The search rolls each ballasted piece, and offers it only if it rests at the wanted lean.
- On a flat side, the search goes on adding ballast while it has pockets and room, until the center of
  mass is a tenth of the way in from the edge. That's only tested.
- If no ballast is found, the page says what to try. From five weights on it also names the limit of
  eight, and at eight it names only that.
- A model is an SVG at true size. Each weight becomes a steel rod, sized so that a plywood, acrylic or
  aluminum model has its center of mass in the same place.

### The height

**Height** shows how tall the outline is as drawn, to the nearest millimeter. Typing a whole number from
300 to 2,600, with or without its comma, resizes the piece on Enter or on leaving the field, as one step
for Undo. It's taken or refused however the field is left, and Escape puts the old figure back.

- A tap or a drag anywhere else leaves the field, but a swipe that scrolls doesn't. A press on the board
  that enters a new height adds and moves nothing. Typing gives way to a piece that another tab saves.
- In the field, Ctrl+Z undoes typing until that's entered, and then undoes changes to the piece.
- Typing the height that's shown changes nothing, even if that's under 300. Anything else that isn't
  such a number is refused. A comma counts only after the thousands, so "150,5" is refused.
- In a true scale copy, each point and weight is within 1 mm of its place in an exact, centered copy,
  and each radius is within half a millimeter. The thickness, the metals, the kinds of point and the
  site stay.
- Where plain rounding would miss the height, as at an odd one, an outline's point may be rounded the
  other way, up or down. A piece that's the same on both sides stays so.
- A size is refused if the copy wouldn't be sound, or would have a weight under 40 or over 1,000 mm
  across. Nothing is moved or trimmed to fit.
- Growing makes no wall thinner, but rounding can. Then the holes and weights are rounded afresh, each
  away from what's nearest to it. If a wall is still too thin, the refusal says that rounding is the
  cause. It names the nearest height that would be taken, the taller on a tie, which may be the piece's
  own. The Tern with lead for 15° right refuses 8 of its 300 greater heights.

### Saving

- The design is saved in the browser. If what's saved can't be opened, the page says so, and at the next
  save keeps that text under the key `design.unread`. A browser that's killed can lose the last minute.
- **Save design** downloads a JSON file, and **Open design** reads one back, as one step that Undo
  reverses. A file that can't be read, or isn't sound, is refused and changes nothing. Its thickness may
  be any from 50 to 400 mm.
- **"My last design"** is the one that a starting shape or a file last replaced, and only the latest is
  kept. An unchanged starting shape doesn't count, and nor does a design that's replaced by itself, but
  an opened file does. Choosing it swaps it with a design of your own, and undoing a replacement puts
  back what was kept before. If there's no room to store it, the page says so, and doesn't save over it.

### The site

The site has a **slope along** the plate, of up to 5° to the left or the right, a **slope across** it,
of up to 5°, and a **strongest gust**, of up to 60 m/s. Each starts at 0, and unless all three are 0,
the site is stated with the verdict. It outlasts a reload, and tabs share it. Starting shapes, files and
Undo leave it alone, and it's in no design file and no model. If the saved site can't be opened, the
page says so, and starts from 0.

- On a slope along, leans are measured from plumb. Poses, tipping points, lifts, sways, ballast and the
  chart go by the true rise and fall of the center of mass. "Center at" is measured square to the
  ground. No piece "always comes back". The chart's heights count from the ground under the upright
  piece, so they can be negative.
- In the park, a new slope along sets the piece down in its most upright pose. A runaway goes a full
  turn, and is stopped at the next resting pose, or upright if it has none.
- A slope across, and wind, act only on the face, toward the downhill side. The weight holds the piece
  up by a lever of half its thickness × cos(across), less "center at" × sin(across). That sets the push
  on the face, and "Falls on its face at" is the further tilt that would fell it. Neither goes below 0.
- A gust of v m/s presses with 0.75 × v² newtons on each square meter of the face, less its holes, at
  the middle of that area. "Blows over at" is the least whole gust that matches or beats the weight's
  hold, even past 60. A piece with no pose has no such figure.

### The verdict

The verdict judges the most upright pose, and gives the first of these warnings that applies. A
suggestion gets 3 to 5, for the ballasted piece at the wanted lean. Other poses get no warning.

1. There's no pose. On a slope along, it says "It rolls away downhill."
2. The pose leans by over 45°, and it says "It won’t stand up."
3. The lever on the face is 0 or less, and it says "It falls on its face on this ground."
4. One adult could fell it, to either side or onto its face. If both pushes would, it names the lighter.
5. The strongest gust reaches "Blows over at", and it says "The wind could blow it over." It gives both
   gusts, and the thinnest stock plate that would stand the site's, or says that none would.

Any other verdict gives the easiest push to a side and the push on the face, in newtons and people. In
any verdict, two pushes tie if they read the same, and a tie goes to the face. The table's pushes are in
the plate's plane, and the one on the face is often far lighter.

## Its limits

- **Pushing in time with the sway isn't judged.** It takes much less than a steady push, and the page
  only says so. A piece that passes may still be worked over.
- **Wind and people are judged apart,** so in a gust, one adult may fell a piece that has no warning.
- **A push on the face counts,** since nothing holds the plate up. That turns every starting shape red
  at 50 mm.
- **Risky ballast is still offered, with its warning.** The search prefers the lightest pocket, and may
  miss some ballast, or some that's steadier.
- **A wall may be 18 mm on the true curve,** since soundness is judged on a polygon within 2 mm of it.
- **A neck may be any width.** Where two edges are within 4 mm, the true curve may cross itself, in the
  model too. That's refused only if the moment of inertia isn't positive.
- **Any dip is a pose.** A 2 m circle through four points is a hair out of round, so it has eight, each
  under 0.3 mm deep.
- **The hold on the face uses the whole weight,** even on a slope along, where it's up to 0.4% less.
- **A wanted lean is in whole degrees,** so a flat base can't be given one on a slope such as 0.5°.
- **A resized curve can miss the typed height, even past 2,600,** since only its points are held to a
  true copy. About 1 random piece in 300 is 1 mm out, and one whose long curve is steered by two points
  45 mm apart was up to 5 mm out. The field shows the real height. Each resize rounds afresh, so use
  Undo, and not the old height, to get a piece back exactly.
- **Resizing, or adding a point, may move the lean,** so check it afterward. Rounding has been seen to
  move one by 0.8°, and one new point leans the Seed by 15.7°.
- **Suggested ballast may stop a piece from shrinking,** since it can lie right against a wall.

It also assumes these things:

- The plate is solid and rigid, and rolls without slipping on hard, even ground. Sliding, soft ground,
  wind along the plate and the strength of a thin neck aren't judged.
- Pushes are slow and parallel to the ground, 1.2 m from it or at the top of a lower piece. An adult
  counts as 400 N and a child as 100 N.
- A pocket is 90% of the plate's thickness, which leaves a cover of only 5% on each face.
- How fast a sway dies away is set by eye.

## Known faults

- Entering the very figure that Height shows leaves Ctrl+Z dead in the field, and an old refusal up.
- If the click that leaves Height is refused along with the height, and the next key is refused too,
  its reason is added to those two, even if that repeats a sentence.
- A tap on a small hole may select one of its points.
- A swipe on the board doesn't scroll the page.
- "There's no room for a hole" may be said where a small one fits.

## The code

In site/src, rules/ has plain functions and their claims, state/ has the page's shared vars, and views/
draws them. The longer proofs are in rules/proofs/.

| To follow | Start at |
|-|-|
| Changes, drags and Undo | state/studio.stet |
| What's saved, and other tabs | state/saving.stet |
| When a refusal's reason goes | state/refusals.stet |
| Where a reason is drawn | views/reason.stet |
| The events that leave Height, in order | views/height_field.stet |
| What comes of a typed height | state/height_entry.stet, then rules/typed_height.stet and rules/scaling.stet |
| The still board | views/still_board.stet |
| Poses, and how a height differs from a level | rules/rolling.stet, then rules/poses.stet |

The page's tests share their steps in browsing.tests. rules/samples.tests has shapes that can be worked
out by hand, and rules/sketches.tests draws random ones. rules/plain.tests has the slow geometry that
they're judged by. It and the spec functions look like copies of the code on purpose, so keep them apart
from it. app.tests runs the example above.

The page uses Stet's look, icons, data table, undo, shortcuts, tooltips and the file button of uploads.
It leaves out the rest of uploads, since nothing is sent; extra/zoomable, whose drags and arrow keys
would compete with the board's; and extra/panes, since the pictures have fixed proportions and the page
scrolls as a whole. A reason isn't a toast, whose corner may hold the control that was used. Nor is it a
widgets/floating panel, which keeps clear of only one thing, and would follow you down the page.
