# Rocking Sculpture Balance

A page for designing a thick steel sculpture that sways when it's touched and comes back upright.
It rolls the shape along the ground of its site, plots the height of its center of mass, and lists
every way that it can rest and what would tip it. It's written in Stet, whose pages are experimental.

    stet run --watch    # serves the page
    stet test           # runs the tests, some of them in Chromium
    stet prove          # proves the claims

## Using it

- **Shape it** on the drawing board. Drag a point, a hole or a weight, or pull a + to make a new
  point. A selected hole shows its own points. Escape cancels a drag, and Ctrl+Z undoes.
- **The board keeps still under a drag,** while the verdict follows the shape. In one column, a verdict
  that grows lies over the top of the park, and the page makes room for it when the drag ends.
- **With keys,** Tab selects each part, the arrows move it, and Delete removes it. Enter goes to its
  tools, where Add a point does what a + does.
- **A refused change** gives its reason at the top of the board. If that's out of sight, or would cover
  the control that was used, the reason appears at the nearest clear place in the window. It scrolls
  with the page from there.
- **It's saved** in the browser. If what's saved can't be opened, the page says so, and at the next
  save keeps that text under the key `design.unread`. A browser that's killed can lose the last
  minute.
- **Save design** downloads it as a JSON file, and **Open design** reads one back, as one step that
  Undo reverses. A file that can't be read, or isn't sound, is refused with the reason, and changes
  nothing. Its thickness may be any from 50 to 400 mm.
- **"My last design"** is the one that a starting shape or a file last replaced, unless that was an
  unchanged starting shape. Only the latest is kept. Choosing it swaps it with a design of your own.
  Undoing a replacement also puts back what was kept before.
- **Rock it** in the park. Nudge it, or drag it or the chart and let go.
- **Choose a lean.** The board shows ballast for it in gold, in up to four pockets. If none is
  found, the page says what to try. From five weights on it also names the limit of eight, and at
  eight it names only that.
- **Download a model,** as an SVG at true size. Each weight becomes a steel rod, sized so that a
  plywood, acrylic or aluminum model has its center of mass in the same place.

## The height

**Height** shows how tall the outline is as drawn, to the nearest millimeter. Typing a whole number
from 300 to 2,600, with or without its comma, resizes the piece on Enter or on leaving the field.
Escape puts the old figure back.

- A tap or a drag anywhere else leaves the field, but a swipe that scrolls doesn't. A press on the board
  that enters a new height adds and moves nothing. Typing gives way to a piece that another tab saves.
- The outline, holes and weights are scaled alike, to whole millimeters, and centered on the plate.
  The thickness, the metals, the kinds of point and the site stay. It's one step for Undo.
- Where plain rounding would miss the height, as at an odd one, an outline's point may be rounded the
  other way, up or down. A piece that's the same on both sides stays so.
- Typing the height that's shown changes nothing, even if that's under 300.
- Anything else that's typed is refused with the reason, and so is a size that's wider than the plate.
  A comma counts only after the thousands, so "150,5" is refused. The reason stays on the board until
  the piece changes, another height is entered or Escape is pressed. It outlasts the click that left the
  field, even if that changes the piece, and if that click is refused too, both reasons are given.
- In the field, Ctrl+Z undoes typing until that's entered, and then undoes changes to the piece.
- **A size is also refused if the copy wouldn't be sound:** if a wall would be under 20 mm, two
  points under 40 mm apart, or a weight under 40 or over 1,000 mm across. Nothing is moved or
  trimmed to fit, since it would no longer be a scale copy.
- **Growing makes no wall thinner, but rounding can.** Then the holes and weights are rounded afresh,
  each away from what's nearest to it. If a wall is still under 20 mm, the height is refused. The
  refusal says that rounding is the cause, and names the nearest height that would be taken, the taller
  on a tie. That may be the piece's own.

## The site

The site has a **slope along** the plate, of up to 5° to the left or the right, a **slope across**
it, of up to 5°, and a **strongest gust**, of up to 60 m/s. Each starts at 0. The site outlasts a
reload, and starting shapes, files and Undo leave it alone. It's in no design file and no model.
Unless all three are 0, it's stated with the verdict. Tabs share it. If the saved site can't be
opened, the page says so, and starts from 0.

- **On a slope along,** leans are measured from plumb. Poses, tipping points, lifts, sways, ballast
  and the chart go by the true rise and fall of the center of mass. "Center at" is measured square
  to the ground, and a push to a side is parallel to it. No piece "always comes back". The chart's
  heights count from the ground under the upright piece, so they can be negative.
- **In the park,** a new slope along sets the piece down in its most upright pose. A runaway goes a
  full turn, and is stopped at the next resting pose, or upright if it has none.
- **A slope across, and wind,** act only on the face, toward the downhill side, and never change a
  pose. The weight holds the piece up by a lever of half its thickness × cos(across), less "center
  at" × sin(across). That sets the push on the face, and "Falls on its face at" is the tilt that's
  left. Neither goes below 0.
- **A gust** of v m/s presses with 0.75 × v² newtons on each square meter of the face, less its
  holes, at the middle of that area. "Blows over at" is the least whole gust that matches or beats
  the weight's hold, even past 60. A piece with no pose has no such figure. Wind and people are
  judged apart.

The verdict gives the first of these warnings that applies. A suggestion gets 3 to 5, for the
ballasted piece at the wanted lean.

1. There's no pose. On a slope along, "It rolls away downhill."
2. Its most upright pose leans by over 45°: "It won’t stand up."
3. The lever is 0 or less: "It falls on its face on this ground."
4. One adult could fell it. If both pushes would, it names the lighter, and the face on a tie. As in
   any verdict, two pushes tie if they read the same.
5. The strongest gust reaches "Blows over at": "The wind could blow it over." It gives both gusts,
   and the thinnest stock plate that would stand the site's, or says that none would.

## The rules that it keeps

The rules below share these gaps, which are only tested:

- **Working out the figures** from a shape and its site: the mass, the heights of its center, the
  pushes, the lever and the hold on the face, and the wind's push. The proofs take those as given.
  The tests use figures worked out by hand, and a plain model on random pieces and sites.
- **The page itself:** that its controls go by these rules and pass on the site and the wanted lean,
  that it words and draws their answers rightly, and that the browser keeps what's saved.

The proofs are about calls that return, and don't rule out a panic. Known faults are listed
under "Its limits".

**A pose is stable only if a small roll either way raises the center of mass.** This is proved, on any
slope. A level stretch or a ledge never counts. The roll is measured every 0.1°, so a small roll is
0.1°, or 0.2° to the right where two neighboring heights tie. It's also proved that a tipping point is
the first place beyond which the center drops, that the center rises on the way there, and that a slope
across and a gust change no pose.

**Each resting pose is listed once, in rolling order.** This is proved, and so is that no stable pose
among those 0.1° steps is left out.

**Ballast lies wholly inside solid steel.** It's proved that every weight, suggested or placed by hand,
is inside the outline and outside each hole, with 20 mm between its rim and any edge or other weight.
That holds because each design is checked, and refused if it fails. The check uses a polygon that
stands for the curve. That the two are within 2 mm is only tested, so the true wall may be as thin as
18 mm.

**A design is accepted if it's sound, and refused if it isn't.** Both are proved, of the same polygons.
In a sound design:

- the weights are buried, and the piece keeps to the plate and the counts under "What it assumes";
- no edge crosses or touches any but its two neighbors;
- each hole is inside the outline and outside the other holes, with 20 mm of steel round it;
- the moment of inertia is positive.

The check for crossing edges is proved to miss none. That it finds no false crossing, and that the
check for 20 mm refuses nothing that's clear, are only tested. The curve itself can still cross where
two edges are within 4 mm, and that's refused only if the moment of inertia isn't positive.

**A suggestion adds up to four weights of the chosen metal, and changes nothing else.** This is
proved. That the wanted lean is then a listed pose on the site is checked on every call. That the
search finds ballast is only tested, and it can miss some that exists. On a flat side, it goes on
adding ballast while it has pockets and room, until the center of mass is a tenth of the way in from
the edge. That's only tested too.

**There's a warning if one adult could push the piece over in still air,** to either side or onto its
face. This is proved for one pose: the most upright one in a verdict, and the wanted lean in a
suggestion. The other poses get no warning, here or in the next rule. In a gust, one adult may fell a
piece that has no warning.

**There's a warning if the site would fell the piece.** It's proved that a verdict or a suggestion has
one if the lever on the face is 0 or less, or if any whole gust up to the site's matches the weight's
hold. It's proved that a verdict also has one if there's no pose, or its pose leans by over 45°. "Blows
over at" is proved to be the least whole gust that fells the piece, and the plate that's named to be
the thinnest stock one that would stand the site's gust. The order of the warnings is only tested.

**A verdict that isn't a warning gives the lightest steady push first.** It gives the easiest push to
a side and the push on the face, in newtons and people. If they read the same, the face comes first.
It's proved that the first figure is the lighter one, and that if the site's gust is above 0, the
verdict goes on to say that the pushes are for still air. Rounding the figure, counting the people, the
second figure, and the way that each push is said to go are only tested.

**Choosing a starting shape or opening a file never loses the design that was on the board.** It's
proved that the design becomes "My last design", in place of any earlier one. The exceptions are an
unchanged starting shape, and a design that's replaced by itself, which are proved to leave "My last
design" as it was. If there's no room to store the design, the page says so, and doesn't save over it.

**A resized piece is a true scale copy.** It's proved that each point and each weight is within 1 mm of
its place in an exact, centered copy, that each radius is within half a millimeter, and that the
thickness, the metals and the kinds of point are unchanged. It's also proved that entering the height
that's shown changes nothing, and that no other number outside 300 to 2,600 is taken.

- Measuring the old outline, reading the typed text, the height that results, and that one Undo brings
  back exactly the piece that was there are only tested.
- It isn't proved that a size that fits is accepted. Rounding can get one refused if a wall is close to
  20 mm, even when the piece is growing: the Tern with lead for 15° right refuses 8 of its 300 greater
  heights. It's proved that a greater height that's refused for a wall is put down to rounding, and that
  the height that's named is the nearest that would be taken. The wording is only tested.
- The proof covers the points, and not the curve between them or the balance. Rounding has been seen to
  move a lean by 0.8°, so check the lean after resizing.

**A design that's saved and opened again is exactly the same.** This is proved of the file's text,
and so is that it's never refused. No file can put an unsound design on the board, since the board
holds only designs that were accepted as above.

**The park stops a runaway within two turns.** It's proved that a piece is stopped once it's two turns
downhill from the top of its run, and never on level ground. Keeping track of that top is only tested.

**A refusal's reason appears in the window, clear of the control that was used.** It's proved that the
place that's chosen is within the window's height if the reason fits there, and that it's clear of the
controls that were found, if any place is. Finding them, and measuring the page, are only tested.

These are only tested:

- The board keeps still under a drag, and the part stays under the pointer unless its move is refused.
- A typed height is taken or refused, however the field is left.
- The time of a sway. A base that's flatter than a circle of about 10 m radius is said not to sway.
- The motion never gains energy, and is the same to the left as to the right. One nudge can't tip a
  resting piece, on any slope.
- The exported file, read back as a cutter would read it, has the piece's shape and center of mass, on
  random pieces, in every sheet and at every scale.
- A number stays on the same line as its unit, by a no-break space.

## Its limits

- **A push on the face counts,** since nothing holds the plate up. That turns every starting shape
  red at 50 mm.
- **Pushing in time with the sway isn't judged.** The page only says that it takes less, so a piece
  that passes a steady push may still be worked over.
- **Risky ballast is still offered, with its warning.** The search prefers the lightest pocket, and
  may miss some ballast, or some that's steadier.
- **The hold on the face uses the whole weight,** even on a slope along, where it's up to 0.4% less.
- **A wanted lean is in whole degrees,** so a flat base can't be given one on a slope such as 0.5°.
- **A resized curve can miss the typed height, even past 2,600,** since its points have to stay within
  1 mm of a true copy's. About 1 random piece in 300 is 1 mm out, and one whose long curve is steered by
  two points 45 mm apart was up to 5 mm out. The field shows the real height. Each resize rounds afresh,
  so use Undo, and not the old height, to get a piece back exactly.
- **Suggested ballast may stop a piece from shrinking,** since it can lie right against a 20 mm wall.
- **Resizing, or adding a point, may move the lean.** One new point leans the Seed by 15.7°.
- **An opened file counts as a design of your own,** so it can replace "My last design".
- **Undo goes back 200 steps.**
- **Any dip is a pose.** A 2 m circle through four points is a hair out of round, so it has eight,
  each under 0.3 mm deep.
- **A neck may be any width,** and under 4 mm the exported curve may cross itself.
- **The wall may be 18 mm on the true curve,** since its 20 mm are kept against a polygon. On each
  face, a pocket's cover is only 5% of the plate's thickness.

These are known faults, left for now:

- Entering the very figure that Height shows leaves Ctrl+Z dead in the field, and an old refusal up.
- If the click that leaves Height is refused along with the height, and the next key is refused too,
  its reason is added to those two, even if that repeats a sentence.
- A tap on a small hole may select one of its points.
- A swipe on the board doesn't scroll the page.
- "There's no room for a hole" may be said where a small one fits.

## What it assumes

It's for sketching, and a piece that people will touch still needs an engineer.

- The plate is solid and rigid, and rolls without slipping on hard, even ground. **Sliding, soft
  ground and wind along the plate aren't judged,** and nothing checks the strength of a thin neck.
- Pushes are slow and parallel to the ground, 1.2 m from it or at the top of a lower piece. An adult
  counts as 400 N and a child as 100 N. **Pushing in time with the sway takes much less.** The table's
  pushes are in the plate's plane, and the one on the face, which the verdict gives, is often far
  lighter. "Falls on its face at" is the further sideways tilt that would fell it.
- A pocket is 90% of the plate's thickness. How fast a sway dies away is set by eye.
- A piece fits a plate of 3 × 2.6 m, with up to 6 holes, 8 weights, and 3 to 32 points to a curve,
  each at least 40 mm from the next.

## The code

In site/src, rules/ has plain functions and the claims, state/ has the vars, and views/ draws them.
The longer proofs are in rules/proofs/. For the tests, rules/sketches.tests draws random pieces, and
rules/plain.tests has the slow geometry that they're judged by. Keep that apart from the rules' own.

It uses Stet's look, icons, data table, undo, shortcuts, tooltips and the file button of uploads. It
leaves out the rest of uploads, since nothing is sent; extra/zoomable, whose drags and arrow keys
would compete with the board's; and extra/panes, since the pictures have fixed proportions and the
page scrolls as a whole. A refusal's reason isn't a toast, whose corner may hold the control that was
used, or a widgets/floating panel, which keeps clear of only one thing and stays in the window, so that
a lasting reason would follow her down the page.
