# Rocking Sculpture Balance

A page for designing a thick steel sculpture that sways when it's touched and comes back upright.
It rolls the shape along level ground, plots the height of its center of mass, and lists every way
that it can rest and what would tip it. It's written in Stet, whose pages are experimental.

    stet run --watch    # serves the page
    stet test           # runs the tests, some of them in Chromium
    stet prove          # proves the claims

## Using it

- **Shape it** on the drawing board. Drag a point, a hole or a weight, or pull a + to make a new
  point. A selected hole shows its own points. Tab, the arrows and Delete work too, Escape cancels
  a drag, and Ctrl+Z undoes. The design is saved in the browser.
- **Rock it** in the park. Nudge it, or drag it or the chart and let go.
- **Choose a lean.** The board shows ballast for it in gold, in up to four pockets.
- **Download a model,** as an SVG at true size. Each weight becomes a steel rod, sized so that a
  plywood, acrylic or aluminum model has its center of mass in the same place.

## The rules that it keeps

The roll is measured every 0.1°, so that's how fine the poses and tipping points are.

**A pose is stable only if a small roll either way raises the center of mass.** This is proved for
any list of heights, so a level stretch or a ledge never counts. A small roll is 0.1°, or 0.2° to the
right where two neighboring heights tie. It's also proved that a tipping point is the first place
beyond which the height drops, and is higher than its pose. Working out the heights from the shape
is only tested, against a plain model on random pieces.

**Each resting pose is listed once, in rolling order.** This is proved of the list that the table
and the chart are drawn from, and so is that no stable step is left out. Drawing them is only tested.

**Ballast lies wholly inside solid steel.** For every weight, suggested or placed by hand, it's
proved that its rim is at least 20 mm from every point of every edge and from every other weight,
and that each whole-millimeter place in it or in that wall is inside the outline and outside each
hole. A place is inside if a ray from it crosses an odd number of edges. The code is proved to follow
that rule, and never to count a place beyond a shape's corners. All this holds because each design
is checked, and refused if it fails. The edges are those of a polygon that stands for the curve.
That the two are within 2 mm is only tested, so the true wall may be as thin as 18 mm.

**A design is accepted just when it's sound.** This is proved both ways, of the same polygons.
Besides burying its weights, a sound design keeps to the limits below, and no edge of it crosses or
touches any but its two neighbors. Each hole starts inside the outline and outside the other holes,
and there are 20 mm between each corner of one of those shapes and each edge of another. The test
for crossing is proved to miss none. That it finds no false crossing, and that the test for 20 mm
refuses nothing that's clear, are only tested.

**A suggestion adds up to four weights of the chosen metal, and changes nothing else.** This is
proved. That the wanted lean is then a listed pose is checked on every call. That the search finds
ballast is only tested, and it can miss some that exists. It stops as soon as the pose is stable,
however narrowly, so read the verdict after adding it.

**The verdict is a warning if one adult could push the piece out of its most upright pose,** to the
easier side, unless that's its only pose. This is proved of the pushes that were worked out. Finding
that pose and working them out are only tested.

Mass, the time of a sway and the motion are only tested, mostly against figures worked out by hand
for shapes such as a slab, a wedge and a half disc. So is that a nudge has too little energy to tip
a resting piece either way, though one within a few tenths of a degree of tipping may still fall.
The exported file is only tested too. It's read back as a cutter would read it, and has to give the
piece's shape and center of mass, on random pieces, in every sheet and at every scale.

The proofs are about calls that return, and don't rule out a panic.

## What it assumes

It's for sketching, and a piece that people will touch still needs an engineer.

- The plate is solid and rigid, and rolls without slipping on hard, level ground. There's no wind,
  and nothing checks the strength of a thin neck.
- Pushes are slow and level, in the plate's plane, at 1.2 m or at the top of a lower piece. An adult
  counts as 400 N and a child as 100 N. **Pushing in time with the sway takes much less,** and so
  may pushing on the face. "Falls on its face at" is the sideways tilt that would fell it.
- A pocket is 90% of the plate's thickness. How fast a sway dies away is set by eye.
- A piece fits a plate of 3 × 2.6 m, with up to 6 holes, 8 weights, and 3 to 32 points to a curve,
  each at least 40 mm from the next.

## The code

In site/src, rules/ has plain functions and the claims, state/ has the vars, and views/ draws them.
The longer proofs are in rules/proofs/. For the tests, rules/sketches.tests draws random pieces, and
rules/plain.tests has the slow geometry that they're judged by. Keep that apart from the rules' own.

It uses Stet's look, icons, data table, undo, shortcuts and tooltips. It leaves out extra/zoomable,
whose drags and arrow keys would compete with the board's, and extra/panes, since the pictures have
fixed proportions and the page scrolls as a whole.
