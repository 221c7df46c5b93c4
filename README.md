# Rocking Sculpture Balance

A page for designing a thick steel sculpture that sways when it's touched and comes back upright.
It rolls the shape along level ground, plots the height of its center of mass, and lists every way
that it can rest and what would tip it. It's written in Stet, whose pages are experimental.

    stet run --watch    # serves the page
    stet test           # runs the tests, some of them in Chromium
    stet prove          # proves the claims

## Using it

- **Shape it** on the drawing board. Drag a point, a hole or a weight, or pull a + to make a new
  point. A selected hole shows its own points. Tab, the arrows and Delete work too, Escape cancels
  a drag, and Ctrl+Z undoes. The design is saved in the browser.
- **Rock it** in the park. Nudge it, or drag it or the chart and let go.
- **Choose a lean.** The board shows ballast for it in gold, in up to four pockets.
- **Download a model,** as an SVG at true size. Each weight becomes a steel rod, sized so that a
  plywood, acrylic or aluminum model has its center of mass in the same place.

## The rules that it keeps

The roll is measured every 0.1°, so that's how fine the poses and tipping points are.

**A pose is stable only if a small roll either way raises the center of mass.** This is proved for
any list of heights. A small roll is 0.1°, or 0.2° to the right where two neighboring heights tie.
It's also proved that a tipping point is the first place beyond which the height drops. Working out
the heights from the shape is only tested.

**Each resting pose is listed once, in rolling order.** This is proved of the list that the table
and the chart are drawn from, and so is that no stable step is left out. Drawing them is only tested.

**Ballast lies wholly inside solid steel.** For every weight, suggested or placed by hand, it's
proved that its center passes the test for being inside the outline and outside each hole, and that
its rim is at least 20 mm from every point of every edge and from every other weight. This holds
because each design is checked, and refused if it fails. The edges are those of a polygon within
2 mm of the curve. That polygon, the test for inside, and that sound designs are accepted are only
tested.

A suggestion is proved to change nothing but the weights that it adds. That it gives a stable pose
at the wanted lean is checked on every call. That the search finds one is only tested, and it can
miss ballast that exists.

Mass, pushes, the time of a sway, the motion and the exported file are only tested, against figures
worked out by hand for shapes such as a slab, a wedge and a half disc.

## What it assumes

It's for sketching, and a piece that people will touch still needs an engineer.

- The plate is solid and rigid, and rolls without slipping on hard, level ground. There's no wind,
  and nothing checks the strength of a thin neck.
- Pushes are slow and level, in the plate's plane, at 1.2 m or at the top of a lower piece. An adult
  counts as 400 N and a child as 100 N. **Pushing in time with the sway takes much less,** and so
  may pushing on the face. "Falls on its face at" is the sideways tilt that would fell it.
- A pocket is 90% of the plate's thickness. How fast a sway dies away is set by eye.
- A piece fits a plate of 3 × 2.6 m, with up to 6 holes, 8 weights, and 32 points to a curve.

## The code

In site/src, rules/ has plain functions and the claims, state/ has the vars, and views/ draws them.

It uses Stet's look, icons, data table, undo, shortcuts and tooltips. It leaves out extra/zoomable,
whose drags and arrow keys would compete with the board's, and extra/panes, since the pictures have
fixed proportions and the page scrolls as a whole.
