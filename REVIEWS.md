# Reviews

Each is as it was written. The first two bugs of both reviews below have since been fixed, and a verdict
now says that its pushes are for still air. README.md has the faults and limits that are left.

## 2027-01-09, at a9d6f3d

Each bug below was seen on the page, in Chromium, with real key and pointer events.

### Bugs, worst first

**1. Making a piece taller is refused for a thin wall, after adding the page's own ballast.**

- Input: on the Tern, choose "With lead" and a lean of 15° right, and press "Add the ballast". Enter
  a height of 2000.
- Right: it grows from 1,950 to 2,000. The ticket takes any height in range that fits the plate, and
  this is 2.67 m wide. README.md refuses a size "if a wall would be under 20 mm", but growing makes no
  wall thinner. On the true curve, the thinnest is 20.2 mm before, and 20.7 mm in an exact copy.
- Seen: "It can’t be 2,000 mm tall. A weight needs 20 mm of steel all round it." Yet 1,999 and 2,001
  are both taken. 22 heights from 1,970 to 2,012 are refused.
- Also: the Moon, with tungsten for 10° left, refuses 1,925 and 1,930, where an exact copy's wall is
  21.4 mm, and takes 1,900 and 1,950. Of 22 Terns and Moons with suggested ballast, 8 refused some
  greater height.

**2. A typed height is dropped without a word if the field is left by pressing a +.**

- Input: on the Tern, type 2200 in Height, and then click or drag any + on the board.
- Right: the piece becomes 2,200 tall, as it does when the press is on a point. The ticket and
  README.md both say that the height takes effect "on leaving the field".
- Seen: the Tern gains a point and stays 1,950 tall, with no message. Typing 2400 there gives no
  refusal either. On a touch screen, typing 2200 and then dragging an ordinary point drops it too.

**3. Entering the very figure that's shown leaves Ctrl+Z dead in the field, and a refusal up.** This
one is small.

- Input: on the Tern, enter 2200. Type "2,200" over it, with the comma, press Enter, and press Ctrl+Z.
- Right: the Tern is 1,950 again. README.md says that Ctrl+Z "undoes typing until that's entered, and
  then undoes changes to the piece".
- Seen: it stays 2,200, through three presses.
- Also: enter 2400 on the Tern, and then "1,950". The refusal of 2,400 stays on the board, though
  README.md has it go when "another height is entered".

### For the owner to decide

These follow from gaps that README.md names, so they aren't counted as bugs.

- **Suggested ballast often stops a piece from shrinking,** since the search puts pockets right against
  the 20 mm wall. Of 40 starting shapes with suggested ballast, 17 refused to lose 300 mm. With lead
  for upright, the Tern refuses 1,940 and 1,900, takes 1,850, and refuses 1,700. The ticket is for
  resizing a piece whose balance is settled. Should the search leave more steel, or the refusal name
  the nearest height that works?
- **Resizing can move the lean by nearly a degree,** and nothing points that out. The Seed with tungsten
  for 15° right leans 15.8° at 1,900. The plain Tern leans from 5.9° to 7.1°, depending on its height.
- **A curve can miss its height by 5 mm.** Take smooth points at (-700, 0) and (-690, -44), a sharp one
  at (700, 0) and a smooth one at (0, 500). Entering 2000 gives 1,995, with no message.
- **The search missed the ballast that stands an egg up.** Take smooth points at (0, -800),
  (566, -566), (800, 0), (0, 900), (-800, 0) and (-566, -566), and ask for upright. It finds none, and
  says "Try a rounder base, or a hole on the other side", of an even piece with a round base. One
  tungsten weight of radius 300 at (0, -450) gives "It always comes back, upright." A flat slab on a
  slope of 0.5° gets the same advice.
- **A neck of 2 mm gets no warning.** Take sharp corners at (±900, -1000), (±900, -300), (±1, 0) and
  (±500, 800), 200 mm thick. It "stands upright", and is said to take 2,479 N on its face, with over
  600 kg standing on that neck.

### What else was tried, and held

- On 30 random rockers, some on slopes, the poses and mass matched a separate model in Python. Each
  one's suggested ballast gave its lean, with at least 22 mm of wall on the true curve. The 29 that
  were then resized were within 0.7 mm of an exact copy, and Undo brought each back exactly.
- Every height from 300 to 2,600, on the five starting shapes and two discs. Each one that was taken
  was met exactly.
- 1,500 random pieces, heights, sites and leans, through the rules. None panicked, and no nudge tipped
  a piece.
- Odd text in Height, Escape, Tab, and the keys for Undo and Redo in and out of the field.
- Files that were cut short, doubled, nested, deeply nested, out of range, of 100,000 points, or that
  began with a byte order mark. A misspelled "weights" in a hand-edited file opens without its weights.
- Two tabs, "My last design" across them, Back after another tab's change, a reload while typing, and
  full storage, which the page reports.
- A circle with 54 poses, which were all listed. A piece with 32 points on its outline and on each of
  six holes resized, and was searched for ballast, in under a second each.

Not tried: browsers other than Chromium, and cutting or weighing the exported model.

## 2027-01-09, a second look, at 8d102da

The code is the same, so the bugs above still stand. This review left the Height field alone, and
looked at small screens, touch, the table's figures, the park and the exported model. It found no
wrong figure. Each bug was seen in Chromium, with real pointer events and an emulated touch screen.

### Bugs, worst first

**1. On an upright tablet, the board jumps under a drag, and the point flickers by 90 mm.**

- Input: open the Tern at 820 × 1180, without scrolling. Drag the top of its head, at (690, 790),
  slowly upward, a pixel at a time.
- Right: the point follows the finger, by 4 mm for each pixel, and the board keeps still. It does so
  once the page is scrolled down by 150 px. Dragging the outline is the spec's main way to design.
- Seen: from 78 px on, the point's y reads 1104, 1108, 1020, 1116, 1028, 1124, 1036, and so on, while
  the finger only goes up. The whole board jumps by 23 px each time, 23 times in one drag, and the
  verdict flips between green and red. So the point can be dropped and saved 90 mm from the finger.
- Also: the same at 800 × 1280, and with a mouse in a window of 950 × 1080.

**2. In a short window, a refused change gives no reason that can be seen.**

- Input: open the Tern on a phone held sideways, 844 × 390. Scroll to the tools under the board, tap
  the weight, and tap Larger three times.
- Right: the third tap is refused, and she sees "A weight needs 20 mm of steel all round it."
- Seen: the button seems dead. The message is drawn 355 px above the top of the screen. In a window of
  900 × 700, with a mouse, it's 50 px above.

**3. On a phone, tapping a small hole selects one of its points, and not the hole.** This one is small.

- Input: open the Tern at 390 × 844. With nothing selected, tap its eye, 2 px off the center. Then tap
  Remove.
- Right: the hole is selected, with Smaller and Larger, and Remove takes it away. README.md says that a
  hole shows its points once it's selected.
- Seen: the hole is selected while the finger is down, and a point of it once the finger lifts. Remove
  leaves a hole of three points. Of 25 taps spread over the eye, only the one at its very center kept
  the hole.

### For the owner to decide

- **A green verdict can promise four adults where one would do,** since wind and people are judged
  apart. With a gust of 36, the Seed is green: "It takes 1,325 N, about 4 adults, to push it onto its
  face", and that gust is stated just below. By README.md's own formulas, it takes 131 N during the
  gust. The page doesn't say that its pushes are for still air.
- **A file that's only been looked at pushes out her unsaved design.** Cut a hole in the Tern, open a
  file, choose the Moon, and reload. Her Tern is gone, with no warning, and "My last design" is the
  file, which she has on disk anyway. Should an unchanged file count as an unchanged starting shape does?
- **Adding a point, without moving it, can change the lean by 16°.** On the Seed, click the + at
  (646, -810), or press "Add a point" on Point 1. The curve moves by 13 mm, and "upright" becomes
  "leaning 15.7° right". On the other starting shapes, no + moves the lean by more than 1.4°.
- **On a phone held sideways, the board is nearly twice the screen's height, and a swipe on it doesn't
  scroll.** Once it fills the screen, the only way past is by the 18 px margin on each side.
- **"There’s no room for a hole" can be untrue.** It's said of a post 130 mm wide, which opens from a
  file with a hole 80 mm across.
- **Undo goes back 200 steps,** which README.md doesn't say, and each press of an arrow is one.

### What else was tried, and held

- On 40 random pieces and sites, the table's pushes, lifts and energies, the push on the face, "Blows
  over at" and the time of a sway matched a separate model in Python.
- 42 downloaded models, of seven pieces at each scale in plywood and aluminum, were read back and
  weighed. Each rested within 0.1° of the page's lean, also with rods of the rounded sizes that it lists.
- Every wanted lean, on the starting shapes in both metals, on three of them on slopes, and on 40 random
  pieces. Each suggestion that gave no warning made its lean the verdict's.
- 3,000 odd pieces, most of them slivers or tiny, half of them on a random site, through the rules. None
  panicked or hung, and no nudge tipped one.
- Back and reload with the controls changed, also on a slow link and after another tab's edits. Storage
  that's blocked, which the page reports. The same file opened twice. Undo and Redo by keys from the
  sliders, menus and chart. A drag that leaves the board, and a right click during one.
- Twelve nudges in a row on the steepest slopes, and then "Stand it up".

Not tried: browsers other than Chromium, a real touch screen, and a screen reader.
