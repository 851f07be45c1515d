# Reviews

The four bugs below have been mended. What was left for the owner to decide stays as it is, and
NOTES.md gives each of those limits.

## 2027-01-09, at e158f16

Two bugs. In the inputs below, a panel is 18 mm thick and lies level, with `"facing": [0, 0, 1]` and
`"grain": [1, 0, 0]`, so its corners are given as (x, y). Its material has one good face and a trim
of 3, unless it says otherwise.

### Bugs

**1. A left and a right with one good face are counted as two of one part, and nothing is said.**

- Input: `port`, at z = 0, has the corners (0,0) (500,0) (500,200) (300,200) (300,100) (200,100)
  (200,300) (400,300) (400,400) (100,400) (100,200) (0,200). `starboard`, at z = 100, has the same
  corners with each x changed to 500 - x.
- Right answer: two lines of 1, each the `mirror_of` the other. One's opening faces right and the
  other's faces left. SPEC.md says that mirrored panels with one good face are never counted as
  identical, and so does rule 3.
- The program exits with 0, and lists one line:

      P1,2,teak,18,494,394,500,400,shaped,bottom right top left,,,,port | starboard

This is akin to the known fault of the U and the C, which I also saw. But NOTES.md holds that against
rule 5 alone, and this breaks the spec's own rule about hands, so that ticket should take this case
too. It's rare: a search of square-cornered outlines on grids of up to 5 by 4 found none simpler.

**2. A short edge near a corner makes a blank too large, so a part that fits its sheet is called
oversize, and is listed at a size that there's no stock for.** These have `"sheet": [2440, 1220]`,
and are run with `--margin 5`.

- A bulkhead that takes the sheet's full width: (0,0) (600,0) (605,5) (1820,1220) (0,1220), with
  `"hull_edges": [2, 3]` and `"hidden_edges": [1, 4, 5]`. The corner at (605,5) only splits a
  straight edge.
  - Right answer: 1859 x 1220 and no note, as it is without that corner. The part and its hull
    allowance lie between two straight edges that are 1220 apart. The ticket keeps a larger size only
    for a part that's itself larger than the sheet.
  - The program lists 1859 x 1240, and says
    `oversize: P1 is 1859 x 1240, but a sheet of "teak" is 2440 x 1220`.
  - A curved hull edge that's drawn as short edges, as README.md asks, does the same. One such
    bulkhead was 1220 wide with its curve in 30 pieces, 1231 in 60 (of about 22 mm), and 1241 in 200.
- A 2000 x 1260 worktop with a trim of 20 on every edge, and its corners rounded to a radius of 10,
  in six pieces each.
  - Right answer: 1970 x 1220 and no note, as it is with square corners. Without its lipping it's
    1960 x 1220.
  - The program lists 1990 x 1250, with an oversize note.
- It also happens with no sheet and no margin, and then nothing is said. With a trim of 20, (0,0)
  (2000,0) (2000,5) (2000,1260) (0,1260) is listed as a `rectangle` with a blank of 1960 x 1235,
  where 1960 x 1220 is right. Sawn to that and lipped, it's 15 mm too wide. A plain 2000 x 1260
  rectangle joins its line, and gets the same blank.

### For the owner to decide
README.md or NOTES.md names each of these gaps. I saw each one, and each could spoil a part.

- **A sharp tip's blank doesn't hold its bevel's longer face.** The shelf (0,0) (600,0) (0,340), with
  edges 2 and 3 hidden and edge 1 against a lining at 45 degrees, gets a blank that's 618 long. The
  longer face runs to 632. A hull allowance is cut short at such a tip too. Nothing is said.
- **A slanted joint that's drawn in pieces of 10 mm gets no warning.** A 600 mm edge that's 1 mm
  clear of a lining at 45 degrees is warned of as one edge, but not as 60. It's then cut square.
- **`--cutouts` can say to saw through a panel's edge.** In a 600 x 300 panel whose outer edges are
  hidden, the lipped cutout (300,4) (350,54) (300,104) (250,54) is accepted, with a `sawn_y` of -0.2.
- **A stepped opening is called a `rectangle`.** If half of one side is hidden and the rest is
  lipped, the sawn box takes 3 mm too much from the hidden half, and the row doesn't show it.
- **A short bevel keeps the trim on all of its edge.** A 2000 mm edge that's beveled for 30 mm is
  listed as shown, but none of its lipping comes off the blank.
- **A hull edge that slopes by more than its allowance gets just the allowance.** A 25 mm shelf
  against a lining at 45 degrees is warned of a 25 mm slope, and is given 20.
- NOTES.md's open question: a 1210 mm part with 20 for the hull is listed at 1240 with `--margin 5`,
  and gets a note. The ticket, read literally, lists it at 1220. The program's is the safer answer.

### What else I tried, and found sound
- Sheets: sizes either side of 1220.05, trims that round at a half, a line with one oversize panel,
  and ten kinds of bad `sheet`.
- Input: empty, cut short, twice over, in UTF-16, with a byte order mark, with repeated keys, through
  a link, and the program's own output. Odd ids, two panels in one place, and odd margins.
- 1,500 generated cabinets with leaning fronts and backs, each also mirrored, and turned and
  shuffled. None failed, and just the blanks that were over their sheets had notes. Some blanks moved
  by 1 mm in rounding. One joint that was exactly at the 0.5 mm limit went from a miter to a warning.
- 2,500 generated concave outlines with mixed edges, against measuring point by point. None failed.
  In 32 the blank was under my measure, by up to 1.7 mm in the seven that I printed. I put that down
  to lipping that runs on to meet the next edge, which my measure rounded off.
- Size: 10,000 different panels take 0.6 s, and two stacked grilles of 1,000 round holes 4.5 s. It
  takes 12 s for 3,000 panels of one size whose cutouts all differ, which no boat is likely to have.

## 2027-01-09, a second review, at 83b3a5e

The first review looked mostly at blanks, sheets and input. This one looked at which edges show and
at joints, in whole cabinets. It found two more bugs, and neither gives a warning. Corners are
(x, y, z), and the material has one good face and a trim of 3. Unless it says otherwise, a panel is
18 mm thick with `"grain": [1, 0, 0]`, and a shelf has `"facing": [0, 0, 1]`.

### Bugs

**1. The edges next to a bevel can get the wrong finish, so a blank is 6 mm too short, or an edge
that shows gets no trim.**

- Input: a shelf between two ends, in a locker with a thin back that leans.
  - `shelf`: (0,0,0) (600,0,0) (600,300,0) (0,300,0)
  - `back`, 6 mm thick, facing [0,-2,1]: (-18,200,-200) (618,200,-200) (618,400,200) (-18,400,200)
  - `aft`, facing [1,0,0], grain [0,0,1]: (0,0,-200) (0,200,-200) (0,400,200) (0,0,200)
  - `fwd`: the same as `aft`, but at x = 600 and facing [-1,0,0]
- Right answer: a blank of 600 x 297, with just its front shown. Once the shelf is beveled as the
  program says, both of its ends are wholly against `aft` and `fwd`. That's what it lists if the
  back is 9 mm thick, or if the same shelf is drawn by its underside.
- The program finds the bevel, but lists both ends as shown, and takes their trim off the blank:

      P1,1,teak,18,594,297,600,300,rectangle,bottom right left,,top,,shelf

  The joiner then lips two ends that nobody can see, or has a shelf that's 6 mm short.
- Sharp miters do it too. A corner cupboard has three upright sides, 700 high with the grain upright,
  whose good faces look out from the triangle (0,0) (400,0) (0,400). A top and a base of just that
  triangle cover them. Each side's blank should be 700 long, with no edge shown. It's listed at 694,
  lipped at both ends. If the top and the base overhang well, it's 700.
- It also goes the other way, against rule 6. Take the same shelf, with a 12 mm back facing
  [0,-1,-1] at (-18,500,-200) (618,500,-200) (618,100,200) (-18,100,200), and with ends that are
  rectangles, from y = 0 to 300 and z = -400 to 0. The bevel runs out to y = 318, so a triangle of
  18 by 18 is bare at each end of the shelf. An edge that shows in part gets its trim, as these do if
  the shelf is drawn by its underside. The program lists both as hidden.

**2. Identical shelves are put on separate lines, and called a mirrored pair, if the lining behind
them has seams.** No part is cut wrong, but the quantities and `mirror_of` are.

- Input: the shelves `a`, `b` and `c` are at z = 0, from y = 0 to 300, and from x = 0 to 600, 700 to
  1300 and 1400 to 2000. A 12 mm lining, facing [0,-1,1], runs from (y, z) = (200,-100) to (400,100).
  It's three boards in one plane, from x = 0 to 400, 400 to 1600 and 1600 to 2000.
- Right answer: one line of 3, as it is if the lining is one board. Each shelf has the same 45 degree
  bevel from one end to the other, and any of them fits in any place. NOTES.md asks that bevels start
  and end in the same places, and as they're cut they do. It also says that mirror images with no
  hand are identical.
- The program lists three lines of 1, with `a` and `c` each the `mirror_of` the other.

### For the owner to decide
README.md or NOTES.md allows each of these, and the first review didn't list them. I saw each one.

- **A notch around a sloping frame gets neither a bevel nor a warning,** in spite of rule 7. A shelf
  is notched around an upright 40 mm frame, whose edge slopes at 45 degrees. The back of the notch is
  listed as hidden and square, and sawn so, it fouls the frame by 18 mm. Only an edge that runs along
  the other panel's face is looked at.
- **Two separate lockers that touch at a front corner are mitered together.** If they stand at 12
  degrees to each other, as they might along a hull, each touching side gets an 84 degree miter. Its
  blank is 569 wide and not 394, and its front edge gets no trim. Two doors that meet in an inside
  corner are mitered too. The bevels are reported, but no mark in the model says "not joined".
- **A thin front that's drawn too far into a thick top moves the bevel to the top.** With a 25 mm top
  and a 12 mm front at 45 degrees that ends 4 mm below the top's front corner, only the top is
  beveled. There's no warning.
- **A shelf is beveled against both layers of a lining.** Against a 4 mm facing on a 12 mm backing,
  at 45 degrees, it's also said to butt against the backing, which the finished shelf never touches.
  Its blank is 303 wide, and not 297.
- **An edge that's seen through a narrow gap can be called hidden.** A 40 mm top's edge behind a 4 mm
  gap between two boards is lipped or not, as the gap moves by 1 mm.

### What else I tried, and found sound
- 2,000 generated six-sided boxes with leaning walls, against the exact solids. A quarter were
  mitered, and the rest were butted and drawn in four ways. Every bevel was on the right panel, with
  the right angle and longer face, and there was no false warning. In the mitered boxes, no blank was
  too small and no joint showed. In the butted ones, about 1 in 20 of the edges that should be
  enclosed was listed as shown. I put that down to bug 1, but didn't trace each, or the edges that my
  own drawing left sticking out past a wall.
- 12,000 heaps of overlapping panels, with doors, hull edges and cutouts. None failed, and reversing
  the panels' order changed no blank or note. Miters came in pairs, except against a hull edge.
- A locker turned 1,200 ways, with its corners rounded off to 0.001, 0.01 or 0.1 mm, kept its lines
  and edges. Whole millimeters are too coarse for a turned model: lines split, and some are refused.
- 336 corners built of staves. All were just mitered, but for 25 mm staves on a 30 mm radius, where
  one model got two butts as well. Cleats under a beveled shelf, and a sloping lid, were right.
- A full or closed output, a folder as the model, and long or non-English ids in the notes.
- Size: a 2400 x 1200 grating of 90 halved strips takes 2 s, and one of 4000 x 2000 takes 11 s. A
  locker of four panels, each with 945 holes of 48 sides, takes 10 s.
