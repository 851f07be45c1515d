# Reviews

## 2027-01-09, at e158f16

Two bugs. In the inputs below, a panel is 18 mm thick and lies level, with `"facing": [0, 0, 1]` and
`"grain": [1, 0, 0]`, so its corners are given as (x, y). Its material has one good face and a trim
of 3, unless it says otherwise.

### Bugs

**1. A left and a right with one good face are counted as two of one part, and nothing is said.**

- Input: `port`, at z = 0, has the corners (0,0) (500,0) (500,200) (300,200) (300,100) (200,100)
  (200,300) (400,300) (400,400) (100,400) (100,200) (0,200). `starboard`, at z = 100, has the same
  corners with each x changed to 500 - x.
- Right answer: two lines of 1, each the `mirror_of` the other. One's opening faces right and the
  other's faces left. SPEC.md says that mirrored panels with one good face are never counted as
  identical, and so does rule 3.
- The program exits with 0, and lists one line:

      P1,2,teak,18,494,394,500,400,shaped,bottom right top left,,,,port | starboard

This is akin to the known fault of the U and the C, which I also saw. But NOTES.md holds that against
rule 5 alone, and this breaks the spec's own rule about hands, so that ticket should take this case
too. It's rare: a search of square-cornered outlines on grids of up to 5 by 4 found none simpler.

**2. A short edge near a corner makes a blank too large, so a part that fits its sheet is called
oversize, and is listed at a size that there's no stock for.** These have `"sheet": [2440, 1220]`,
and are run with `--margin 5`.

- A bulkhead that takes the sheet's full width: (0,0) (600,0) (605,5) (1820,1220) (0,1220), with
  `"hull_edges": [2, 3]` and `"hidden_edges": [1, 4, 5]`. The corner at (605,5) only splits a
  straight edge.
  - Right answer: 1859 x 1220 and no note, as it is without that corner. The part and its hull
    allowance lie between two straight edges that are 1220 apart. The ticket keeps a larger size only
    for a part that's itself larger than the sheet.
  - The program lists 1859 x 1240, and says
    `oversize: P1 is 1859 x 1240, but a sheet of "teak" is 2440 x 1220`.
  - A curved hull edge that's drawn as short edges, as README.md asks, does the same. One such
    bulkhead was 1220 wide with its curve in 30 pieces, 1231 in 60 (of about 22 mm), and 1241 in 200.
- A 2000 x 1260 worktop with a trim of 20 on every edge, and its corners rounded to a radius of 10,
  in six pieces each.
  - Right answer: 1970 x 1220 and no note, as it is with square corners. Without its lipping it's
    1960 x 1220.
  - The program lists 1990 x 1250, with an oversize note.
- It also happens with no sheet and no margin, and then nothing is said. With a trim of 20, (0,0)
  (2000,0) (2000,5) (2000,1260) (0,1260) is listed as a `rectangle` with a blank of 1960 x 1235,
  where 1960 x 1220 is right. Sawn to that and lipped, it's 15 mm too wide. A plain 2000 x 1260
  rectangle joins its line, and gets the same blank.

### For the owner to decide
README.md or NOTES.md names each of these gaps. I saw each one, and each could spoil a part.

- **A sharp tip's blank doesn't hold its bevel's longer face.** The shelf (0,0) (600,0) (0,340), with
  edges 2 and 3 hidden and edge 1 against a lining at 45 degrees, gets a blank that's 618 long. The
  longer face runs to 632. A hull allowance is cut short at such a tip too. Nothing is said.
- **A slanted joint that's drawn in pieces of 10 mm gets no warning.** A 600 mm edge that's 1 mm
  clear of a lining at 45 degrees is warned of as one edge, but not as 60. It's then cut square.
- **`--cutouts` can say to saw through a panel's edge.** In a 600 x 300 panel whose outer edges are
  hidden, the lipped cutout (300,4) (350,54) (300,104) (250,54) is accepted, with a `sawn_y` of -0.2.
- **A stepped opening is called a `rectangle`.** If half of one side is hidden and the rest is
  lipped, the sawn box takes 3 mm too much from the hidden half, and the row doesn't show it.
- **A short bevel keeps the trim on all of its edge.** A 2000 mm edge that's beveled for 30 mm is
  listed as shown, but none of its lipping comes off the blank.
- **A hull edge that slopes by more than its allowance gets just the allowance.** A 25 mm shelf
  against a lining at 45 degrees is warned of a 25 mm slope, and is given 20.
- NOTES.md's open question: a 1210 mm part with 20 for the hull is listed at 1240 with `--margin 5`,
  and gets a note. The ticket, read literally, lists it at 1220. The program's is the safer answer.

### What else I tried, and found sound
- Sheets: sizes either side of 1220.05, trims that round at a half, a line with one oversize panel,
  and ten kinds of bad `sheet`.
- Input: empty, cut short, twice over, in UTF-16, with a byte order mark, with repeated keys, through
  a link, and the program's own output. Odd ids, two panels in one place, and odd margins.
- 1,500 generated cabinets with leaning fronts and backs, each also mirrored, and turned and
  shuffled. None failed, and just the blanks that were over their sheets had notes. Some blanks moved
  by 1 mm in rounding. One joint that was exactly at the 0.5 mm limit went from a miter to a warning.
- 2,500 generated concave outlines with mixed edges, against measuring point by point. None failed.
  In 32 the blank was under my measure, by up to 1.7 mm in the seven that I printed. I put that down
  to lipping that runs on to meet the next edge, which my measure rounded off.
- Size: 10,000 different panels take 0.6 s, and two stacked grilles of 1,000 round holes 4.5 s. It
  takes 12 s for 3,000 panels of one size whose cutouts all differ, which no boat is likely to have.
