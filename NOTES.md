# Notes

## Rules that must always hold
1. Every panel in my model is counted once, and only once.
2. Panels share a line only if one can stand in for the other. Their material, thickness, shape,
   edges and cutouts are the same all the way around, and they aren't opposite hands with one good
   face.
3. A blank's length runs along the grain, even if turning the part would save wood.
4. No blank is too small for any part on its line, with that part's allowances, however finely its
   outline is drawn. Only the margin may be given up, and only to stay within a sheet.
5. No blank is listed larger than its sheet without a note.
6. An edge is hidden or shown as it is in the finished cabinet, even next to a bevel, and one that
   will show gets its trim.
7. Where an edge meets another panel at a slant, I get a bevel or a warning, however the model is
   turned or ordered, so that I don't cut it square. A square joint, or one whose bevel is reported,
   gets no warning.
8. Two edges are never each said to butt against the other's panel along the same stretch of a joint.
9. A cutout is empty space: it hides nothing, and nothing butts against it.
10. A rectangular opening that I saw as `--cutouts` says, and then lip or bevel, has the size and
    place that I drew.

## Limits that could spoil a part
The rules above stop short in these places, so check such a part by hand.

### A blank may be the wrong size
- At a tip that's sharper than 30 degrees, no trim comes off, and extra wood is squared off no
  farther out than the allowance. So the blank may not hold all of a bevel's longer face or a hull
  allowance there. Nothing is said.
- A hull edge gets just its allowance, even where it's warned of a greater slope.
- No trim comes off a beveled edge, even if it shows and only a little of it is beveled.
- A curve in 2,000 or more pieces, whose corners are rounded to 0.1 mm, may get a slightly large
  blank.

### An edge may get the wrong finish
- A panel that covers an edge counts as it's drawn, with what its bevels add. So wood that its
  bevels remove still hides that edge. Where a thick side is mitered to a thinner top, the last few
  millimeters of a back's edge face the groove inside the miter, and that edge counts as hidden.
- An edge behind a narrow gap between two boards can count as hidden, if the gap lies between two
  of the nine depths at which the edge is tried.
- A miter's length is checked against its partner's only if an edge next to it is beveled too.

### A bevel may be missed, or put where none was meant
- Some slanted joints get neither a bevel nor a warning, such as one that's drawn in pieces of 10 mm
  or less. [README.md](README.md#warnings) lists them.
- Only an edge that runs along the other panel's face gets a bevel or a warning. So a notch around a
  frame whose edge slopes gets neither, and is listed as square.
- Nothing in a model says that two panels aren't joined. So two lockers or doors that only touch at
  a corner are mitered together, and get the extra wood for that in place of their trim.
- A front that's drawn too far into a flush top may get the top beveled instead, with no warning.
- A shelf is beveled against every layer of a lining that its drawn edge crosses, even one that the
  finished shelf never touches. Its blank allows for the farthest.
- A shelf that's drawn far into a kink can take the miter off both facets. They're then warned of
  each other, even behind a beveled shelf.
- A cutout that's so near a slanted joint that the bevel would cut into it can take that bevel off
  the outline's edge, as a notch can. The edge then gets its trim if it shows.

### An opening may be sawn too large
- The 1 mm of wood beside a cutout is measured from the edges as drawn. A lipped corner is sawn
  farther than the trim, 4.2 mm for 3 mm if it's square, so one that points at another edge can be
  accepted, and yet be sawn through to it.
- A rectangular cutout whose side is in pieces that move differently is still called a `rectangle`,
  so its row doesn't show that the opening has a step.

## Other rules

### The model
- Coordinates are within a kilometer of the origin, and a thickness or an allowance is at most a
  meter. Ids are unique, and can't contain `|`. An unknown field is refused.
- An outline has to be flat to within 0.5 mm, and can't cross or touch itself.
- `grain` is projected onto the panel. It's refused if it's over 60 degrees out of the face, and so
  is a `facing` that's over 60 degrees from square to it. Either is refused if it's shorter than 1e-20.
- An edge that's marked as both hull and hidden counts as hull.
- The first mistake in a model stops the run, and nothing is listed.

### Lines and mirrored pairs
- A part joins the first line whose first panel it matches, unless it has one good face and is the
  opposite hand of any panel there. Lines are in the order of their first panels in the model.
- A part may be turned end for end to match another, unless they're mirror images with one good
  face. Mirror images that match as they lie, such as two plain rectangles, have no hand and are
  identical.
- Extra corners along an edge make no difference to a match. Nor does whether a cutout's edge is
  marked by `hidden` or by `hidden_edges`.
- For a match, beveled stretches that are within 0.5 mm of each other and have the same bevel count
  as one. The bevel report gives each stretch, with the panel that it's cut against.

### Blanks and sheets
- Blanks are rounded up to whole millimeters.
- An allowance is measured square to its edge, and a hull edge gets no trim. Where the outline turns
  by under 30 degrees, each edge keeps its wood to its very end, even if that's past the other.
- A short edge that moves farther out than one that's within 30 degrees of in line with it keeps its
  wood, even past the next corner. So does a tab, a bump or a flare that's drawn standing out beyond
  the edge that would cut it off.
- A corner that splits a straight edge, to within 0.02 mm and with the same finish on both sides,
  never changes a blank. So a bevel on one of the pieces moves them all.
- Where a curve in short edges comes to a corner, its wood stops at the next edge as that's moved.
  A lipped corner that's rounded or nipped more tightly than its trim is cut as a square one. A
  lipped edge that's under four times as long as its trim meets the next lipped one even at a
  shallow corner.
- A line is oversize just where it would be with no margin. No lipping is taken off a beveled edge
  or a sharp tip to make it fit.
- A sheet may be wider than it's long, and its size holds for every thickness of its material. A
  `sheet` of `null` is refused, and so is a size that's written with a point, such as `2440.0`.

### Hidden and shown edges
- Surfaces within 0.5 mm touch. An edge is hidden if fixed panels cover all of its length, at each
  of nine depths through its thickness. It's also tried at the middle of each cutout that it faces.
- An edge in a groove is hidden. A miter shows if its partner is over 0.5 mm thinner.
- An edge that shows in part is trimmed along all of it. To trim less, split it with another corner.
- A bevel runs out at a corner if it comes within 1 mm of it, as drawn or as cut, and the outline
  turns there by 5 degrees or more. Otherwise it stops square, and the step that it leaves needs no
  cover.
- A butt is reported along the other panel as that's drawn. For what shows, it carries on along any
  wood that the other's own bevels add.

### Butts
- An edge butts against a face only if that panel, or another in the same plane, touches the edge.
- Which panel stops is decided for each stretch of a joint, so a straight edge is beveled just where
  a stepped panel runs past it, and not where that panel slopes or curves away from its edge. Where
  a halving joint's slots overlap, only one is reported.
- Where two edges each seem to butt against the other's panel, one that's a seam counts as running
  past. A seam is an edge that other fixed panels carry on from, in the same plane or around a
  miter. It isn't beveled against a panel that stops at either side of it.
- If one of those two edges is on the hull, the other keeps its bevel, unless it runs right past to
  the outer face.

### Miters
- A miter is found where two panels overlap up to a shared outside corner, or where they touch along
  an inside corner and no fixed panels stand in the notch behind it for most of its length. At a
  right angle, that touch has to be between their good faces. A miter halves the corner's angle, and
  doors are mitered like any other panel.
- An edge that leaves another panel's face by over 5 degrees and 1 mm isn't mitered to that panel.
- Two panels that overlap are mitered only one way along any stretch of their corner. If an opening
  ends there too, the miter is on the edges that less wood runs past. A tie goes to the good faces.
- A panel under 1 mm thick has to be within half its thickness of a corner to be mitered there.

### Warnings
- A bevel on an edge always spares that stretch of it a warning. The other panel's bevel against a
  third does only if the edge ends at that third panel too: at a seam, at a kink that the other
  panel butts against, or standing square against it.
- A narrow strip that's beveled against a panel isn't warned of it for its other edge. Each side of a
  slot needs its own bevel.
- A joint that's beveled in many stretches gets no warning if all that's left is within 2 mm of a
  bevel.

### Cutouts
- A cutout's distance from the good face is measured at the level of the outline's first corner.
- The 1 mm of wood isn't asked for between two edges of one cutout. A hull allowance and the wood
  that a bevel adds don't count toward it.
- A cutout's edges run on until they meet, and a curve stops at the next edge, as an outline's does.
  A corner that's sharper than 30 degrees is squared off, as extra wood is at an outline's tip.
- A bevel on part of a cutout's edge moves all of that edge. Bevels leave nothing to saw if they
  come within 0.05 mm of that.

### Output
- If the bevel report, the warnings or the oversize notes can't be written, the list still is.
- A name that a spreadsheet would run as a formula gets a `'` before it in the CSV.
