# Notes

## Open questions
- **Does a bevel against a third panel count as being "at that joint"?** One on the edge itself
  always does. One on the other panel does only if the edge ends at that third panel too: at a seam,
  at a kink that the other panel butts against, or standing square against it. So a shelf with no
  bevel still gets its warning at a lining's mitered kink, and so does a rail under a top that the
  front is beveled to.
- **Should a kink that has lost its miter get a warning, even behind a beveled shelf?** A shelf
  that's drawn far into a kink can take the miter off both facets. They're then warned of each other,
  since neither is cut for that joint.
- **Should a joint that's beveled in many stretches get a warning for their ends?** An edge is
  within 1.5 mm of a slat for 1.5 mm beyond each side of it, so four beveled slats would leave 12 mm.
  Rule 9 outranks that: there's no warning if all that's left is within 2 mm of a bevel.

## Rules that must always hold
1. Every panel in my model is counted once, and only once.
2. No blank is too small for any part on its line, with that part's allowances.
3. I'm never told to cut two of one hand when I need a mirrored pair with one good face.
4. A blank's length runs along the grain, even if turning the part would save wood.
5. Panels share a line only if their material, thickness, shape and edges are the same.
6. An edge that will show gets its trim.
7. Where an edge meets another panel at a slant, I get a bevel or a warning, however the model is
   turned or ordered, so that I don't cut it square.
8. Two edges are never each said to butt against the other's panel along the same stretch of a joint.
9. A square joint, or one whose bevel is reported, gets no warning.

## Other rules
- Mirror images with no hand, such as two plain rectangles, are identical. Those that would match
  only if one were turned end for end are kept apart.
- Parts are measured to the nearest 0.1 mm, and blanks are then rounded up to whole millimeters.
- A part joins the first line whose first panel it matches to within 0.2 mm, unless it has one good
  face and is the opposite hand of any panel there. The blank suits the largest on the line. Mirror
  images that match to within 0.2 mm as they lie have no hand.
- Extra corners along an edge make no difference to a match, unless the edge is beveled. Bevels have
  to start and end in the same places.
- A part may be turned end for end to match another, unless they're mirror images with one good face.
- A beveled part is never turned over, so give identical ones the same good face.
- Lines are in the order of their first panels in the model.
- Surfaces within 0.5 mm touch. An edge is hidden if fixed panels cover all of its length, at each
  of nine depths through its thickness. An edge in a groove is hidden, and only a slanted groove
  gets a warning. The same test goes for a beveled edge, so a miter shows if its partner is over
  0.5 mm thinner.
- An edge that shows in part is trimmed along all of it. To trim less, split it with another corner.
- An edge that's marked as both hull and hidden counts as hull. A hull edge gets no trim, and no
  bevel is looked for on it. It gets just its allowance, even where it's warned of a greater slope.
- An allowance is measured square to its edge. At a tip that's sharper than 30 degrees, no trim
  comes off, and extra wood is squared off.
- An edge butts against a face only if that panel, or another in the same plane, touches the edge.
- A front that's drawn too far into a flush top may get the top beveled instead, with no warning.
- A narrow strip that's beveled against a panel isn't warned of it for its other edge. Each side of a
  slot needs its own bevel.
- Which panel stops is decided for each stretch of a joint, so a straight edge is beveled just where
  a stepped panel runs past it, and not where that panel slopes or curves away from its edge. Where
  a halving joint's slots overlap, only one is reported.
- Where two edges each seem to butt against the other's panel, one that's a seam counts as running
  past. A seam is an edge that other fixed panels carry on from, in the same plane or around a
  miter. It isn't beveled against a panel that stops at either side of it.
- If one of those two edges is on the hull, the other keeps its bevel, unless it runs right past to
  the outer face.
- A miter is found where two panels overlap up to a shared outside corner, or where they touch along
  an inside corner and no fixed panels stand in the notch behind it for most of its length. At a
  right angle, that touch has to be between their good faces. A miter halves the corner's angle, and
  doors are mitered like any other panel.
- A panel under 1 mm thick has to be within half its thickness of a corner to be mitered there.
- A blank includes the longer face of a bevel, and no trim comes off a beveled edge, even if it
  shows.
- `grain` is projected onto the panel. It's refused if it's over 60 degrees out of the face, and so
  is a `facing` that's over 60 degrees from square to it. Either is refused if it's shorter than 1e-20.
- An outline has to be flat to within 0.5 mm, and can't cross or touch itself. Holes aren't modeled.
- Coordinates are within a kilometer of the origin, and a thickness or an allowance is at most a
  meter. Ids are unique, and can't contain `|`. An unknown field is refused.
- If the bevel report or the warnings can't be written, the list still is.
- The first mistake in a model stops the run, and nothing is listed.
- A name that a spreadsheet would run as a formula gets a `'` before it in the CSV.
