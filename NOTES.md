# Notes

## Open questions
- **Is a slanted panel that pokes too far into a flush top housed in it?** An edge that's drawn over
  0.5 mm beyond a face doesn't stop at that face, so it gets no bevel. The top's edge may then be
  beveled against it, since that's the same shape as a wall that meets part of an edge's thickness.
- **Should a slanted joint that isn't understood get a warning?** Today these get no bevel and no
  note. The edge is listed as shown and square, so its blank is short if it was meant to be beveled:
  - a wall that's opposite less than a quarter of the edge's thickness, as when a lining has a kink
    there and the next facet doesn't touch the edge
  - a wall that's over 1 mm out of line with the edge
  - two edges that meet at a slant with no faces lined up, such as 12 mm centered on 18 mm
- **Should a hull edge's slope be allowed for?** No bevel is looked for there, even against a modeled
  panel. An 18 mm shelf against a hull at 60 degrees needs 31 mm, and gets the usual 20.
- **Should an edge in a slanted groove be reported?** It's listed as square and hidden, which is
  right only if the groove is cut at the panel's angle.
- **Should a beveled edge that shows lose its trim?** It's listed as shown but keeps all its wood, so
  the trim has to come off when it's shaped.

## Rules that must always hold
1. Every panel in my model is counted once, and only once.
2. No blank is too small for any part on its line, with that part's allowances.
3. I'm never told to cut two of one hand when I need a mirrored pair with one good face.
4. A blank's length runs along the grain, even if turning the part would save wood.
5. Panels share a line only if their material, thickness, shape and edges are the same.
6. An edge that will show gets its trim.
7. I'm told about every edge that needs a bevel, so that I don't cut it square.
8. Two edges are never each said to butt against the other's panel along the same stretch of a joint.

## Other rules
- Mirror images with no hand, such as two plain rectangles, are identical. Those that would match
  only if one were turned end for end are kept apart.
- Parts are measured to the nearest 0.1 mm, and blanks are then rounded up to whole millimeters.
- A part joins the first line whose first panel it matches to within 0.2 mm, unless it has one good
  face and is the opposite hand of any panel there. The blank suits the largest on the line. Mirror
  images that match to within 0.2 mm as they lie have no hand.
- Extra corners along an edge make no difference to a match, unless the edge is beveled. Bevels have
  to start and end in the same places.
- A part may be turned end for end to match another, unless they're mirror images with one good face.
- A beveled part is never turned over, so give identical ones the same good face.
- Lines are in the order of their first panels in the model.
- Surfaces within 0.5 mm touch. An edge is hidden if fixed panels cover all of its length, at each
  of nine depths through its thickness. An edge in a groove is hidden, and the groove isn't reported.
  The same goes for a beveled edge, so a miter shows if its partner is over 0.5 mm thinner.
- An edge that shows in part is trimmed along all of it. To trim less, split it with another corner.
- An edge that's marked as both hull and hidden counts as hull. A hull edge gets no trim, and no
  bevel is looked for on it, so the hull allowance has to cover the hull's slope too.
- An allowance is measured square to its edge. At a tip that's sharper than 30 degrees, no trim
  comes off, and extra wood is squared off.
- A bevel is found where an edge runs along another panel's face, 0.5 to 85 degrees from square.
  That face has to be opposite a quarter, a half or three quarters of the way through the edge. Its
  panel, or another in the same plane, has to touch the edge. They may be out of line by up to
  1 mm along the stretch where they meet.
- Which panel stops is decided for each stretch of a joint, so a straight edge is beveled just where
  a stepped panel runs past it, and not where that panel slopes or curves away from its edge. Where
  a halving joint's slots overlap, only one is reported.
- Where two edges each seem to butt against the other's panel, one that's a seam counts as running
  past. A seam is an edge that other fixed panels carry on from, in the same plane or around a
  miter. It isn't beveled against a panel that stops at either side of it.
- If one of those two edges is on the hull, the other keeps its bevel, unless it runs right past to
  the outer face.
- A miter is found where two panels overlap up to a shared outside corner, or where they touch along
  an inside corner and no fixed panels stand in the notch behind it for most of its length. At a
  right angle, that touch has to be between their good faces. A miter halves the corner's angle, and
  doors are mitered like any other panel.
- A panel under 1 mm thick has to be within half its thickness of a corner to be mitered there.
- A blank includes the longer face of a bevel, and no trim comes off a beveled edge.
- `grain` is projected onto the panel. It's refused if it's over 60 degrees out of the face, and so
  is a `facing` that's over 60 degrees from square to it. Either is refused if it's shorter than 1e-20.
- An outline has to be flat to within 0.5 mm, and can't cross or touch itself. Holes aren't modeled.
- Coordinates are within a kilometer of the origin, and a thickness or an allowance is at most a
  meter. Ids are unique, and can't contain `|`. An unknown field is refused.
- If the bevel report can't be written, the list still is.
- The first mistake in a model stops the run, and nothing is listed.
- A name that a spreadsheet would run as a formula gets a `'` before it in the CSV.
