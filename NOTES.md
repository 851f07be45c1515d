# Notes

## Open questions
- **Does "allows for edge trim" make a blank smaller or larger?** It's read as lipping. The model
  gives the finished size, so the trim's thickness comes off each edge that shows. A workshop that
  wants spare wood to trim away sets the material's `trim` to 0 and passes `--margin`.
- **Is a panel with no hand "mirrored"?** Two plain rectangles, port and starboard, match exactly
  when both lie good face up with the grain pointing the same way. They're counted as identical.
  Mirror images that would match only if one were turned end for end are kept apart.
- **What does the model look like?** The spec names no format, so README.md defines one in JSON.
  The hull isn't modeled: each panel lists the edges that meet it.

## Rules that must always hold
1. Every panel in my model is counted once, and only once.
2. No blank is too small for any part on its line, with that part's allowances.
3. I'm never told to cut two of one hand when I need a mirrored pair with one good face.
4. A blank's length runs along the grain, even if turning the part would save wood.
5. Panels share a line only if their material, thickness, shape and edges are the same.
6. An edge that will show gets its trim.
7. I'm told about a bevel, so that I don't cut that edge square.
