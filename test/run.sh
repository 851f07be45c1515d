#!/bin/sh
# Tries the built program, $PROGRAM, in an empty folder.
set -e

echo '{"materials": {}, "panels": []}' > empty.json
"$PROGRAM" empty.json > list.csv
"$PROGRAM" --help | grep -q usage

code=0
"$PROGRAM" missing.json 2> error || code=$?
test "$code" = 2
grep -q 'no such file or folder' error

# A list that can't be written isn't passed off as complete.
if [ -w /dev/full ]; then
  code=0
  "$PROGRAM" empty.json > /dev/full 2> error || code=$?
  test "$code" = 3
  grep -q 'the list is incomplete' error

  # Nor is one whose bevels can't be described, since the list doesn't give their angles.
  cat > miter.json <<'END'
{"materials": {"teak": {"good_faces": 1, "trim": 0}}, "panels": [
  {"id": "tread", "material": "teak", "thickness": 20, "facing": [0, 0, 1], "grain": [1, 0, 0],
   "outline": [[0, 0, 200], [500, 0, 200], [500, 250, 200], [0, 250, 200]]},
  {"id": "riser", "material": "teak", "thickness": 20, "facing": [0, -1, 0], "grain": [1, 0, 0],
   "outline": [[0, 0, 0], [500, 0, 0], [500, 0, 200], [0, 0, 200]]}]}
END
  "$PROGRAM" miter.json > whole.csv 2> bevels
  code=0
  "$PROGRAM" miter.json > list.csv 2> /dev/full || code=$?
  test "$code" = 3
  cmp list.csv whole.csv

  # Nor is one whose warnings are lost.
  cat > groove.json <<'END'
{"materials": {"teak": {"good_faces": 1, "trim": 0}}, "panels": [
  {"id": "shelf", "material": "teak", "thickness": 6, "facing": [0, 0, 1], "grain": [1, 0, 0],
   "outline": [[0, -10, 0], [500, -10, 0], [500, 250, 0], [0, 250, 0]]},
  {"id": "lining", "material": "teak", "thickness": 20, "facing": [0, 4, 3], "grain": [1, 0, 0],
   "outline": [[0, 150, -200], [500, 150, -200], [500, -150, 200], [0, -150, 200]]}]}
END
  "$PROGRAM" groove.json > whole.csv 2> warnings
  test "$(cut -d ' ' -f 1-8 warnings)" = 'cutlist: check: P1 "shelf" edge 1 meets "lining"'
  code=0
  "$PROGRAM" groove.json > list.csv 2> /dev/full || code=$?
  test "$code" = 3
  cmp list.csv whole.csv

  # Nor is one with an oversize blank whose note is lost.
  cat > long.json <<'END'
{"materials": {"teak": {"good_faces": 1, "trim": 0, "sheet": [2440, 1220]}}, "panels": [
  {"id": "sole", "material": "teak", "thickness": 18, "facing": [0, 0, 1], "grain": [1, 0, 0],
   "outline": [[0, 0, 0], [2500, 0, 0], [2500, 600, 0], [0, 600, 0]]}]}
END
  "$PROGRAM" long.json > whole.csv 2> notes
  test "$(cat notes)" = 'cutlist: oversize: P1 is 2500 x 600, but a sheet of "teak" is 2440 x 1220'
  code=0
  "$PROGRAM" long.json > list.csv 2> /dev/full || code=$?
  test "$code" = 3
  cmp list.csv whole.csv
fi
