#!/bin/sh
# Tries the built program, $PROGRAM, in an empty folder.
set -e

echo '{"materials": {}, "panels": []}' > empty.json
"$PROGRAM" empty.json > list.csv
"$PROGRAM" --help | grep -q usage

code=0
"$PROGRAM" missing.json 2> error || code=$?
test "$code" = 2
grep -q 'no such file or folder' error

# A list that can't be written isn't passed off as complete.
if [ -w /dev/full ]; then
  code=0
  "$PROGRAM" empty.json > /dev/full 2> error || code=$?
  test "$code" = 3
  grep -q 'the list is incomplete' error
fi
