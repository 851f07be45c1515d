#!/bin/sh
# Tries the built program, $PROGRAM, in an empty folder.
set -e

echo '{"materials": {}, "panels": []}' > empty.json
"$PROGRAM" empty.json > list.csv
"$PROGRAM" --help | grep -q usage

code=0
"$PROGRAM" missing.json 2> error || code=$?
test "$code" = 2
grep -q 'no such file or folder' error
