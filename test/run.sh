#!/bin/sh
# Draws the example with the built program, $PROGRAM. It runs in an empty folder.
set -eu

example=$(dirname "$0")/../example

"$PROGRAM" "$example/wind.txt" "$example/map.png" --labels "$example/towns.csv" -o saved.png 2> err
grep -q 'missing 1 point' err

# The same inputs give the same picture, through pipes too.
cat "$example/wind.txt" | "$PROGRAM" - "$example/map.png" --labels "$example/towns.csv" -o - 2> err |
  cmp - saved.png

code=0
"$PROGRAM" missing "$example/map.png" -o saved.png 2> err || code=$?
[ "$code" = 2 ]
grep -q 'no such file or folder' err

# The example's last four rows are lost.
code=0
head -n -4 "$example/wind.txt" | "$PROGRAM" - "$example/map.png" -o cut.png 2> err || code=$?
[ "$code" = 2 ]
[ ! -e cut.png ]
grep -q 'expected 13 by 9 points, found 13 by 5' err
