#!/bin/sh
# Builds the example town, draws it and lifts a house out of it.
set -eu
examples=$(dirname "$0")/../examples

for child in aino eino helmi vaino; do
  "$PROGRAM" make "$examples/$child.txt" -o $child.house
done

"$PROGRAM" build *.house --plan "$examples/plan.txt" --colors 16 -o our.town > out
grep -qx 'Väinö: 74 cubes, 4 x 8 x 5, at 11 0 0' out
grep -qx '20 colors, merged into 16' out

"$PROGRAM" draw our.town -o our.svg > out
grep -qx '439 cubes drawn' out

"$PROGRAM" lift our.town Väinö -o lifted
cmp lifted vaino.house
