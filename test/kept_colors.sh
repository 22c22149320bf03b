#!/bin/sh
# Keeps colors in a town of the example houses.
set -eu
examples=$(dirname "$0")/../examples

for child in aino eino helmi vaino; do
  "$PROGRAM" make "$examples/$child.txt" -o $child.house
done

# Aino's door vanishes into her wall, or the wall into the door, unless both colors are kept.
"$PROGRAM" build *.house --colors 6 -o small.town > out
"$PROGRAM" show small.town | grep -qx '#6b4226 solid became #b5342a solid'
"$PROGRAM" update --keep '#6b4226' small.town > out
"$PROGRAM" show small.town | grep -qx '#b5342a solid became #6b4226 solid'
"$PROGRAM" update small.town --keep '#6b4226' --keep '#b5342a' > out
test "$("$PROGRAM" show small.town | grep -c -e '^#6b4226' -e '^#b5342a')" -eq 0
