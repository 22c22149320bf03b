#!/bin/sh
# Runs the built program, $PROGRAM, in an empty folder.
set -eu

printf 'house Aino\ncolor R red\ncolor w red glass\n| RRRw\n' > aino.txt
"$PROGRAM" make aino.txt -o aino.house > out
grep -qx 'Aino: 4 cubes, 1 part, 2 colors, 4 x 1 x 1' out
