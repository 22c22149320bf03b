#!/bin/sh
# Builds the example town with the built program, $PROGRAM, in an empty folder.
set -eu
examples=$(dirname "$0")/../examples

for child in aino eino helmi vaino; do
  "$PROGRAM" make "$examples/$child.txt" -o $child.house
done

"$PROGRAM" build *.house --plan "$examples/plan.txt" --colors 16 -o our.town > out
grep -qx 'Väinö: 74 cubes, 4 x 8 x 5, at 11 0 0' out
grep -qx '20 colors, merged into 16' out

"$PROGRAM" draw our.town -o our.svg > out
grep -qx '439 cubes drawn' out

"$PROGRAM" lift our.town Väinö -o lifted
cmp lifted vaino.house

# Aino's door vanishes into her wall, or the wall into the door, unless both colors are kept.
"$PROGRAM" build *.house --colors 6 -o small.town > out
"$PROGRAM" show small.town | grep -qx '#6b4226 solid became #b5342a solid'
"$PROGRAM" update --keep '#6b4226' small.town > out
"$PROGRAM" show small.town | grep -qx '#b5342a solid became #6b4226 solid'
"$PROGRAM" update small.town --keep '#6b4226' --keep '#b5342a' > out
test "$("$PROGRAM" show small.town | grep -c -e '^#6b4226' -e '^#b5342a')" -eq 0

# Eight builds at once each bring a newcomer. The first to save wins, and the rest would lose that
# newcomer's house.
for n in $(seq 8); do
  printf 'house Newcomer %s\ncolor R red\n| R\n' "$n" > drawing.txt
  "$PROGRAM" make drawing.txt -o "$n.new" > out
done

for n in $(seq 8); do
  "$PROGRAM" build *.house "$n.new" -o our.town > out 2>> refusals && echo "$n" >> winners &
done
wait

test "$(wc -l < winners)" -eq 1
winner=$(cat winners)
test "$(grep -c "^town: our.town: Newcomer $winner would be lost" refusals)" -eq 7
"$PROGRAM" lift our.town "Newcomer $winner" -o winner
cmp winner "$winner.new"

# All eight join at once, while two others leave. Everybody gets their way.
for n in $(seq 8); do
  "$PROGRAM" update our.town "$n.new" > out && echo "$n" >> finished &
done
for child in aino eino; do
  "$PROGRAM" remove our.town $child -o $child.left > out && echo $child >> finished &
done
wait

test "$(wc -l < finished)" -eq 10
test "$("$PROGRAM" show our.town | grep -c ' at ')" -eq 10
cmp aino.left aino.house
cmp eino.left eino.house
for n in $(seq 8); do
  "$PROGRAM" lift our.town "Newcomer $n" -o "$n.lifted" > out
  cmp "$n.lifted" "$n.new"
done
