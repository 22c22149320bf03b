#!/bin/sh
# Many runs change the example town at the same time.
set -eu
examples=$(dirname "$0")/../examples

for child in aino eino helmi vaino; do
  "$PROGRAM" make "$examples/$child.txt" -o $child.house
done

"$PROGRAM" build *.house --plan "$examples/plan.txt" --colors 16 -o our.town > out

# Eight builds at once each bring a newcomer. The first to save wins, and the rest would lose that
# newcomer's house.
for n in $(seq 8); do
  printf 'house Newcomer %s\ncolor R red\n| R\n' "$n" > drawing.txt
  "$PROGRAM" make drawing.txt -o "$n.new" > out
done

for n in $(seq 8); do
  "$PROGRAM" build *.house "$n.new" -o our.town > out 2>> refusals && echo "$n" >> winners &
done
wait

test "$(wc -l < winners)" -eq 1
winner=$(cat winners)
test "$(grep -c "^town: our.town: Newcomer $winner would be lost" refusals)" -eq 7
"$PROGRAM" lift our.town "Newcomer $winner" -o winner
cmp winner "$winner.new"

# All eight join at once, while two others leave. Everybody gets their way.
for n in $(seq 8); do
  "$PROGRAM" update our.town "$n.new" > out && echo "$n" >> finished &
done
for child in aino eino; do
  "$PROGRAM" remove our.town $child -o $child.left > out && echo $child >> finished &
done
wait

test "$(wc -l < finished)" -eq 10
test "$("$PROGRAM" show our.town | grep -c ' at ')" -eq 10
cmp aino.left aino.house
cmp eino.left eino.house
for n in $(seq 8); do
  "$PROGRAM" lift our.town "Newcomer $n" -o "$n.lifted" > out
  cmp "$n.lifted" "$n.new"
done
