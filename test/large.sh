#!/bin/sh
# Runs every command on a very large club's work. Each house is a block of 24 x 24 x 24 cubes, with
# a full palette of its own. To try a larger club, pass the number of houses.
set -eu
count=${1:-60}

for child in $(seq "$count"); do
  LC_ALL=C awk -v child="$child" '
    # The UTF-8 of 256 letters, from U+0100 on.
    function letter(n) { return sprintf("%c%c", 196 + int(n / 64), 128 + n % 64) }
    BEGIN {
      print "house child", child
      for (n = 0; n < 256; n++) {
        shade = (child * 256 + n) * 10368889 % 16777216
        printf "color %s #%06x %s\n", letter(n), shade, n % 8 ? "solid" : "glass"
      }
      print "turn x", child * 90
      print "mirror y"
      for (y = 0; y < 24; y++) {
        printf "|"
        for (i = 0; i < 24 * 24; i++) printf "%s%s", i % 24 ? "" : " ", letter(cubes++ % 256)
        print ""
      }
    }' > drawing.txt
  "$PROGRAM" make drawing.txt -o "$child.house" > out
done

"$PROGRAM" build *.house -o our.town > out
test "$(tail -n 1 out | tr -d ,)" = "$((count * 256)) colors merged into 256"

cp our.town first.town
status=0
"$PROGRAM" build 1.house -o our.town > out 2> refusals || status=$?
test "$status" -eq 1
test "$(grep -c 'would be lost' refusals)" -eq $((count - 1))
cmp our.town first.town
"$PROGRAM" build *.house -o our.town > out
cmp our.town first.town

"$PROGRAM" show our.town > out
test "$(grep -c -e 'solid became .* solid' -e 'glass became .* glass' out)" = $((count * 256 - 256))

"$PROGRAM" draw our.town -o our.svg > out
test "$(tr -d , < out)" = "$((count * 24 * 24 * 24)) cubes drawn"

"$PROGRAM" lift our.town "child $count" -o lifted > out
cmp lifted "$count.house"

# A child leaves and comes back, at the end of the list. Each color becomes what it did before.
"$PROGRAM" show our.town | grep -v ' at ' | sort > colors
"$PROGRAM" remove our.town "child $count" -o left > out
cmp left "$count.house"
test "$(tail -n 1 out | tr -d ,)" = "$((count * 256 - 256)) colors merged into 256"
"$PROGRAM" update our.town left > out
"$PROGRAM" show our.town | grep -v ' at ' | sort | cmp - colors

# The first child's colors are kept, and fill the palette. One more is too many.
set -- $("$PROGRAM" build 1.house --colors 2 -o one.town > out && "$PROGRAM" show one.town |
  awk '/became/ { print $1, $2; print $4, $5 }' | sort -u)
for _ in $(seq 256); do
  set -- "$@" --keep "$1 $2"
  shift 2
done
"$PROGRAM" update our.town "$@" > out
"$PROGRAM" show our.town > out
sed -n 's/^keeps //p' out | sort > kept
test "$(wc -l < kept)" -eq 256
test "$(grep -c ' became ' out)" -eq $((count * 256 - 256))
test -z "$(sed -n 's/ became .*//p' out | sort | comm -12 - kept)"

status=0
"$PROGRAM" update our.town "$@" --keep "$(sed -n 's/ became .*//p' out | head -n 1)" 2> refusals ||
  status=$?
test "$status" -eq 1
test "$(cat refusals)" = "town: 257 colors are kept, but the town may only have 256"
