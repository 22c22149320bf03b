#!/bin/sh
# Thirty newcomers join a town of 300, whose houses stand close together or all over the grid. Each
# house has a row of its own, which makes the most places to try.
set -eu

for n in $(seq 330); do
  printf 'house child %s\ncolor R red\ncube R at 0 0 0\ncube R at %s %s 0\n' \
    "$n" $((n % 7 + 1)) $((n % 5)) > drawing.txt
  if [ "$n" -le 300 ]; then file=$n.house; else file=$n.new; fi
  "$PROGRAM" make drawing.txt -o "$file" > out
done

for spacing in 1 7000000; do
  for n in $(seq 300); do
    echo "house child $n"
    echo "at $((n * 37 % 301 * spacing)) $((-n * spacing)) $((n * 2))"
  done > plan.txt

  "$PROGRAM" build *.house --plan plan.txt -o "$spacing.town" > before
  timeout 10 "$PROGRAM" update "$spacing.town" *.new > after
  test "$(grep -c ' at ' after)" -eq 330
  test "$(head -n 300 after)" = "$(head -n 300 before)"
done
