#!/bin/sh
# Another program gets at the town while an update is waiting for its plan.
set -eu

printf 'house Aino\ncolor R red\n| R\n' > old.txt
printf 'house Aino\ncolor R red\n| RRRR\n' > new.txt
for version in old new; do "$PROGRAM" make $version.txt -o $version.house > out; done

# The comments overfill the pipe, so the update has read the town before the command is run.
refused_after() {
  rm -rf club
  mkdir club
  "$PROGRAM" build old.house -o club/our.town > out
  "$PROGRAM" build new.house -o newer.town > out

  status=0
  { yes '# wait' | head -n 300000; eval "$1"; } |
    "$PROGRAM" update club/our.town --plan /dev/stdin > out 2> refusal || status=$?
  test "$status" -eq 1
  test ! -s out
  test "$(cat refusal)" = "town: club/our.town: it was changed meanwhile, so run this again"
}

for command in \
  'mv newer.town club/our.town' \
  'cp newer.town club/our.town' \
  'rm club/our.town; "$PROGRAM" build new.house -o club/our.town > built'
do
  refused_after "$command"
  "$PROGRAM" lift club/our.town Aino -o lifted > out
  cmp lifted new.house
done

refused_after 'rm club/our.town'
test -z "$(ls -A club)"
refused_after 'rm -r club'
test ! -e club
refused_after 'rm -r club; touch club'
test -f club
refused_after 'rm club/our.town; mkdir club/our.town'
test -d club/our.town
refused_after 'rm club/our.town; mkfifo club/our.town'
test -p club/our.town

# An update that changes nothing doesn't replace the file, so a hard link to it stays one.
"$PROGRAM" build old.house -o our.town > out
ln our.town linked.town
"$PROGRAM" update our.town > out
test our.town -ef linked.town
