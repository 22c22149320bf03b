#!/bin/sh
# Runs the `sh` blocks of README.md in order, and compares what they print with its `text` blocks.
set -eu
project=$(dirname "$0")/..

blocks() {
  awk -v kind="$1" '/^```/ { is_inside = ($0 == "```" kind); next } is_inside' "$project/README.md"
}

mkdir tmp
cp "$PROGRAM" tmp/main
cp -R "$project/examples" examples

blocks sh > commands
blocks text > expected
test -s expected
sh -e commands > printed
diff expected printed
