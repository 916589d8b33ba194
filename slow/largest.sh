#!/bin/sh
# Runs the built program, $PROGRAM, with each option at its limit. It takes several minutes.
set -eu
out=$(mktemp -d)
trap 'rm -r "$out"' EXIT

"$PROGRAM" --out "$out" --size 300 --width 200 | grep '^Year 300 '
"$PROGRAM" --out "$out" --ages 10000 --width 200 | grep '^Year 10000 '
"$PROGRAM" --out "$out" --ages 300 --width 6000 | grep '^Year 300 '
test "$(wc -c < "$out/year-300.ppm")" -eq $((17 + 6000 * 4500 * 3))

story=$(dirname "$0")/../story.csv
"$PROGRAM" --story "$story" --out "$out" --size 300 --width 200 | grep '^Year 260: scrape '
