#!/bin/sh
# Runs the built program, $PROGRAM, with each option at its limit. It takes several minutes.
set -eu
out=$(mktemp -d)
trap 'rm -r "$out"' EXIT

"$PROGRAM" --out "$out" --size 300 --width 200 | grep '^Year 300 '
"$PROGRAM" --out "$out" --ages 10000 --width 200 | grep '^Year 10000 '
"$PROGRAM" --out "$out" --ages 300 --width 6000 | grep '^Year 300 '
test "$(wc -c < "$out/year-300.ppm")" -eq $((17 + 6000 * 4500 * 3))

{ cat "$(dirname "$0")/../story.csv"; echo '0,plant,,Rock shield,,'; } > "$out/story.csv"
"$PROGRAM" --story "$out/story.csv" --out "$out" --size 300 --width 200 > "$out/printed"
grep '^Year 0: planted Rock shield as colony 1$' "$out/printed"
grep '^Year 260: scrape ' "$out/printed"
