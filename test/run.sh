#!/bin/sh
# Runs the built program, $PROGRAM, at its usual size. It starts in an empty folder.
set -eu

"$PROGRAM" --out first > printed
"$PROGRAM" --out second > /dev/null
diff -r first second
grep -q '^Year 300 ' printed

# Each year's rows add up to the same rock, and each species' colonies add up to its row.
awk -F, '
  FNR == 1 { next }
  FILENAME ~ /colonies/ { held[$1, $3] += $5; count[$1, $3] += 1; next }
  { total[$1] += $4 }
  $3 != "" && (held[$1, $2] != $4 || count[$1, $2] != $3) { print "wrong row: " $0; wrong = 1 }
  END {
    for (year in total) if (total[year] != total[300]) { print "wrong total in " year; wrong = 1 }
    exit wrong || total[300] < 100000
  }
' first/colonies.csv first/cover.csv

for year in 040 090 160 300; do
  test "$(wc -c < "first/year-$year.ppm")" -eq $((17 + 1600 * 1200 * 3))
done
test "$(grep -c '<image width="800" ' first/display.svg)" -eq 4

# A story with an event in every year that one can have.
awk 'BEGIN {
  print "year,event,side,until"
  split("fire,south, shade,,10000 scrape,northwest, smog,,", rows, " ")
  for (year = 0; year <= 10000; year++) print year "," rows[year % 4 + 1] (year % 4 == 3 ? year + 1 : "")
}' > story.csv
"$PROGRAM" --story story.csv --out told --ages 10000 --size 20 --width 16 > printed
test "$(grep -c '^Year [0-9]*: ' printed)" -eq 10001
grep -q '>10001. Fire<' told/display.svg

# A planting in every year. Each that's still alive is in colonies.csv as its line says.
awk 'BEGIN {
  print "year,event,lichens"
  split("Rusty tile,Map lichen,Rock shield", names, ",")
  for (year = 0; year <= 10000; year++) {
    if (year % 100 == 0) print year ",scrape,"
    print year ",plant," names[year % 3 + 1]
  }
}' > story.csv
"$PROGRAM" --story story.csv --out planted --ages 0,5050,10000 --size 20 --width 16 > printed
test "$(grep -c '^Year [0-9]*: planted ' printed)" -eq 10001
awk -F, '
  FILENAME == "printed" { if (split($0, parts, " as colony ") == 2) said[parts[2]] = parts[1]; next }
  $2 in said { found += 1; if (said[$2] != "Year " $4 ": planted " $3) wrong = 1 }
  END { exit wrong || found < 3 }
' printed planted/colonies.csv
