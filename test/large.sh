#!/bin/sh
# Runs a sheet of 2,500 parts through the built program. Each has two holes and an engraving.
set -e
set -u

awk 'BEGIN {
  print "material plywood-3mm"
  print "rect sheet -5,-5 1005,1005 op=cut,passes=1"
  for (n = 0; n < 2500; n++) {
    i = n * 997 % 2500  # This scatters the parts through the file.
    x = i % 50 * 20; y = int(i / 50) * 20
    printf "rect part-%d %d,%d %d,%d op=cut,passes=3\n", i, x, y, x + 18, y + 18
    printf "circle left-%d %d,%d 1 op=cut,passes=2\n", i, x + 4, y + 4
    printf "circle right-%d %d,%d 1 op=cut,passes=2\n", i, x + 14, y + 14
    printf "rect logo-%d %d,%d %d,%d op=engrave\n", i, x + 6, y + 6, x + 12, y + 12
  }
}' > job

"$PROGRAM" "$(dirname "$0")/../examples/shop.card" job > out

awk '
  function fail(why) { print why ": " $0; failed = 1; exit 1 }
  BEGIN { passes["sheet"] = 1; passes["part"] = 3; passes["left"] = passes["right"] = 2; passes["logo"] = 1 }
  $1 ~ /^[0-9]+$/ {
    split($2, name, "-")
    if (seen[$2]++) fail("run twice")
    if ($7 != passes[name[1]]) fail("wrong passes")
    if (name[1] == "part" && inside[name[2]] != 3) fail("cut free too early")
    if (name[1] == "sheet" && steps != 10000) fail("cut free too early")
    inside[name[2]]++
    steps++
  }
  # Finishing one part at a time, back and forth along the rows, would take about 117 m.
  $1 == "Travel:" { travel = $2 }
  END {
    if (failed) exit 1
    if (steps != 10001) fail(steps " steps")
    if (travel <= 0 || travel > 110000) fail(travel " mm of travel")
  }
' out
