#!/bin/sh
# Runs a sheet of 2,500 parts through the built program. Each has two holes and an engraving.
set -e
set -u

awk 'BEGIN {
  print "material plywood-3mm"
  print "rect sheet -5,-5 1005,1005 op=cut,passes=1"
  for (n = 0; n < 2500; n++) {
    i = n * 997 % 2500  # This scatters the parts through the file.
    x = i % 50 * 20; y = int(i / 50) * 20
    printf "rect part-%d %d,%d %d,%d op=cut,passes=3\n", i, x, y, x + 18, y + 18
    printf "circle left-%d %d,%d 1 op=cut,passes=2\n", i, x + 4, y + 4
    printf "circle right-%d %d,%d 1 op=cut,passes=2\n", i, x + 14, y + 14
    printf "rect logo-%d %d,%d %d,%d op=engrave\n", i, x + 6, y + 6, x + 12, y + 12
  }
}' > job

shop=$(dirname "$0")/../examples/shop.card
"$PROGRAM" "$shop" job > out

awk '
  function fail(why) { print why ": " $0; failed = 1; exit 1 }
  BEGIN { passes["sheet"] = 1; passes["part"] = 3; passes["left"] = passes["right"] = 2; passes["logo"] = 1 }
  $1 ~ /^[0-9]+$/ {
    split($2, name, "-")
    if (seen[$2]++) fail("run twice")
    if ($7 != passes[name[1]]) fail("wrong passes")
    if (name[1] == "part" && inside[name[2]] != 3) fail("cut free too early")
    if (name[1] == "sheet" && steps != 10000) fail("cut free too early")
    inside[name[2]]++
    steps++
  }
  # Finishing one part at a time, back and forth along the rows, would take about 117 m.
  $1 == "Travel:" { travel = $2 }
  END {
    if (failed) exit 1
    if (steps != 10001) fail(steps " steps")
    if (travel <= 0 || travel > 110000) fail(travel " mm of travel")
  }
' out

# The parts are just 2 mm apart, so that gap changes nothing.
sed '/^machine/s/$/,gap=2/' "$shop" > card
"$PROGRAM" card job | cmp - out

# One fault of each kind is found among them all.
sed '/^machine/s/$/,bed=1005x1005,gap=2/' "$shop" > card
echo "circle stray 9,4 2.001 op=cut
rect again 12,6 6,12 op=engrave" >> job
"$PROGRAM" card job > out || [ $? = 1 ]
diff - out <<END
Refused. Nothing in this job may run.
  line 2: sheet goes beyond the bed of 1005 x 1005 mm
  line 10003: the cut stray is less than 2 mm from the cut part-0 on line 3
  line 10004: the engrave again repeats the engrave logo-0 on line 6
END
