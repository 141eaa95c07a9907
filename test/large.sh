#!/bin/sh
# Runs a sheet of 2,500 tiles, which are scattered through the file, through the built program.
. "$(dirname "$0")/helpers.sh"

{
  echo "material plywood-3mm"
  echo "rect sheet -5,-5 1005,1005 op=cut,passes=1"
  tile_grid 997 | draw_tiles
} > job

expect_exit 0 "$shop" job
awk '
  function fail(why) { print why ": " $0; failed = 1; exit 1 }
  BEGIN { passes["sheet"] = 1; passes["edge"] = 3; passes["left"] = passes["right"] = 2; passes["logo"] = 1 }
  $1 ~ /^[0-9]+$/ {
    last = split($2, name, "."); tile = name[1]; outline = name[last]
    if (seen[$2]++) fail("run twice")
    if ($7 != passes[outline]) fail("wrong passes")
    if (outline == "edge" && inside[tile] != 3) fail("cut free too early")
    if (outline == "sheet" && steps != 10000) fail("cut free too early")
    inside[tile]++
    steps++
  }
  # Finishing one tile at a time, back and forth along the rows, would take about 117 m.
  $1 == "Travel:" { travel = $2 }
  END {
    if (failed) exit 1
    if (steps != 10001) fail(steps " steps")
    if (travel <= 0 || travel > 110000) fail(travel " mm of travel")
  }
' out

# The tiles are just 2 mm apart, so that gap changes nothing.
mv out without-gap
shop_with gap=2 > card
expect_exit 0 card job
cmp without-gap out

# One fault of each kind is found among them all.
shop_with bed=1005x1005,gap=2 > card
echo "circle stray 9,4 2.001 op=cut
rect again 12,6 6,12 op=engrave" >> job
expect_exit 1 card job
diff - out <<END
Refused. Nothing in this job may run.
  line 2: sheet goes beyond the bed of 1005 x 1005 mm
  line 10003: the cut stray is less than 2 mm from the cut tile[1].edge on line 3
  line 10004: the engrave again repeats the engrave tile[1].logo on line 6
END
