#!/bin/sh
# Runs spiral bands through the built program. Their turns lie close together all along their
# length, so bounding boxes only help if they're small. Each job takes a second or two.
. "$(dirname "$0")/helpers.sh"

time_limit=15

# band NAME OPERATION TURNS CORNERS_PER_TURN SIZE prints a band from a radius of 2 mm to 2 + SIZE.
# It may go on with where its two edges lie, as shares of a turn's width, and how wavy it is.
band() {
  awk -v name="$1" -v operation="$2" -v turns="$3" -v per_turn="$4" -v size="$5" \
      -v inner="${6-0}" -v outer="${7-0.5}" -v waves="${8-0}" 'BEGIN {
    n = turns * per_turn
    printf "polygon %s", name
    for (k = 0; k < 2 * n; k++) {
      turn = (k < n ? k : 2 * n - 1 - k) / per_turn
      angle = 6.283185307 * turn
      radius = (2 + size * (turn + (k < n ? outer : inner)) / turns) * (1 + sin(waves * angle) / 9)
      printf " %.3f,%.3f", radius * cos(angle), radius * sin(angle)
    }
    print " op=" operation
  }'
}

{
  printf 'material plywood-3mm\npart coaster\ncircle edge 0,0 45 op=cut\n'
  band picture engrave 60 720 40
  printf 'end\nplace coaster 50,50 copies=24,across=6,step=95x95\n'
} > job
expect_exit 0 "$shop" job
expect_steps 48

{ echo "material plywood-3mm"; band picture engrave 100 720 190; } > job
expect_exit 0 "$shop" job
expect_steps 1

# However a line winds, it's soon compared with itself, and with a mark or a cut that winds beside
# it. Each of these bands has about 300,000 corners.
shop_with gap=0.05 > card
seed=1
draw() { seed=$((seed * 16807 % 2147483647)); drawn=$(($1 + seed % ($2 - $1 + 1))); }

for operation in cut score engrave cut score engrave; do
  draw 20 400; turns=$drawn
  draw 200 900; size=$drawn
  draw 0 7; waves=$drawn
  {
    echo "material plywood-3mm"
    band first cut $turns $((150000 / turns)) $size 0 0.25 $waves
    band second $operation $turns $((150000 / turns)) $size 0.5 0.75 $waves
  } > job
  expect_exit 0 card job
  expect_steps 2
done
