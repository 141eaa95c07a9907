#!/bin/sh
# Runs the largest batches through the built program. Each takes about a second.
. "$(dirname "$0")/helpers.sh"

shop_with bed=1000x1000,gap=2 > card

{ echo "material plywood-3mm"; tile_grid | draw_tiles; } > by-hand
{ tile_part; echo "place tile 0,0 copies=2500,across=50,step=20x20"; } > one-line
{ tile_part; tile_grid | awk '{ print "place tile " $1 "," $2 }'; } > many-lines

# The reports differ only in the lines where the outlines are drawn.
for job in by-hand one-line many-lines; do
  expect_exit 0 card $job
  awk '$1 ~ /^[0-9]+$/ { $3 = "" } { $1 = $1; print }' out > $job.out
  cmp by-hand.out $job.out
done

[ "$(grep -c '^[0-9]* tile' by-hand.out)" = 10000 ]

# There's no room for another copy, and the last one still counts against a later line.
echo "place tile 0,0
place tile 0,0 copies=1000000000,step=20x0
circle stray 999,990 0.5 op=cut" >> one-line
expect_exit 1 card one-line
diff - out <<END
Refused. Nothing in this job may run.
  line 9: the job's copies would have more than 10000 outlines
  line 10: the job's copies would have more than 10000 outlines
  line 11: the cut stray is less than 2 mm from the cut tile[2500].edge on line 8
END
