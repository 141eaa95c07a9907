#!/bin/sh
# Runs the largest batches through the built program. Each takes about a second.
set -e
set -u

sed '/^machine/s/$/,bed=1000x1000,gap=2/' "$(dirname "$0")/../examples/shop.card" > card

run() { timeout 60 "$PROGRAM" card "$1"; }

# Prints a tile's outlines, with this before their names, and with its corner at X Y.
tile='function tile(prefix, x, y) {
  printf "rect %sedge %d,%d %d,%d op=cut,passes=3\n", prefix, x, y, x + 18, y + 18
  printf "circle %sleft %d,%d 1 op=cut,passes=2\n", prefix, x + 4, y + 4
  printf "circle %sright %d,%d 1 op=cut,passes=2\n", prefix, x + 14, y + 14
  printf "rect %slogo %d,%d %d,%d op=engrave\n", prefix, x + 6, y + 6, x + 12, y + 12
}'

awk "$tile"'BEGIN {
  print "material plywood-3mm"
  for (n = 0; n < 2500; n++) tile("tile[" n + 1 "].", n % 50 * 20, int(n / 50) * 20)
}' > by-hand

awk "$tile"'BEGIN { print "material plywood-3mm\npart tile"; tile("", 0, 0); print "end" }' > part
{ cat part; echo "place tile 0,0 copies=2500,across=50,step=20x20"; } > one-line
{
  cat part
  awk 'BEGIN { for (n = 0; n < 2500; n++) printf "place tile %d,%d\n", n % 50 * 20, int(n / 50) * 20 }'
} > many-lines

# The reports differ only in the lines where the outlines are drawn.
for job in by-hand one-line many-lines; do
  run $job > out
  awk '$1 ~ /^[0-9]+$/ { $3 = "" } { $1 = $1; print }' out > $job.out
  cmp by-hand.out $job.out
done

[ "$(grep -c '^[0-9]* tile' by-hand.out)" = 10000 ]

# There's no room for another copy, and the last one still counts against a later line.
echo "place tile 0,0
place tile 0,0 copies=1000000000,step=20x0
circle stray 999,990 0.5 op=cut" >> one-line
run one-line > out || [ $? = 1 ]
diff - out <<END
Refused. Nothing in this job may run.
  line 9: the job's copies would have more than 10000 outlines
  line 10: the job's copies would have more than 10000 outlines
  line 11: the cut stray is less than 2 mm from the cut tile[2500].edge on line 8
END
