#!/bin/sh
# Runs 10,000 outlines in long columns and rows through the built program. Each layout has to take
# about as long as a square grid, which is a second or two.
set -e
set -u

shop=$(dirname "$0")/../examples/shop.card

# part CORNER HOLE prints the top of a job, whose part is a tag with a hole.
part() {
  printf 'material plywood-3mm\npart p\nrect e 0,0 %s op=cut\ncircle a %s 0.3 op=cut\nend\n' "$1" "$2"
}

# The limit is in processor time, and comes from the grid's, so that a slow or busy machine passes.
{ part 3,2 2,1; echo "place p 0,0 copies=5000,across=70,step=4x3"; } > job
("$PROGRAM" "$shop" job > out; times > spent)
limit=$(awk 'NR == 2 { split($1, time, "m"); print int(4 * (60 * time[1] + time[2])) + 2 }' spent)

expect_quick() {
  (ulimit -t "$limit"; exec "$PROGRAM" "$shop" job > out) ||
    { echo "exit code $?, with a limit of $limit s"; head -n 12 job; exit 1; }

  [ "$(grep -c '^ *[0-9]' out)" = "$1" ]
}

# Checks that the travel is within 1% of what a search with no limit on its time finds, in mm.
expect_travel() {
  awk -v best="$1" '$1 == "Travel:" && $2 > 1.01 * best { print $0 ", against " best; exit 1 }' out
}

{ part 3,2 2,1; echo "place p 0,0 copies=5000,across=1,step=4x3"; } > job
expect_quick 10000
expect_travel 29999

{ part 3,2 2,1; echo "place p 0,0 copies=5000,across=13,step=20x3"; } > job
expect_quick 10000
expect_travel 31778

{ part 3,2 2,1; echo "place p 0,0 copies=5000,step=4x3"; } > job
expect_quick 10000
expect_travel 39997

{ part 4,4 1,1; seq -f 'place p %g,0 copies=2,across=1,step=0x5,whole=yes' 0 5 12495; } > job
expect_quick 10000
expect_travel 33727

{ part 4,4 1,1; seq -f 'place p %g,120 copies=25,across=1,step=0x-5,whole=yes' 0 5 995; } > job
expect_quick 10000
expect_travel 35810
