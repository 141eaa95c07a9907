#!/bin/sh
# Runs 10,000 outlines in long columns and rows through the built program. Each layout has to take
# about as long as a square grid, which is a second or two.
. "$(dirname "$0")/helpers.sh"

# part CORNER HOLE prints the top of a job, whose part is a tag with a hole.
part() {
  printf 'material plywood-3mm\npart p\nrect e 0,0 %s op=cut\ncircle a %s 0.3 op=cut\nend\n' "$1" "$2"
}

# The limit is in processor time, and comes from the grid's, so that a slow or busy machine passes.
{ part 3,2 2,1; echo "place p 0,0 copies=5000,across=70,step=4x3"; } > job
(expect_exit 0 "$shop" job; times > spent)
limit=$(awk 'NR == 2 { split($1, time, "m"); print int(4 * (60 * time[1] + time[2])) + 2 }' spent)

expect_quick() {
  (ulimit -t "$limit"; expect_exit 0 "$shop" job) || fail "The limit was $limit s."
  expect_steps "$1"
}

# Checks that the travel is within 1% of what a search with no limit on its time finds, in mm.
expect_travel() {
  awk -v best="$1" '$1 == "Travel:" && $2 > 1.01 * best { print $0 ", against " best; exit 1 }' out
}

{ part 3,2 2,1; echo "place p 0,0 copies=5000,across=1,step=4x3"; } > job
expect_quick 10000
expect_travel 29999

{ part 3,2 2,1; echo "place p 0,0 copies=5000,across=13,step=20x3"; } > job
expect_quick 10000
expect_travel 31778

{ part 3,2 2,1; echo "place p 0,0 copies=5000,step=4x3"; } > job
expect_quick 10000
expect_travel 39997

{ part 4,4 1,1; seq -f 'place p %g,0 copies=2,across=1,step=0x5,whole=yes' 0 5 12495; } > job
expect_quick 10000
expect_travel 33727

{ part 4,4 1,1; seq -f 'place p %g,120 copies=25,across=1,step=0x-5,whole=yes' 0 5 995; } > job
expect_quick 10000
expect_travel 35810

# No narrow layout is slow, whatever its part, its direction and its place lines.
for seed in $(seq 1 12); do
  awk -v seed="$seed" '
    function draw(low, high) { seed = seed * 16807 % 2147483647; return low + seed % (high - low + 1) }
    BEGIN {
      draw(0, 0); draw(0, 0)  # The first numbers from a small seed are alike.
      width = draw(2, 6); height = draw(2, 6); marks = draw(1, 3)
      printf "material plywood-3mm\npart p\nrect e 0,0 %d,%d op=cut\n", width, height
      for (i = 1; i <= marks; i++) {
        x = draw(4, 10 * width - 4) / 10; y = draw(4, 10 * height - 4) / 10
        printf "circle a %s,%s 0.%d op=score\n", x, y, i
      }
      print "end"

      # Either each place line is short, or there are few of them.
      narrow = draw(1, 3); long = int(10000 / (marks + 1) / narrow)
      is_short = draw(0, 1); lines = is_short ? long : narrow; copies = is_short ? narrow : long
      dx = (draw(0, 3) ? 1 : -1) * (width + 1); dy = (draw(0, 3) ? 1 : -1) * (height + 1)
      is_column = draw(0, 1); whole = draw(0, 3) ? is_short : !is_short
      for (i = 0; i < lines; i++) {
        printf "place p %d,%d copies=%d,across=%d,step=%dx%d,whole=%s\n", is_column ? i * dx : 0,
          is_column ? 0 : i * dy, copies, is_column ? 1 : copies, dx, dy, whole ? "yes" : "no"
      }
      print lines * copies * (marks + 1) > "steps"
    }
  ' > job
  expect_quick "$(cat steps)"
done
