#!/bin/sh
# Runs the largest batches of whole copies through the built program. Each takes a second or two.
. "$(dirname "$0")/helpers.sh"

# Checks that 2,500 tiles are each cut free last, and that the first $1 are whole, and in turn
# within lines of $2 copies.
expect_whole() {
  expect_exit 0 "$shop" job
  awk -v whole="$1" -v per_line="$2" '
    function fail(why) { print why ": " $0; failed = 1; exit 1 }
    $1 ~ /^[0-9]+$/ {
      number = substr($2, 6) + 0
      if (seen[$2]++) fail("run twice")
      if ($2 ~ /edge/ && done[number] != 3) fail("cut free too early")
      if (number <= whole && done[number] && number != previous) fail("interrupted")
      if (number <= whole && (number - 1) % per_line && done[number - 1] != 4) fail("out of turn")
      done[number]++
      previous = number
      steps++
    }
    END { exit failed || steps != 10000 }
  ' out
}

echo "$(tile_part)
place tile 980,980 copies=2500,across=50,step=-20x-20,whole=yes" > job
expect_whole 2500 2500

echo "$(tile_part)
place tile 0,0 copies=1250,across=25,step=40x20,whole=yes
place tile 20,0 copies=1250,across=25,step=40x20" > job
expect_whole 1250 1250

{ tile_part; tile_grid | awk '{ print "place tile " $1 "," $2 " whole=yes" }'; } > job
expect_whole 2500 1

# Each tile has a name of its own, which runs right before it.
echo "$(tile_part)
place tile 0,0 copies=2500,across=50,step=20x20,whole=yes" > job
tile_grid | awk '{ print "circle name[" NR "] " $1 + 14 "," $2 + 4 " 1 op=score" }' >> job
expect_exit 0 "$shop" job
awk '
  $1 ~ /^[0-9]+$/ {
    expected = (steps % 5 ? "tile[" : "name[") int(steps / 5) + 1 "]"
    if (index($2, expected) != 1) { print "expected " expected ": " $0; exit 1 }
    steps++
  }
  END { exit steps != 12500 }
' out

# The pin marks the first tile, and its hoop goes around the last, so it has no place among them.
echo "$(tile_part)
place tile 0,0 copies=2499,step=20x0,whole=yes
part pin
  circle dot 9,2 1 op=score
  rect hoop 49959,-1 49979,19 op=cut
end
place pin 0,0 whole=yes" > job
expect_exit 1 "$shop" job
diff - out <<END
Refused. Nothing in this job may run.
  line 8: whole=yes leaves no safe order, since the score pin[1].dot, drawn on line 10, has to run before the cut tile[1].edge
  line 13: whole=yes leaves no safe order, since the cut tile[2499].edge, drawn on line 3, has to run before the cut pin[1].hoop
END
