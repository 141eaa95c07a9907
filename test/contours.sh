#!/bin/sh
# Runs jobs whose outlines have many corners through the built program. Each takes a few seconds,
# and would take minutes if every edge were compared with every other.
. "$(dirname "$0")/helpers.sh"

# Prints wavy outlines with these operations in turn, from the outermost to the innermost.
contours() {
  awk -v count="$1" -v corners="$2" -v operations="$3" 'BEGIN {
    print "material plywood-3mm"
    kinds = split(operations, operation, " ")
    for (i = count; i > 0; i--) {
      printf "polygon level-%d", i
      for (j = 0; j < corners; j++) {
        angle = 6.283185307 * j / corners
        radius = (20 + 260 * i / count) * (1 + sin(5 * angle) / 5)
        printf " %.3f,%.3f", 400 + radius * cos(angle), 400 + radius * sin(angle)
      }
      printf " op=%s\n", operation[i % kinds + 1]
    }
  }'
}

# Checks that the job is approved in time, that each level runs once, and none after a cut around it.
expect_safe() {
  contours "$@" > job
  expect_exit 0 "$shop" job
  awk -v count="$1" '
    $1 ~ /^[0-9]+$/ {
      level = substr($2, 7) + 0
      if (seen[level]++ || level < loose) { print "out of order: " $0; failed = 1 }
      if ($4 == "cut") loose = level
      steps++
    }
    END { exit failed || steps != count }
  ' out
}

expect_safe 200 2000 cut  # A relief map, which is stacked from rings.

# It's checked in time with a bed and a gap too, and runs the same.
mv out without-limits
shop_with bed=800x800,gap=0.2 > card
expect_exit 0 card job
cmp without-limits out

expect_safe 200 4000 "cut score engrave"  # Marks are compared with cuts in the same way.
expect_safe 1 1000000 cut  # A traced picture, whose edges are compared with its own.
