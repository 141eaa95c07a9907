# What the scripts here share. Each runs in an empty folder, with the built program in $PROGRAM.
set -e
set -u

examples=$(dirname "$0")/../examples
shop=$examples/shop.card
time_limit=60  # In seconds, for each run of the program.

fail() { echo "$*"; exit 1; }

# expect_exit CODE ARGUMENTS runs the program, and saves what it prints in the files out and err.
expect_exit() {
  expected_code=$1
  shift
  code=0
  timeout "$time_limit" "$PROGRAM" "$@" > out 2> err || code=$?
  [ "$code" != "$expected_code" ] || return 0

  if [ -f job ]; then head -n 12 job | cut -c 1-80; fi
  [ "$code" != 124 ] || fail "$*: took over $time_limit s"
  fail "$*: expected exit code $expected_code, but got $code: $(cat err)"
}

# expect_steps COUNT checks how many steps the last run printed.
expect_steps() {
  printed_steps=$(grep -c '^ *[0-9]' out || true)
  [ "$printed_steps" = "$1" ] || fail "expected $1 steps, but got $printed_steps"
}

# shop_with OPTIONS prints the shop's card, with these further options on its machine line.
shop_with() { sed "/^machine/s/\$/,$1/" "$shop"; }

# Reads lines of X Y PREFIX. For each, it prints a tile with two holes and an engraving, which has
# its corner at X,Y and the prefix before each of its names.
draw_tiles() {
  awk '{
    x = $1; y = $2; prefix = $3
    printf "rect %sedge %d,%d %d,%d op=cut,passes=3\n", prefix, x, y, x + 18, y + 18
    printf "circle %sleft %d,%d 1 op=cut,passes=2\n", prefix, x + 4, y + 4
    printf "circle %sright %d,%d 1 op=cut,passes=2\n", prefix, x + 14, y + 14
    printf "rect %slogo %d,%d %d,%d op=engrave\n", prefix, x + 6, y + 6, x + 12, y + 12
  }'
}

# Prints the first seven lines of a job that has that tile as a part.
tile_part() {
  printf 'material plywood-3mm\npart tile\n'
  echo 0 0 | draw_tiles
  echo end
}

# Prints X Y PREFIX for 2,500 tiles in rows of 50, 2 mm apart, which are named as copies would be.
# With a stride that has no factor of 2 or 5, it lists the same tiles in a scattered order.
tile_grid() {
  awk -v stride="${1-1}" 'BEGIN {
    for (n = 0; n < 2500; n++) {
      i = n * stride % 2500
      print i % 50 * 20, int(i / 50) * 20, "tile[" i + 1 "]."
    }
  }'
}
