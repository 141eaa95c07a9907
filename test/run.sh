#!/bin/sh
# Tests the output and exit codes of the built program.
. "$(dirname "$0")/helpers.sh"

expect_text() {
  grep -qF -- "$2" "$1" || fail "expected '$2' in $1, but got: $(cat "$1")"
}

expect_exit 0 "$shop" "$examples/tag.job"
diff "$examples/tag.out" out

expect_exit 0 "$shop" "$examples/coasters.job"
diff "$examples/coasters.out" out

expect_exit 0 "$shop" "$examples/whole.job"
diff "$examples/whole.out" out

expect_exit 1 "$shop" "$examples/slips.job"
expect_text out 'line 4: unknown option "pases"'

expect_exit 2 "$shop" missing
expect_text err 'no such file or folder'

if [ -w /dev/full ]; then
  ln -sf /dev/full out
  expect_exit 3 "$shop" "$examples/tag.job"
  rm out
fi

expect_exit 0 --help
expect_text out usage
