#!/bin/sh
# Tests the output and exit codes of the built program, $PROGRAM. It runs in an empty folder.
set -eu
. "$(dirname "$0")/expect.sh"

printf '1 | 2\n3 | 4\n' > map
expect_exit 0 "$PROGRAM" book map --from top-left
[ "$(cut -d, -f5 out | paste -s -d ' ' -)" = 'variety 1 2 4 3' ]

printf '1 2 3\n' > yields
expect_exit 2 "$PROGRAM" compare map yields --from top-left
expect_text err '3 measurements for 4 plots'

printf '[1 2]\n[1 .]\n' > faulty
expect_exit 1 "$PROGRAM" book faulty --from top-left
expect_text err 'variety 2 is missing from repeat 2'

if [ -w /dev/full ]; then
  expect_exit 3 sh -c '"$PROGRAM" book map --from top-left > /dev/full'
  expect_text err 'the output is incomplete'
fi

expect_exit 2 "$PROGRAM" book missing --from top-left
expect_text err 'no such file or folder'

expect_exit 0 "$PROGRAM" --help
expect_text out usage
