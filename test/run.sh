#!/bin/sh
# Tests the output and exit codes of the built program, $PROGRAM. It runs in an empty folder.
set -eu
. "$(dirname "$0")/helpers.sh"

echo 'C-C-O' > ethanol
expect_exit 0 "$PROGRAM" ethanol
expect_text out 'formula C2H6O'

echo 'C-C-O-' > loose
expect_exit 3 "$PROGRAM" loose
expect_text err 'loose:1:6: '

echo 'C#O' > overloaded
expect_exit 4 "$PROGRAM" < overloaded
expect_text out 'overloaded: O at 1:3'

expect_exit 2 "$PROGRAM" missing
expect_text err 'no such file or folder'

expect_exit 0 "$PROGRAM" --help
expect_text out usage
