#!/bin/sh
# Tests the output and exit codes of the built program, $PROGRAM. It runs in an empty folder.
set -eu

# Runs a command, saves what it prints in the files out and err, and checks its exit code.
expect_exit() {
  expected_code=$1
  shift
  code=0
  "$@" > out 2> err || code=$?
  if [ "$code" != "$expected_code" ]; then
    echo "$*: expected exit code $expected_code, but got $code: $(cat err)"
    exit 1
  fi
}

expect_text() {
  grep -qF -- "$2" "$1" || { echo "expected '$2' in $1, but got: $(cat "$1")"; exit 1; }
}

echo 'C-C-O' > ethanol
expect_exit 0 "$PROGRAM" ethanol
expect_text out 'formula C2H6O'

echo 'C-C-O-' > loose
expect_exit 3 "$PROGRAM" loose
expect_text err 'loose:1:6: '

echo 'C#O' > overloaded
expect_exit 4 "$PROGRAM" < overloaded
expect_text out 'overloaded: O at 1:3'

expect_exit 2 "$PROGRAM" missing
expect_text err 'no such file or folder'

expect_exit 0 "$PROGRAM" --help
expect_text out usage
