#!/bin/sh
# Tests the output and exit codes of the built program, $PROGRAM. It runs in an empty folder.
set -eu

# Runs a command, saves what it prints in the files out and err, and checks its exit code.
expect_exit() {
  expected_code=$1
  shift
  code=0
  "$@" > out 2> err || code=$?
  if [ "$code" != "$expected_code" ]; then
    echo "$*: expected exit code $expected_code, but got $code: $(cat err)"
    exit 1
  fi
}

expect_text() {
  grep -qF -- "$2" "$1" || { echo "expected '$2' in $1, but got: $(cat "$1")"; exit 1; }
}

expect_exit 2 "$PROGRAM" missing
expect_text err 'no such file or folder'

expect_exit 0 "$PROGRAM" --help
expect_text out usage

example=$(dirname "$0")/../examples/mill.json
expect_exit 0 "$PROGRAM" "$example" --table installed
expect_text out 'This table survives 6 of 6 scenarios, with a disruption of 142.800.'

# A short search finds a table as good as the best of them all.
expect_exit 0 "$PROGRAM" "$example" --max-tables 16384
expect_text out 'Tested 16,384 tables, and there are no others.'
expect_text out 'This table survives 6 of 6 scenarios, with a disruption of 68.600.'
expect_exit 0 "$PROGRAM" "$example" --max-tables 200
expect_text out 'This table survives 6 of 6 scenarios, with a disruption of 68.600.'
