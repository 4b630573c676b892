#!/bin/sh
# Tests the output and exit codes of the built program, $PROGRAM. It runs in an empty folder.
set -eu

# Runs a command, saves what it prints in the files out and err, and checks its exit code.
expect_exit() {
  expected_code=$1
  shift
  code=0
  "$@" > out 2> err || code=$?
  if [ "$code" != "$expected_code" ]; then
    echo "$*: expected exit code $expected_code, but got $code: $(cat err)"
    exit 1
  fi
}

expect_text() {
  grep -qF -- "$2" "$1" || { echo "expected '$2' in $1, but got: $(cat "$1")"; exit 1; }
}

expect_exit 2 "$PROGRAM" missing
expect_text err 'no such file or folder'

expect_exit 0 "$PROGRAM" --help
expect_text out usage

example=$(dirname "$0")/../examples/mill.json
expect_exit 0 "$PROGRAM" "$example" --table installed
expect_text out 'This table survives 6 of 6 scenarios, with a disruption of 142.800.'

# A short search finds a table as good as the best of them all.
expect_exit 0 "$PROGRAM" "$example" --max-tables 16384
expect_text out 'Tested 16,384 tables, and there are no others.'
expect_text out 'This table survives 6 of 6 scenarios, with a disruption of 62.200.'
expect_exit 0 "$PROGRAM" "$example" --max-tables 200
expect_text out 'This table survives 6 of 6 scenarios, with a disruption of 62.200.'

# The owner's studies with pressure stages, and the whole report for each.
studies=$(dirname "$0")/pressure
expect_report() {
  name=$1
  exit_code=$2
  shift 2
  expect_exit "$exit_code" "$PROGRAM" "$studies/$name.json" "$@"
  diff "$studies/$name.out" out
}

expect_report search 0
expect_report load_steam 0 --table t
expect_report too_late 1 --table t
expect_report same_step 0 --table t
expect_report end_of_run 1 --table t

expect_refusal() {
  expect_exit 2 "$PROGRAM" "$studies/$1.json"
  expect_text err "$2"
  diff /dev/null out
}

expect_refusal listed_twice 'table "t": "distillery" is listed twice'
expect_refusal too_much_steam 'case "startup": its running loads take 30.000 t/h of steam'

# The owner's studies with interlocks. The first is the third example.
studies=$(dirname "$0")/interlocks
example=$(dirname "$0")/../examples/interlocks.json
expect_exit 0 "$PROGRAM" "$example" --table proposed
diff "$studies/example.out" out
expect_exit 0 "$PROGRAM" "$example" --max-tables 1000
expect_text out 'This table survives 6 of 6 scenarios, with a disruption of 71.000.'

expect_report chain 0 --table t
expect_report ring 0 --table t
expect_report steam 0 --table t
expect_report end_of_run 1 --table t
expect_report search 0
expect_refusal unknown 'load "knives": no load is named "crusher"'
expect_refusal itself 'load "carrier": stops_with must name another load'
