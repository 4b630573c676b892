#!/bin/sh
# Tests the command line.
set -eu
. "$(dirname "$0")/helpers.sh"

expect_exit 2 missing
expect_text err 'no such file or folder'

expect_exit 0 --help
expect_text out usage

expect_exit 0 "$examples/mill.json" --table installed
expect_text out 'This table survives 6 of 6 scenarios, with a disruption of 142.800.'
