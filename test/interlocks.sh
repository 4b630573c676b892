#!/bin/sh
# Tests studies with loads that stop with others.
set -eu
. "$(dirname "$0")/helpers.sh"

expect_exit 0 "$examples/interlocks.json" --table proposed
expect_output example
expect_exit 0 "$examples/interlocks.json" --max-tables 1000
expect_text out 'This table survives 6 of 6 scenarios, with a disruption of 71.000.'

expect_report chain 0 --table t
expect_report ring 0 --table t
expect_report steam 0 --table t
expect_report end_of_run 1 --table t
expect_report search 0

expect_refusal unknown 'load "knives": no load is named "crusher"'
expect_refusal itself 'load "carrier": stops_with must name another load'

# The essential cane knives stop with the shredder, so no table may list it.
expect_report barred_search 0
expect_refusal barred_table '"shredder" would stop the essential load "cane knives"' --table t
