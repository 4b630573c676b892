#!/bin/sh
# Tests the check of a verdict in steps of 1 ms.
set -eu
. "$(dirname "$0")/helpers.sh"

# Every table of these two fails at the study's step, but not at 1 ms.
expect_refusal hidden_survivor 'step_ms is too long'
expect_refusal hidden_survivor_at_50_ms 'step_ms is too long' --max-tables 20000

# Every table of this one fails at 1 ms too.
expect_report no_survivor 1

# The table that is named is checked too.
expect_refusal own_table 'table "installed" fails at 50 ms, but survives at 1 ms' --table installed
