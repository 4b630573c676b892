#!/bin/sh
# Tests the search for a table.
set -eu
. "$(dirname "$0")/helpers.sh"

# A short search finds a table as good as the best of them all.
expect_exit 0 "$examples/mill.json" --max-tables 16384
expect_text out 'Tested 16,384 tables, and there are no others.'
expect_text out 'This table survives 6 of 6 scenarios, with a disruption of 62.200.'
expect_exit 0 "$examples/mill.json" --max-tables 200
expect_text out 'This table survives 6 of 6 scenarios, with a disruption of 62.200.'

# The engineer's own tables are all tested, even beyond the budget.
expect_report own_tables 0 --max-tables 1
