#!/bin/sh
# Tests studies with pressure stages.
set -eu
. "$(dirname "$0")/helpers.sh"

# Only a pressure stage can save this example.
expect_exit 0 "$examples/low_steam.json" --table proposed
expect_output low_steam

# At the default budget, the search finds a table as good without that one to start from.
{ sed '/"tables"/,$d' "$examples/low_steam.json"; echo '"tables": []}'; } > no_tables.json
expect_exit 0 no_tables.json
expect_text out 'This table survives 6 of 6 scenarios, with a disruption of 75.000.'

expect_report search 0
expect_report load_steam 0 --table t
expect_report too_late 1 --table t
expect_report same_step 0 --table t
expect_report end_of_run 1 --table t

expect_refusal listed_twice 'table "t": "distillery" is listed twice'
expect_refusal too_much_steam 'case "startup": its running loads take 30.000 t/h of steam'
