#!/bin/sh
# Tests the second example, which only a pressure stage can save.
set -eu

here=$(dirname "$0")
example=$here/../examples/low_steam.json
"$PROGRAM" "$example" --table proposed > out
diff "$here/pressure/low_steam.out" out

# At the default budget, the search finds a table as good without that one to start from.
{ sed '/"tables"/,$d' "$example"; echo '"tables": []}'; } > bare.json
"$PROGRAM" bare.json > out
grep -F 'This table survives 6 of 6 scenarios, with a disruption of 75.000.' out
