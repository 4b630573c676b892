#!/bin/sh
# Searches a mill that is larger than any real one: 100 loads, 8 generators, 6 stages and 12 cases.
set -eu

# Prints a format for each number from 1 to $1, with commas between.
repeat() {
  for n in $(seq "$1"); do
    [ "$n" = 1 ] || printf ', '
    printf "$2" "$n"
  done
}

generator='{"name": "G%d", "rated_mva": 25, "inertia_s": 3.5, "max_mw": 20, "droop_percent": 4,
  "governor_lag_s": 0.2, "turbine_lag_s": 0.3, "steam_t_per_mwh": 5.6}'
load='{"name": "L%d", "mw": 1.5, "essential": false, "inertia_s": 1}'
stage='{"name": "S%d", "below_hz": 59, "delay_ms": 100, "breaker_ms": 60}'
case="{\"name\": \"C%d\", \"process_steam_t_per_h\": 40,
  \"generation_mw\": {$(repeat 8 '"G%d": 19')}}"

cat > large.json <<END
{
  "limits": {"min_hz": 56.5, "max_hz": 63, "settled_min_hz": 58.5, "settled_max_hz": 61.5,
    "min_bar": 58},
  "boiler": {"setpoint_bar": 67, "relief_bar": 71, "storage_kg_per_bar": 600, "firing_lag_s": 60,
    "max_t_per_h": 1000},
  "generators": [$(repeat 8 "$generator")],
  "loads": [$(repeat 100 "$load")],
  "stages": [$(repeat 6 "$stage")],
  "cases": [$(repeat 12 "$case")]
}
END

"$PROGRAM" large.json --max-tables 300 > out
grep -F 'This table survives 108 of 108 scenarios' out
[ "$(grep -c '^Timeline' out)" = 108 ]

# The same mill with 6 pressure stages as well, and steam for every load.
stage='{"name": "P%d", "below_bar": 66.5, "delay_ms": 500, "breaker_ms": 60}'
sed -e "s/\"stages\": \[/&$(repeat 6 "$stage"), /" -e 's/"mw": 1.5/&, "steam_t_per_h": 0.4/g' \
  large.json > pressure.json
"$PROGRAM" pressure.json --max-tables 100 > out
grep -F 'This table survives 108 of 108 scenarios' out
[ "$(grep -c ' 66.50 bar ' out)" = 6 ]

# The same mill with 200 small loads more, in a ring with L1 that runs against the study's order.
ring=$(for n in $(seq 200); do
  printf '{"name": "R%d", "mw": 0.01, "essential": false, "weight": 2, "stops_with": "R%d"}, ' \
    "$n" $((n + 1))
done)
sed -e 's/"name": "L1"/&, "stops_with": "R1"/' -e "s/\"loads\": \[/&$ring/" -e 's/R201/L1/' \
  large.json > ring.json
"$PROGRAM" ring.json --max-tables 30 > out
grep -F 'This table survives 108 of 108 scenarios' out
[ "$(grep -c ' stops with ' out)" = $((96 * 200)) ]
