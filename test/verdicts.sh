#!/bin/sh
# The owner's studies whose verdicts turn on what happens after the run, or on the step.
set -eu

here=$(dirname "$0")
studies=$here/verdicts
mill=$here/../examples/mill.json
low_steam=$here/../examples/low_steam.json

# Runs the program on the study in standard input, and checks its exit code.
expect_exit() {
  expected_code=$1
  shift
  cat > study.json
  code=0
  "$PROGRAM" study.json "$@" > out 2> err || code=$?
  if [ "$code" != "$expected_code" ]; then
    echo "expected exit code $expected_code, but got $code: $(cat err out)"
    exit 1
  fi
}

expect_report() {
  name=$1
  shift
  expect_exit "$@"
  diff "$studies/$name.out" out
}

# The first example with governors that hunt, and with this edit.
hunting() { sed -e 's/"droop_percent": 4/"droop_percent": 1/' -e "$1" "$mill"; }

# It loses its pressure at 754 s.
hunting 's/bar": 120/bar": 300/; s/h": 165/h": 147/' | expect_report loses_steam 1 --table installed

# These hold their pressure for an hour, wherever in a swing the run ends.
hunting 's/h": 165/h": 170/' | expect_report larger_boiler 0 --table installed
for ms in 30000 31000 32000 33000; do
  hunting "s/30000/$ms/" | expect_exit 0 --table installed
done

# This stays in the band for an hour.
sed 's/300000/180000/' "$low_steam" | expect_report three_minutes 0 --table proposed

# One boiler levels off within the hour, and the other doesn't.
expect_report levels_off 1 --table installed < "$studies/levels_off.json"

# The first trouble gives the reason: the pressure reaches its stage before it reaches min_bar.
sed 's/300000/30000/' "$low_steam" | expect_report stage_to_come 1 --table proposed

# Every table of these two fails at the study's step, but not at 1 ms.
expect_step_refused() {
  expect_exit 2 "$@"
  grep -F 'step_ms is too long' err
  diff /dev/null out
}

expect_step_refused < "$studies/hidden_survivor.json"
sed 's/56.5/58/; s/30000/&, "step_ms": 50/' "$mill" | expect_step_refused --max-tables 20000

# This one's fail at 1 ms too.
expect_report no_survivor 1 < "$studies/no_survivor.json"

# Its swings die out inside the band, with or without a quick generator that never runs.
expect_report dying_swings 0 --table installed < "$studies/dying_swings.json"
spare='{"name": "TG3", "rated_mva": 5, "inertia_s": 2, "max_mw": 4, "droop_percent": 4,'
spare=$spare' "governor_lag_s": 0.02, "turbine_lag_s": 0.3, "steam_t_per_mwh": 8},'
sed "s/\"generators\": \[/&$spare/" "$studies/dying_swings.json" |
  expect_report dying_swings 0 --table installed
