#!/bin/sh
# Tests studies whose verdicts turn on what happens after the run.
set -eu
. "$(dirname "$0")/helpers.sh"

# hunting.json is examples/mill.json with a droop of 1%, so that its governors hunt. It holds its
# pressure for an hour, wherever in a swing the run ends.
for ms in 30000 31000 32000 33000; do
  with_duration "$ms" "$studies/hunting.json" > study.json
  expect_exit 0 study.json --table installed
done

# So does the same mill with 170 t/h on wet bagasse, in place of 165.
expect_report larger_boiler 0 --table installed

# With 147 t/h and a larger drum, it loses its pressure at 754 s.
expect_report loses_steam 1 --table installed

# This stays in the band for an hour.
with_duration 180000 "$examples/low_steam.json" > study.json
expect_exit 0 study.json --table proposed
expect_output three_minutes

# The first trouble gives the reason: the pressure reaches its stage before it reaches min_bar.
with_duration 30000 "$examples/low_steam.json" > study.json
expect_exit 1 study.json --table proposed
expect_output stage_to_come

# One boiler levels off within the hour, and the other doesn't.
expect_report levels_off 1 --table installed

# Its swings die out inside the band, with or without a quick generator that never runs.
expect_report dying_swings 0 --table installed
expect_exit 0 "$studies/idle_generator.json" --table installed
expect_output dying_swings
