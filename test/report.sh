#!/bin/sh
# Tests whole reports on one table.
set -eu
. "$(dirname "$0")/helpers.sh"

# A 50 Hz mill, with a late trip and a relay that resets.
expect_report fifty_hz 0 --table installed

# Cases with one generator: one overspeeds, one doesn't settle, and one drifts out of the band.
expect_report frequency_failures 1 --table installed

# The steam is lost, and then the generators.
expect_report starved_boiler 1 --table installed

# No power crosses the tie, and a generator and a listed load are at 0 MW.
expect_report balanced 1 --table proposed
