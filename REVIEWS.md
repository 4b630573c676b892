# Reviews

## 2027-01-07, at 60c316d (after interlocks)
Two bugs, both in mills whose governors hunt inside the settled band. None found in the interlocks.

### Bugs
**1. A mill whose boiler is too small is told that it survives, and then loses its steam.**
- Input: examples/mill.json with `droop_percent` 1 on both generators, `storage_kg_per_bar` 300, and
  `boiler_max_t_per_h` 147 in "wet bagasse". Run it with `--table installed`.
- Right answer: "wet bagasse" with no trip fails with "steam is running out", and the exit code is 1, as
  it is with `droop_percent` 4. SPEC.md fails a case that loses steam pressure, and README.md one whose
  boiler can't catch up before `min_bar`. This one never catches up: with `duration_ms` 3600000, the
  program itself prints `steam pressure lost at 754.475 s`, and the pressure sinks to 50.0 bar.
- What it did: `This table survives 6 of 6 scenarios`, exit code 0, and no warning. It says the same
  with `step_ms` 1. A search recommends a table at 71.000, which loses its steam at 754.475 s too.
- It doesn't need so low a droop. With `droop_percent` 3, `governor_lag_s` 0.6, `turbine_lag_s` 1 and
  143 t/h, the table survives too, and a longer run loses the pressure at 1082.315 s.

**2. A larger boiler turns a survivor into "steam is running out".**
- Input: examples/mill.json with `droop_percent` 1 on both generators, and `--table installed`. It
  survives 6 of 6. Now raise `boiler_max_t_per_h` in "wet bagasse" from 165 to 170.
- Right answer: it still survives. NOTES.md lets an estimate be cautious, but more steam can't be the
  reason that steam runs out. Over an hour, the lowest pressure is 59.8 bar at 170 t/h and 58.9 bar at
  165, against a `min_bar` of 58.
- What it did: "wet bagasse" with no trip `FAILS: steam is running out`, and the exit code is 1. At
  165 t/h, the verdict also comes and goes with `duration_ms`: it survives at 30000 and 32000, and fails
  at 31000 and 33000.

### Known gaps, for the owner to decide
- **The report doesn't say that an interlock kept loads out of the search.** In examples/interlocks.json,
  remove `tables`, make the cane knives essential, and have the shredder stop with the mill tandem. It
  prints `Tested 256 tables, and there are no others` and `NO TESTED TABLE SURVIVES`, without a word on
  why the two largest loads were never tried. This goes with the open question in NOTES.md.
- **The check at 1 ms doesn't cover which loads go.** In examples/mill.json, set 81-2 to 57.83 Hz. The
  installed table costs 175.800 at the default step and 142.800 at 1 ms, with no warning. That happened
  for 5 of 800 settings.
- **A search that is cut short depends on the order of the loads.** Reversing them changed the answer in
  2 of 20 generated mills. One with 34 loads went from 49.470 to 41.850, which 25,000 tables in the first
  order didn't find. The report does say that there are other tables.
- **A run that is too short for a pressure stage gets no hint.** examples/low_steam.json with
  `duration_ms` 30000, the default, prints `NO TESTED TABLE SURVIVES`. Its own table survives at 125000.
- **Hunting isn't reported.** With `droop_percent` 1, "full crush" in examples/interlocks.json still
  swings by 0.7 Hz after an hour, and its row just says "survives".
- **A blackout can exit with 0.** The report warns of it, but a script that reads only the code won't know.

### What else was tried
- 500 random studies with chains, rings, loads at 0 MW and both kinds of stage, against a separate
  Runge-Kutta model that took only the relays' trip times from the report. The shedding lines and their
  order, extremes, Shed MW and disruption agreed in all 399 that ran, and each surviving scenario held for
  20 more minutes. The other 101 were rightly refused for stopping an essential load.
- 85 small searches against running each of their tables alone. Each found the cheapest survivor, or
  rightly found none.
- Odd `stops_with` values, repeated keys, accents and control characters, files that were empty, cut
  short or doubled, no loads, no stages, decimals in `min_bar`, and a full disk. All were handled.
- A search with a chain of 1,000 loads took 14 s, and one table over a whole day took 20 s.
