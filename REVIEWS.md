# Reviews

## 2027-01-07, at 60c316d (after interlocks)
Two bugs, both in mills whose governors hunt inside the settled band. None found in the interlocks.

### Bugs
**1. A mill whose boiler is too small is told that it survives, and then loses its steam.**
- Input: examples/mill.json with `droop_percent` 1 on both generators, `storage_kg_per_bar` 300, and
  `boiler_max_t_per_h` 147 in "wet bagasse". Run it with `--table installed`.
- Right answer: "wet bagasse" with no trip fails with "steam is running out", and the exit code is 1, as
  it is with `droop_percent` 4. SPEC.md fails a case that loses steam pressure, and README.md one whose
  boiler can't catch up before `min_bar`. This one never catches up: with `duration_ms` 3600000, the
  program itself prints `steam pressure lost at 754.475 s`, and the pressure sinks to 50.0 bar.
- What it did: `This table survives 6 of 6 scenarios`, exit code 0, and no warning. It says the same
  with `step_ms` 1. A search recommends a table at 71.000, which loses its steam at 754.475 s too.
- It doesn't need so low a droop. With `droop_percent` 3, `governor_lag_s` 0.6, `turbine_lag_s` 1 and
  143 t/h, the table survives too, and a longer run loses the pressure at 1082.315 s.

**2. A larger boiler turns a survivor into "steam is running out".**
- Input: examples/mill.json with `droop_percent` 1 on both generators, and `--table installed`. It
  survives 6 of 6. Now raise `boiler_max_t_per_h` in "wet bagasse" from 165 to 170.
- Right answer: it still survives. NOTES.md lets an estimate be cautious, but more steam can't be the
  reason that steam runs out. Over an hour, the lowest pressure is 59.8 bar at 170 t/h and 58.9 bar at
  165, against a `min_bar` of 58.
- What it did: "wet bagasse" with no trip `FAILS: steam is running out`, and the exit code is 1. At
  165 t/h, the verdict also comes and goes with `duration_ms`: it survives at 30000 and 32000, and fails
  at 31000 and 33000.

### Known gaps, for the owner to decide
- **The report doesn't say that an interlock kept loads out of the search.** In examples/interlocks.json,
  remove `tables`, make the cane knives essential, and have the shredder stop with the mill tandem. It
  prints `Tested 256 tables, and there are no others` and `NO TESTED TABLE SURVIVES`, without a word on
  why the two largest loads were never tried. This goes with the open question in NOTES.md.
- **The check at 1 ms doesn't cover which loads go.** In examples/mill.json, set 81-2 to 57.83 Hz. The
  installed table costs 175.800 at the default step and 142.800 at 1 ms, with no warning. That happened
  for 5 of 800 settings.
- **A search that is cut short depends on the order of the loads.** Reversing them changed the answer in
  2 of 20 generated mills. One with 34 loads went from 49.470 to 41.850, which 25,000 tables in the first
  order didn't find. The report does say that there are other tables.
- **A run that is too short for a pressure stage gets no hint.** examples/low_steam.json with
  `duration_ms` 30000, the default, prints `NO TESTED TABLE SURVIVES`. Its own table survives at 125000.
- **Hunting isn't reported.** With `droop_percent` 1, "full crush" in examples/interlocks.json still
  swings by 0.7 Hz after an hour, and its row just says "survives".
- **A blackout can exit with 0.** The report warns of it, but a script that reads only the code won't know.

### What else was tried
- 500 random studies with chains, rings, loads at 0 MW and both kinds of stage, against a separate
  Runge-Kutta model that took only the relays' trip times from the report. The shedding lines and their
  order, extremes, Shed MW and disruption agreed in all 399 that ran, and each surviving scenario held for
  20 more minutes. The other 101 were rightly refused for stopping an essential load.
- 85 small searches against running each of their tables alone. Each found the cheapest survivor, or
  rightly found none.
- Odd `stops_with` values, repeated keys, accents and control characters, files that were empty, cut
  short or doubled, no loads, no stages, decimals in `min_bar`, and a full disk. All were handled.
- A search with a chain of 1,000 loads took 14 s, and one table over a whole day took 20 s.

## 2027-01-08, at 06491f7 (a second look)
Two more bugs, both false failures that come from the length of a step. I found no new false "survives".
The code hasn't changed since the review above, so its two bugs are still open.

### Bugs
**1. A search says that every possible table fails, although one survives at 1 ms.**
- Input: examples/mill.json with `min_hz` 58 and `step_ms` 50. Run it with `--max-tables 20000`.
- Right answer: a surviving table, or a refusal that asks for a shorter step. Rule 8 in NOTES.md says
  that a table that I'm told fails does so at 1 ms too, and a long step is accepted only "if it changes
  no verdict". With `step_ms` 5 or 1, the same search finds a survivor at 154.200, and exits with 0.
- What it did: `Tested 16,384 tables, and there are no others` and `NO TESTED TABLE SURVIVES`, exit code 1,
  and no word about the step. README.md warns that the best table may differ at 1 ms, but here the
  engineer is told that no table can save the mill.
- It happens at the default step too, though rarely: in 2 of 266 small mills whose `min_hz` I moved to
  the edge. Take examples/mill.json with only "wet bagasse", no `tables`, `min_hz` 58.19, every
  `breaker_ms` 83, and every load essential but the mill tandem, shredder and centrifuges. None of its
  64 tables survives, but with `step_ms` 1, one does, at 170.800.

**2. A mill whose swings die out is failed for drifting, unless it lists a generator that never runs.**
- Input: examples/mill.json with `droop_percent` 2.5, `governor_lag_s` 0.6 and `turbine_lag_s` 0.4 on both
  generators, and a settled band of 59.2 to 60.8 Hz. Give it just one case, with both generators at 10 MW
  and 40 t/h of process steam. Run it with `--table installed`.
- Right answer: it survives. In a run of an hour at 1 ms, the frequency stays within 59.25 to 60.75 Hz
  from 28 s on. NOTES.md lets the ten further minutes misjudge a swing only within about 0.01 Hz of a
  limit, and this one is 0.07 Hz clear.
- What it did: the trip of TG1 `FAILS: frequency is drifting out of the band`, and the exit code is 1,
  with `step_ms` 1 too. It takes a band of 60 ± 0.84 Hz to pass, where the mill needs ± 0.73.
- Now add a third generator that no case runs: `rated_mva` 5, `inertia_s` 2, `max_mw` 4, `droop_percent` 4,
  `governor_lag_s` 0.02, `turbine_lag_s` 0.3 and `steam_t_per_mwh` 8. Every number in the extremes is the
  same, but the table survives, and the exit code is 0. A stopped machine can't save a mill. It changed a
  scenario's result in 26 of 6,000 mills with random governors, most of them within 0.01 Hz of a limit.

### Known gaps, for the owner to decide
- **The second example fails if it is run for three or four minutes.** examples/low_steam.json with
  `--table proposed` survives with `duration_ms` 150000 or 250000. From 155000 to 245000, "full crush"
  with the trip of TG2 is "drifting out of the band", though it never leaves the band in an hour. At
  180000, a search recommends a table at 77.400 in place of that one at 75.000. NOTES.md allows cautious
  estimates, but the report words them as facts.
- **A boiler that holds a lower pressure for good is "running out".** In examples/mill.json, give "wet
  bagasse" 155 t/h. The pressure levels off at 62.1 bar, against a `min_bar` of 58, but none of the 16,384
  tables survives. The installed one still fails in a run of an hour, and survives in one of four hours.
- **A load that takes only steam can't be shed, and the report says that it was.** In
  examples/low_steam.json, move the distillery's 25 t/h to a new load, "evaporators", at 0 MW, and put
  that on 63-1 instead. The timeline has `relay 63-1 sheds evaporators, 0.000 MW`, but no steam is freed,
  and the table fails. At 0.001 MW it survives. NOTES.md has that rule, but the command gives
  no warning.
- **One quick governor slows a whole search, even if it never runs.** Adding bug 2's stopped generator to
  examples/mill.json takes the search from 4 s to 29 s. With `step_ms` 1, giving TG1 a `governor_lag_s`
  of 0.005 takes it from 11 s to 150 s.

### What else was tried
- 600 variants of the three examples, with late trips, idling generators, and delays of 0, 1 and 83 ms.
  In the 598 that were accepted, each timeline kept to its delays and breaker times. The results didn't
  change when the lists were shuffled, the mill was scaled to 50 Hz, or each case was entered twice.
- Searches of examples/low_steam.json without its table, with each load that can be shed split into as
  many as four. All found a survivor. The first mill in test/large.sh took 91 s at the default budget.
- A byte order mark, CRLF, Latin-1, UTF-16, a folder, a link, a loop of links, a pipe, odd spellings of
  numbers, nulls, a key repeated through an escape, and bad flags. Each was read or clearly refused.
