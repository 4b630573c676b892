# Sugar Mill Islanding

A sugar mill that makes its own steam and electricity has to keep its generators running when it
suddenly loses the grid. This command helps the mill's engineer to choose which loads the relays should
shed. It simulates the frequency and the steam pressure in the seconds after the loss.

You describe the mill in a *study* file, with its operating *cases* and its relay *stages*. Each case is
run with the loss of the grid alone, and again with the trip of each running generator. Each of those
is a *scenario*. A *table* says which loads each stage sheds. The command searches for one table that
survives every scenario, and prints the least disruptive one that it tested.

## Running it
Build the command, and search the example mill. The search takes a few seconds.

    stet build
    tmp/main examples/mill.json

The report begins like this, and goes on to give each scenario's extremes and its relay timeline.

    Tested 5,000 tables. There are others, which a larger --max-tables would try.
    Your table "installed" survives 6 of 6 scenarios, with a disruption of 142.800.

    The least disruptive tested table that survives
      Stage     Below   Delay  Breaker  Sheds
      81-1   59.00 Hz  100 ms    60 ms  irrigation
      81-2   58.30 Hz  100 ms    60 ms  -
      81-3   57.60 Hz  100 ms    60 ms  shredder, distillery

    This table survives 6 of 6 scenarios, with a disruption of 62.200.

*Disruption* is the megawatts that are really shed, each times its load's weight, added up over the
scenarios. Steam has no part in it. The search chooses the loads, and never changes a stage's settings.

The first command below has a budget large enough to test all of this mill's tables. The second tests
only a table of your own from the study, and doesn't search.

    tmp/main examples/mill.json --max-tables 20000
    tmp/main examples/mill.json --table installed

The exit code is 0 if the printed table survives, 1 if it doesn't, and 2 for a mistake in the input or a
report that couldn't be written. A closed pipe ends the command quietly, with 141.

## The study file
A study is a JSON file. Start from a copy of [examples/mill.json](examples/mill.json), whose numbers are
made up. A field is required unless a default is shown in brackets. Each item of a list also has a `name`.

| Where | Fields |
|-|-|
| top level | `nominal_hz` (60), `duration_ms` (30000), `step_ms` (5), and `generator_trip_ms` (0), the time from losing the grid to losing the generator |
| `limits` | `min_hz` and `max_hz`, where the generators trip; `settled_min_hz`, `settled_max_hz` and `settled_for_ms` (2000), the band to end in; `min_bar` |
| `boiler` | `setpoint_bar`, `relief_bar`, `storage_kg_per_bar`, `firing_lag_s`, `max_t_per_h` |
| `generators` | `rated_mva`, `inertia_s` (H, on that rating), `max_mw`, `droop_percent` (on `max_mw`), `governor_lag_s`, `turbine_lag_s`, `steam_t_per_mwh` |
| `loads` | `mw`, `essential`, `weight` (1), `inertia_s` (0; the motors' H, on `mw`), `steam_t_per_h` (0; its part of the process steam), `stops_with` (none; another load's name), and `speed_exponent` (1): 0 for constant power, 1 for constant torque, up to 3 for fans and pumps |
| `stages` | either `below_hz` or `below_bar`, which is above `min_bar` and below `setpoint_bar`; `delay_ms`, `breaker_ms` |
| `cases` | `generation_mw` for each running generator, `process_steam_t_per_h`, `load_mw` and `load_steam_t_per_h` for any load that differs from its `mw` or `steam_t_per_h`, `boiler_max_t_per_h` (the boiler's) |
| `tables` (none) | your own tables: `shed` lists the loads of each stage |

### Shedding on low steam pressure
A boiler that is too small can lose its pressure while the frequency stays good. A stage with
`below_bar` reads the pressure, and a load with `steam_t_per_h` frees that much of the process steam
when any stage sheds it. Stages act only within `duration_ms`, and pressure takes minutes to fall, so
**pressure stages need a longer `duration_ms`**, which makes a search slower.

[examples/low_steam.json](examples/low_steam.json) is the same mill, run for five minutes, with a
boiler that makes only 145 t/h on wet bagasse. A pressure stage saves it, by dropping the distillery
and its 25 t/h after 124 s. The report from `tmp/main examples/low_steam.json --table proposed` begins:

    Table "proposed"
      Stage      Below    Delay  Breaker  Sheds
      81-1    59.00 Hz   100 ms    60 ms  irrigation
      81-2    58.30 Hz   100 ms    60 ms  distillery
      81-3    57.60 Hz   100 ms    60 ms  shredder
      63-1   63.00 bar  2000 ms    60 ms  distillery

    This table survives 6 of 6 scenarios, with a disruption of 75.000.

A load may be on one frequency stage, one pressure stage, both or neither, and the search chooses
among those. The load goes with the stage whose breakers open first. If both open in the same step, it
goes with the one that comes first in the study.

### Interlocked loads
A load with `stops_with` is shed in the same step as the load that it names, whether or not the table
lists it, and counts in every way like any other shed load. That works one way, and carries on down a
chain or round a ring. A load at 0 MW in a case has no part in interlocks there.

[examples/interlocks.json](examples/interlocks.json) is the first mill, with cane knives that stop with
the shredder, and vinasse pumps that stop with the distillery. It has a table of its own, "proposed",
whose disruption is 96.800 with the interlocks and would be 68.600 without them. A search finds a table
with a disruption of 71.000. The table's rows don't show the interlocked loads, but the timelines do. In
the report from `tmp/main examples/interlocks.json --table proposed`, one has these lines:

    1.120 s  relay 81-3 sheds shredder, 3.700 MW
    1.120 s  cane knives stops with shredder, 1.800 MW

A load is *barred* if it is essential, or if it would take an essential load with it in any case. **No
table may list a barred load.** The search leaves it out, and a study whose own table lists it is refused.

## What survives
A scenario fails if the pressure ever falls below `min_bar`, if the frequency ever leaves `min_hz` to
`max_hz`, or if it isn't in the settled band for the last `settled_for_ms`.

If it hasn't failed within its run, but a stage is still timing at the end, it fails for that, whatever
its steam is doing. Otherwise it is followed past the end, with no stage acting. That time isn't in the
extremes or the timeline.
- The first trouble that it meets fails it, and gives the reason: the pressure below `min_bar`, the
  frequency outside the settled band, or a stage picking up. A tie goes by that order.
- It survives at the end of the first minute, from the tenth after the run, in which its pressure isn't
  falling. *Falling* means that the minute's lowest pressure is more than 0.005 bar below the previous
  minute's lowest. So a boiler that levels off above `min_bar` survives.
- If the pressure is still falling in the sixtieth minute, it fails with `steam is running out`.

A stage whose loads have all been shed never fails a scenario by timing or by picking up.

The trip of a case's only generator is shown as a blackout, and isn't held against any table.

A long `step_ms` makes the relays late. So the printed table, and in a search each of your own, is
run again in steps of 1 ms. If it survives at one step and fails at the other, the study is refused,
and needs a shorter `step_ms`. A search that finds no survivor runs every tested table again at 1 ms,
which takes longer, and is refused if any of them then survives. A long step that changes none of those
verdicts is accepted, and the numbers in the report all come from that step.

## The model
All rotors turn together at speed ω, as a fraction of nominal. E is the sum of H times rating for the
connected generators and motors, and p is the pressure as a fraction of the setpoint.

- **Rotors:** 2 E ω dω/dt = shaft power − Σ load × ω^exponent.
- **Governors:** each valve follows its droop line through one lag, from shut to wide open. Shaft
  power follows valve × p through a second lag. Nothing resets the frequency to nominal.
- **Steam:** storage × d(bar)/dt = steam made − steam drawn. The turbines and the process draw in
  proportion to p. The firing follows the draw and corrects the pressure, through its lag and up to
  its maximum. Safety valves hold the pressure at `relief_bar`. Shedding a running load takes its
  steam out of the process steam.

## Limits
Use this to screen tables, ahead of a full protection study.
- The model leaves out voltage, motor stalling, drum level and the exhaust steam header.
- **The chosen table may have no margin.** The one chosen for examples/mill.json fails if every load is
  1% heavier, so enter heavier loads as further cases.
- **Trouble that comes after the following stops is unseen, and a pressure that takes over an hour to
  level off fails.** A longer `duration_ms` looks further ahead.
- A search that is cut short may miss a better table, and its answer can depend on the order of the loads.
- A search doesn't name the loads that it left out for an essential load's sake.
- Governors that hunt inside the settled band aren't reported, and the scenario can survive even if its
  swings never die out. A search of such a mill takes several times as long, since every swing is followed.
- A study with a blackout can exit with 0. Only the report warns of it.
- A load at 0 MW frees no steam when it is shed.

## What is proved, and what is tested
A *run* is one scenario under one table, up to `duration_ms`. A *reading* is its frequency and pressure
at one step.

These rules are proved for every study.
- **Reading.** A study that is accepted has every case in the file, each with the numbers entered for
  it, and the file's times, `nominal_hz`, limits, boiler, generators, loads and stages. Each of your
  own tables has just the loads that you listed, on the stages where you listed them.
- **Relays.** A relay trips only after the frequency or pressure that it reads has stayed below its
  setting for its whole delay. Exactly one breaker time after that first happens, its stage's remaining
  loads go, unless the run has ended. Both times are rounded up to whole steps. No load is shed twice,
  even if it is on two stages.
- **Interlocks.** Once a running load has been shed, no load that stops with it is still running. A load
  goes only by a stage that lists it, or in the same step as the load that it stops with. An interlock
  does nothing in a case where either load is at 0 MW.
- **Essential loads.** A load that the study file marks essential is in no table that is read,
  searched, run or handed to the report, and no run sheds it, even through an interlock.
- **What is connected.** The model disconnects a load when its breaker opens, and the scenario's
  generator at the trip time, and nothing else. The trip comes before the last `settled_for_ms`.
- **Steam.** At each step, the process steam is the case's, less the steam of each running load that
  has been shed, taken off once.
- **Surviving.** A run that survives has a reading for every step to its end. None is below `min_bar`
  or outside `min_hz` to `max_hz`, and none in the last `settled_for_ms` is outside the settled band.
- **After the run.** A scenario that survives was followed for at least ten whole minutes, and until its
  pressure stopped falling. In the path that was worked out for that time, it never went below `min_bar`
  or left the settled band. A scenario fails for trouble after its run only if that path meets some
  before the following should stop, or its pressure is still falling in the sixtieth minute. The path's
  accuracy, and finding the stages that could still pick up, are only tested.
- **Extremes.** A run's lowest and highest frequency and lowest pressure are those of its readings.
  Until a collapse, each reading is the model's own frequency and pressure at that step.
- **Scores.** Each tested table is run once on every case alone, and once with the trip of each
  running generator, except a trip that leaves no generator running. Its failures and its disruption
  are added up over just those runs, with each case's own megawatts.
- **The choice.** If any tested table survives, the chosen one does, and no tested survivor has a
  lower disruption. No tested table fails fewer scenarios. Your own tables are always among those
  that a search tests. The report describes the chosen one, or the one that `--table` names.
- **The exit code.** Once the report is printed, the code is 0 if the table that it describes
  survives every scenario but the blackouts, and 1 if it doesn't. A study that is refused gives 2.

One rule is checked each time the command runs.
- **The step.** The printed table, and in a search each of your own, is run again at 1 ms, unless
  that is already the study's step. It is proved that you get no report if one of those tables survives
  at one step and fails at the other, and that if you're told that no tested table survives, none does
  at 1 ms. Only the whole table's verdict is compared, so the loads shed, the disruption and the best
  table may differ at 1 ms.

The proofs are about commands that finish, so they don't rule out a crash. Indexes and sums that the
compiler couldn't prove safe are checked as the command runs.

The rest is only tested.
- **The physics,** and setting it up from the study's numbers, are compared with results worked out by
  hand. They also agree to 0.01 Hz and 0.01 bar with a separate Runge-Kutta model of a small mill, at 50
  and 60 Hz and with a case's `load_mw`, loads that free steam and interlocks. That is at the default
  step, and the model opens each stage when the run did, so it leaves out the error in the relays'
  timing. Nothing has been compared with a real mill.
- **The time after a run** has its verdicts and reasons compared with runs that go on for up to an hour,
  and its swings with ten minutes at 1 ms, to 0.01 Hz. Both include governors that hunt. That time starts
  from where the run ended, so it inherits any error from a long `step_ms`.
- **Failures.** Tests check that a run fails only for a good reason, and which reason is given.
- **Shedding.** Tests check which stage sheds a load when the breakers of both its stages open in the
  same step, the order in which interlocked loads go within a step, and that an interlock bars a load
  only if it really would stop an essential one.
- **The study file.** Tests check the defaults, which files are accepted, and that a generator that no
  case runs changes no result.
- **The search.** Tests check how ties between tables are broken, and that a search with enough budget
  tests every table.
- **The report.** Tests check its names, numbers, verdict lines and timelines.
