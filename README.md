# Sugar Mill Islanding

Simulates frequency and steam pressure in the seconds after a mill loses the grid, and finds which
loads its relays must shed to keep the generators running.

Each operating case is run with the loss of the grid alone, and again with the trip of each running
generator. The command searches for one shedding table that survives all those scenarios, and prints
the least disruptive one that it tested, the frequency extremes and a relay timeline for each.

    stet build                                      # writes tmp/main
    tmp/main examples/mill.json                     # searches up to 5,000 tables, in a few seconds
    tmp/main examples/mill.json --max-tables 20000  # enough to test all of this mill's
    tmp/main examples/mill.json --table installed   # tests only your own table

The first search begins:

    Tested 5,000 tables. There are others, which a larger --max-tables would try.
    Your table "installed" survives 6 of 6 scenarios, with a disruption of 142.800.

    The least disruptive tested table that survives
      Stage     Below   Delay  Breaker  Sheds
      81-1   59.00 Hz  100 ms    60 ms  irrigation
      81-2   58.30 Hz  100 ms    60 ms  -
      81-3   57.60 Hz  100 ms    60 ms  shredder, distillery

    This table survives 6 of 6 scenarios, with a disruption of 62.200.

*Disruption* is the megawatts shed, each times its load's weight, added up over the scenarios. The
exit code is 0 if the printed table survives, 1 if it doesn't, and 2 for a mistake in the input or a
report that couldn't be written. A closed pipe ends the command quietly, with 141.

## Shedding on low steam pressure
A boiler that is too small can lose its pressure while the frequency stays good. A stage with
`below_bar` reads the pressure, and a load with `steam_t_per_h` frees that much of the process steam
when any stage sheds it. Stages act only within `duration_ms`, and pressure takes minutes to fall, so
**pressure stages need a longer `duration_ms`**, which makes a search slower.

[examples/low_steam.json](examples/low_steam.json) is the same mill, run for five minutes, with a
boiler that makes only 145 t/h on wet bagasse. A pressure stage saves it, by dropping the distillery
and its 25 t/h after 124 s. `tmp/main examples/low_steam.json --table proposed` begins:

    Table "proposed"
      Stage      Below    Delay  Breaker  Sheds
      81-1    59.00 Hz   100 ms    60 ms  irrigation
      81-2    58.30 Hz   100 ms    60 ms  distillery
      81-3    57.60 Hz   100 ms    60 ms  shredder
      63-1   63.00 bar  2000 ms    60 ms  distillery

    This table survives 6 of 6 scenarios, with a disruption of 75.000.

A load may be on one frequency stage and one pressure stage, and the search chooses both. The load
goes with the stage whose breakers open first, and in the same step with the earlier in the study.

## Interlocked loads
A load with `stops_with` is shed in the same step as the load that it names, whether or not the table
lists it, and counts like any other shed load. That works one way, and carries on down a chain or
round a ring. A load at 0 MW in a case has no part in interlocks there.

[examples/interlocks.json](examples/interlocks.json) is the first mill, with cane knives that stop with
the shredder, and vinasse pumps that stop with the distillery. They raise its table's cost from 68.600
to 96.800, and a search finds one that costs 71.000. With `--table proposed`, a timeline has:

    1.120 s  relay 81-3 sheds shredder, 3.700 MW
    1.120 s  cane knives stops with shredder, 1.800 MW

**No table may list a load that would take an essential load with it** in any case. The search leaves
such a load out, and a study whose own table lists it is refused.

## The study file
Start from a copy of [examples/mill.json](examples/mill.json), whose numbers are made up. A field is
required unless a default is shown in brackets. Each item of a list also has a `name`.

| Where | Fields |
|-|-|
| top level | `nominal_hz` (60), `duration_ms` (30000), `step_ms` (5), and `generator_trip_ms` (0), the time from losing the grid to losing the generator |
| `limits` | `min_hz` and `max_hz`, where the generators trip; `settled_min_hz`, `settled_max_hz` and `settled_for_ms` (2000), the band to end in; `min_bar` |
| `boiler` | `setpoint_bar`, `relief_bar`, `storage_kg_per_bar`, `firing_lag_s`, `max_t_per_h` |
| `generators` | `rated_mva`, `inertia_s` (H, on that rating), `max_mw`, `droop_percent` (on `max_mw`), `governor_lag_s`, `turbine_lag_s`, `steam_t_per_mwh` |
| `loads` | `mw`, `essential`, `weight` (1), `inertia_s` (0; the motors' H, on `mw`), `steam_t_per_h` (0; its part of the process steam), `stops_with` (none; another load's name), and `speed_exponent` (1): 0 for constant power, 1 for constant torque, up to 3 for fans and pumps |
| `stages` | either `below_hz` or `below_bar`, which is between `min_bar` and `setpoint_bar`; `delay_ms`, `breaker_ms` |
| `cases` | `generation_mw` for each running generator, `process_steam_t_per_h`, `load_mw` and `load_steam_t_per_h` for any load that differs from its `mw` or `steam_t_per_h`, `boiler_max_t_per_h` (the boiler's) |
| `tables` (none) | your own tables: `shed` lists the loads of each stage |

## What survives
A scenario fails if the pressure ever falls below `min_bar`, if the frequency ever leaves `min_hz` to
`max_hz`, or if it isn't in the settled band for the last `settled_for_ms`.

If it hasn't failed within its run, but a stage is still timing at the end, it fails for that, whatever
its steam is doing. Otherwise it is followed past the end, with no stage acting. That time isn't in the
extremes or the timeline.
- The first trouble that it meets fails it, and gives the reason: the pressure below `min_bar`, the
  frequency outside the settled band, or a stage picking up. A tie goes by that order.
- It survives at the end of the first minute, from the tenth after the run, in which its pressure isn't
  falling. *Falling* means that the minute's lowest pressure is more than 0.005 bar below the previous
  minute's lowest. So a boiler that levels off above `min_bar` survives.
- If the pressure is still falling in the sixtieth minute, it fails with `steam is running out`.

**Trouble that comes after the following stops is unseen, and a pressure that takes over an hour to
level off fails.** A longer `duration_ms` looks further ahead. A search takes several times as long if
the governors never stop hunting, since every swing is followed.

A stage whose loads have all been shed never fails a scenario by timing or by picking up.

A long `step_ms` makes the relays late. So the printed table, and in a search each of your own, is
run again in steps of 1 ms. If it survives at one step and fails at the other, the study is refused,
and needs a shorter `step_ms`. A search that finds no survivor runs every tested table again at 1 ms,
which takes longer, and is refused if any of them then survives. The numbers in a report all come from
your own step.

The trip of a case's only generator is shown as a blackout, and isn't held against any table.

## The model
All rotors turn together at speed ω, as a fraction of nominal. E is the sum of H times rating for the
connected generators and motors, and p is the pressure as a fraction of the setpoint.

- **Rotors:** 2 E ω dω/dt = shaft power − Σ load × ω^exponent.
- **Governors:** each valve follows its droop line through one lag, from shut to wide open. Shaft
  power follows valve × p through a second lag. Nothing resets the frequency to nominal.
- **Steam:** storage × d(bar)/dt = steam made − steam drawn. The turbines and the process draw in
  proportion to p. The firing follows the draw and corrects the pressure, through its lag and up to
  its maximum. Safety valves hold the pressure at `relief_bar`. Shedding a running load takes its
  steam out of the process steam.

It leaves out voltage, motor stalling, drum level and the exhaust steam header. Use it to screen
tables, ahead of a full protection study.

## What is proved, and what is tested
A *run* is one scenario under one table, up to `duration_ms`. A *reading* is its frequency and pressure
at one step.

Proved, for every study:
- **Reading.** A study that is accepted has every case in the file, each with the numbers entered for
  it, and the file's times, `nominal_hz`, limits, boiler, generators, loads and stages. Each of your
  own tables has just the loads that you listed, on the stages where you listed them.
- **Relays.** A relay trips only after the frequency or pressure that it reads has stayed below its
  setting for its whole delay. Exactly one breaker time after that first happens, its stage's remaining
  loads go, unless the run has ended. Both times are rounded up to whole steps. No load is shed twice,
  even if it is on two stages.
- **Interlocks.** Once a running load has been shed, no load that stops with it is still running. A load
  goes only by a stage that lists it, or in the same step as the load that it stops with. An interlock
  does nothing in a case where either load is at 0 MW.
- **Essential loads.** A load that the study file marks essential is in no table that is read,
  searched, run or handed to the report, and no run sheds it, even through an interlock.
- **What is connected.** The model disconnects a load when its breaker opens, and the scenario's
  generator at the trip time, and nothing else. The trip comes before the last `settled_for_ms`.
- **Steam.** At each step, the process steam is the case's, less the steam of each running load that
  has been shed, taken off once.
- **Surviving.** A run that survives has a reading for every step to its end. None is below `min_bar`
  or outside `min_hz` to `max_hz`, and none in the last `settled_for_ms` is outside the settled band.
- **After the run.** A scenario that survives was followed for at least ten whole minutes, and until its
  pressure stopped falling. In the path that was worked out for that time, it never went below `min_bar`
  or left the settled band. A scenario fails for trouble after its run only if that path meets some
  before the following should stop, or its pressure is still falling in the sixtieth minute. The path's
  accuracy, and finding the stages that could still pick up, are only tested.
- **Extremes.** A run's lowest and highest frequency and lowest pressure are those of its readings.
  Until a collapse, each reading is the model's own frequency and pressure at that step.
- **Scores.** Each tested table is run once on every case alone, and once with the trip of each
  running generator, except a trip that leaves no generator running. Its failures and its disruption
  are added up over just those runs, with each case's own megawatts.
- **The choice.** If any tested table survives, the chosen one does, and no tested survivor has a
  lower disruption. No tested table fails fewer scenarios. Your own tables are always among those
  that a search tests. The report describes the chosen one, or the one that `--table` names.
- **The exit code.** Once the report is printed, the code is 0 if the table that it describes
  survives every scenario but the blackouts, and 1 if it doesn't. A study that is refused gives 2.

Checked each time the command runs:
- **The step.** The printed table, and in a search each of your own, is run again at 1 ms. It is proved
  that you get no report if a table survives at one step and fails at the other, and that if you're
  told that no tested table survives, none does at 1 ms. Only the whole table's verdict is compared, so
  the loads shed, the disruption and the best table may differ at 1 ms.

The proofs are about commands that finish, so they don't rule out a crash. Indexes and sums that the
compiler couldn't prove safe are checked as the command runs.

Only tested:
- The physics, and setting it up from the study's numbers: against results worked out by hand, and to
  0.01 Hz and 0.01 bar against a separate Runge-Kutta model of a small mill, at 50 and 60 Hz and with
  a case's `load_mw`, loads that free steam and interlocks. That is at the default step, and the model
  opens each stage when the run did, so it leaves out the error in the relays' timing. Nothing has been
  compared with a real mill.
- Which stage sheds a load when the breakers of both its stages open in the same step.
- The order in which interlocked loads go within a step, and that an interlock keeps a load out of the
  tables only if it really would stop an essential one.
- The defaults, and which files are accepted.
- That a run fails only for a good reason, and which reason is given.
- The time after a run. Verdicts and reasons are compared with runs that go on for up to an hour, and
  swings with ten minutes at 1 ms, to 0.01 Hz. Both include governors that hunt. That time starts from
  where the run ended, so it inherits any error from a long `step_ms`.
- That a generator that no case runs changes no result.
- The report's text: its names, numbers, verdict lines and timelines.
- How ties between tables are broken, and that a search with enough budget tests every table. One
  that is cut short may miss a better table.
