# Notes

## Open questions
- **What is "least disruptive"?** SPEC.md doesn't say. Here it is the megawatts that a table really
  sheds, each times its load's weight, added up over all scenarios.
- **Should the trip of a case's only generator count?** No table can survive it, so counting it
  would leave such a mill with no answer. It is reported as a blackout, and left out of the choice and
  the exit code, so a mill with a blackout can exit with 0.
- **One table, or one for each case?** Relays have one set of settings, so one table has to survive
  every case.
- **Should an estimate of trouble after the end fail a scenario?** It does, and can be a false alarm.
  With the example's `boiler_max_t_per_h` at 156, no table survives, as "steam is running out". Yet a
  day's run levels off at 63.6 bar, against a limit of 58, because the process then gets less steam.
  Governors that hunt can raise the same alarm at full pressure, if the run ends as the valves swing
  open. The alternative is to fail only what is simulated, which would miss a loss after ten minutes.
- **Should a mill whose governors hunt inside the settled band survive?** It can, even if the swings
  never die out. The alternative is a limit on the swing, which SPEC.md doesn't give.
- **Is ten minutes past the end long enough?** A slow boiler can undershoot later than that, which
  matters if `min_bar` is close to the setpoint. Only a longer `duration_ms` shows it.
- **Should a long step be refused even when it changes no verdict?** It is accepted, and makes the
  relays late. At 50 ms, a lowest frequency can be 0.2 Hz too low, the timeline can show one stage too
  many, and the search can pass over a better table. A limit would refuse some sound studies too.

## Rules that must always hold
1. A relay trips only after the frequency has stayed below its setting for its whole delay. Its
   stage's loads go one breaker time later.
2. No load is shed twice.
3. A load that I marked essential is never in a shedding table, and is never shed.
4. A scenario that loses steam pressure fails, even if the frequency recovers.
5. The table that I'm given survives every scenario, and no tested table that survives is less
   disruptive. If none survives, I'm told so.
6. Every operating case is tried alone, and with the trip of each generator that runs in it.
7. A report's exit code is 0 only if its table survives every scenario but the blackouts.
8. If I'm told that a table survives, or that it fails, it does so in steps of 1 ms too.

## Other rules
- The search chooses which loads go on which stage. It never changes a stage's settings.
- Between survivors of equal disruption, the table with fewer loads wins, and then the one that was
  tested first. The engineer's own tables are tested first, even beyond `--max-tables`.
- If no table survives, the one shown fails the fewest scenarios, and among those keeps the
  frequency nearest to nominal in the ones that it fails.
- Relays read the frequency once a step. Delays, breaker times, the trip time and the duration are
  rounded up to whole steps.
- `settled_for_ms` isn't rounded. Every reading in that time has to be in the band, including one
  that is exactly that long before the end.
- A study is refused unless its generator trip comes before that time, both as the times are entered
  and as they are rounded.
- A reading exactly at a relay's setting isn't below it, and one exactly at a limit is within it.
- A relay resets at once when the frequency recovers. Once it has tripped, its breakers open anyway.
- A stage with no loads is out of service, and isn't in the timeline.
- The ten minutes after a run are stepped at the longest `step_ms` that the study would accept, so a
  swing that comes within about 0.01 Hz of a limit there may be judged either way.
- A run ends when the generators trip on frequency, but goes on after steam pressure is lost.
- A case's `boiler_max_t_per_h` takes the place of the boiler's `max_t_per_h`, even if it is higher.
- A generator that a case lists at 0 MW is running. A load at 0 MW is stopped, and adds no inertia.
- A study is refused if it has an unknown or repeated field or name, a table with an essential or
  repeated load, a case that the generators or the boiler couldn't hold before the grid is lost, or a
  step longer than a quarter of the quickest response of a generator or the boiler.
