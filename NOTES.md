# Notes

## Open questions
None.

## Rules that must always hold
1. A relay trips only after its own quantity, frequency or pressure, has stayed below its setting for
   its whole delay. Those of its stage's loads that are left go one breaker time later.
2. No load is shed twice, even if it is on two stages. Its megawatts, steam and disruption count once.
3. A load that I marked essential is never listed or shed, by a stage of either kind or by an interlock.
4. A scenario that loses steam pressure fails, even if the frequency recovers.
5. The table that I'm given survives every scenario, and no tested table that survives is less
   disruptive. If none survives, I'm told so.
6. Every operating case is tried alone, and with the trip of each generator that runs in it.
7. A report's exit code is 0 only if its table survives every scenario but the blackouts.
8. If I'm told that a table survives, or that it fails, it does so in steps of 1 ms too.
9. Once a running load has been shed, no load that stops with it is still running.
10. A load that the table doesn't list goes only in the step when the load that it stops with goes.
11. A scenario that survives meets no trouble for ten more minutes, nor until its pressure has stopped
    falling.
12. A scenario fails for trouble after its run only if it would really meet that trouble, or its
    pressure is still falling after an hour.
13. If I'm told that no tested table survives, none of them survives at 1 ms.

## Other rules
- Disruption is the megawatts that a table really sheds, each times its load's weight, added up over
  all scenarios. Steam has no part in it.
- The trip of a case's only generator is reported as a blackout, and left out of the choice and the
  exit code, so a mill with a blackout can exit with 0.
- One table has to survive every case.
- A mill whose governors hunt inside the settled band can survive, even if the swings never die out.
- A long step is accepted if it changes no verdict, although it makes the relays late.
- A stage gives exactly one of `below_hz` and `below_bar`. `below_bar` is above `min_bar` and below
  `setpoint_bar`, and can't equal either.
- A load's steam is part of its case's process steam, which falls by that much when the load is shed.
  Like the rest of the process steam, it is the flow at `setpoint_bar`.
- In each case, the steam of the running loads, essential ones too, is at most the process steam.
- A table may list a load on one frequency stage and one pressure stage. It goes with the stage whose
  breakers open first, and in the same step with the one that comes first in the study.
- A load's `stops_with` names one other load. An interlock works one way, carries on down a chain, and
  may be part of a ring. A load that has already gone is left alone.
- A load that stops with another counts as shed in every way: its megawatts, inertia and steam, the
  disruption at its own weight, and having gone at the end of a run. A table's rows don't show it.
- A load at 0 MW in a case neither stops with another there, nor takes another with it.
- A stage sheds its own loads, then those that stop directly with them, in the study's order, then those
  that stop with those, and so on. Only then does the next stage open.
- A timeline gives `min_bar` with decimals only if it has them.
- A stage whose loads have all been shed stays in the timeline, but doesn't fail a scenario by timing
  at the end or picking up after it. A load at 0 MW hasn't gone until a stage sheds it.
- A stage that has tripped, but whose breakers haven't opened when the run ends, is still timing.
- The search chooses each load's frequency stage and pressure stage, either of which may be none. It
  never changes a stage's settings.
- Between survivors of equal disruption, the table with fewer listings wins, and then the one that was
  tested first. A load on two stages is two listings. The engineer's own tables are tested first, even
  beyond `--max-tables`.
- If no table survives, the one shown fails the fewest scenarios, and among those keeps the
  frequency nearest to nominal in the ones that it fails.
- Relays read their quantity once a step. Delays, breaker times, the trip time and the duration are
  rounded up to whole steps.
- `settled_for_ms` isn't rounded. Every reading in that time has to be in the band, including one
  that is exactly that long before the end.
- A study is refused unless its generator trip comes before that time, both as the times are entered
  and as they are rounded.
- A reading exactly at a relay's setting isn't below it, and one exactly at a limit is within it.
- A relay resets at once when its quantity recovers. Once it has tripped, its breakers open anyway.
- A stage with no loads is out of service, and isn't in the timeline.
- The time after a run is followed in steps of its own, whatever `step_ms` is. Only a swing that comes
  within about 0.01 Hz of a limit there may be judged either way.
- In an accepted study, a generator that no case runs changes no result. It still limits `step_ms`.
- A run ends when the generators trip on frequency, but goes on after steam pressure is lost.
- A case's `boiler_max_t_per_h` takes the place of the boiler's `max_t_per_h`, even if it is higher.
- A generator that a case lists at 0 MW is running. A load at 0 MW is stopped: it adds no inertia,
  and takes and frees no steam, whatever `load_steam_t_per_h` gives it.
- A study is refused if it has an unknown or repeated field or name, a table with an essential
  load or with a load twice on one kind of stage, a `stops_with` that names an unknown load or its own,
  a negative steam flow, a case that the generators or the boiler couldn't hold before the grid is
  lost, or a step longer than a quarter of the quickest response of a generator or the boiler.
