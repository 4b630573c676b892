# Notes

## Open questions
None.

## Rules that must always hold
1. A relay trips only after its own quantity, frequency or pressure, has stayed below its setting for
   its whole delay. Those of its stage's loads that are left go one breaker time later.
2. No load is shed twice, even if it is on two stages. Its megawatts, steam and disruption count once.
3. A load that I marked essential is never listed or shed, by a stage of either kind or by an interlock.
4. Once a running load has been shed, no load that stops with it is still running. A load that the table
   doesn't list goes only in the step when the load that it stops with goes.
5. Every operating case is tried alone, and with the trip of each generator that runs in it.
6. A scenario that loses steam pressure fails, even if the frequency recovers.
7. A scenario that survives meets no trouble for ten more minutes, nor until its pressure has stopped
   falling. One fails for trouble after its run only if it would really meet that trouble, or its
   pressure is still falling after an hour.
8. The table that I'm given survives every scenario but the blackouts, and no tested table that survives
   is less disruptive. If none survives, I'm told so. A report's exit code is 0 only if its table survives.
9. If I'm told that a table survives, that it fails, or that no tested table survives, the same is true
   in steps of 1 ms.

## Other rules
The study:
- A study is refused if it has an unknown or repeated field or name, a table with a load twice on one
  kind of stage, a `stops_with` that names an unknown load or its own, a negative steam flow, a case that
  the generators or the boiler couldn't hold before the grid is lost, or a case whose running loads,
  essential ones too, take more steam than its process steam.
- It is refused if its step is longer than a quarter of the quickest response of the boiler or of a
  generator, even one that no case runs.
- It is refused unless its generator trip comes before the last `settled_for_ms`, both as the times are
  entered and as they are rounded.
- A case's `boiler_max_t_per_h` takes the place of the boiler's `max_t_per_h`, even if it is higher.
- Process steam, and a load's part of it, is the flow at `setpoint_bar`.
- A generator that a case lists at 0 MW is running. A load at 0 MW is stopped: it adds no inertia, and
  takes no steam, whatever `load_steam_t_per_h` gives it.

A run:
- Relays read their quantity once a step. The trip time and the duration are rounded up to whole steps.
- `settled_for_ms` isn't rounded. Every reading in that time has to be in the band, including one that
  is exactly that long before the end.
- A reading exactly at a relay's setting isn't below it, and one exactly at a limit is within it.
- A relay resets at once when its quantity recovers. Once it has tripped, its breakers open anyway.
- A stage sheds its own loads, then those that stop directly with them, in the study's order, then those
  that stop with those, and so on. Only then does the next stage open.
- A run ends when the generators trip on frequency, but goes on after steam pressure is lost.
- When a run ends, a stage that has tripped but hasn't opened its breakers is still timing, and a load at
  0 MW hasn't gone unless a stage has shed it.
- The time after a run is followed in steps of its own, whatever `step_ms` is. Only a swing that comes
  within about 0.01 Hz of a limit there may be judged either way.

The search and the report:
- The engineer's own tables are tested first, even beyond `--max-tables`.
- Between survivors of equal disruption, the table with fewer listings wins, and then the one that was
  tested first. A load on two stages is two listings.
- If no table survives, the one shown fails the fewest scenarios, and among those keeps the frequency
  nearest to nominal in the ones that it fails.
- A stage with no loads is out of service, and isn't in the timeline. One whose loads have all been shed
  stays in it.
- A timeline gives `min_bar` with decimals only if it has them.
