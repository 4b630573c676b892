# Notes

## Open questions
- **What is "least disruptive"?** SPEC.md doesn't say. Here it is the megawatts that a table really
  sheds, each times its load's weight, added up over all scenarios.
- **Should the trip of a case's only generator count?** No table can survive it, so counting it
  would leave such a mill with no answer. It is reported as a blackout, and left out of the choice.
- **One table, or one for each case?** Relays have one set of settings, so one table has to survive
  every case.

## Rules that must always hold
1. A relay trips only after the frequency has stayed below its setting for its whole delay.
2. No load is shed twice.
3. A load that I marked essential is never in a shedding table, and is never shed.
4. A scenario that loses steam pressure fails, even if the frequency recovers.
5. The table that I'm given survives every scenario, and no tested table that survives is less
   disruptive. If none survives, I'm told so.
6. Every operating case is tried alone, and with the trip of each generator that runs in it.
