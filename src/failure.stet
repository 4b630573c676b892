// Why a scenario fails.

pub type Failure =
  | steam_lost(ms: Int)
  | underfrequency(ms: Int)
  | overfrequency(ms: Int)
  | unsettled          // It was outside the settled band in the last `settled_for_ms`.
  | steam_running_out  // After the run, the pressure goes below its limit or never stops falling.
  | drifting           // After the run, the frequency leaves the settled band.
  | still_shedding     // A stage is still timing when the run ends.
  | about_to_shed      // After the run, a stage picks up.
