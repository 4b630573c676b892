// The text that the engineer reads.
import printf
import unicode { Align }
import ./equipment { Thousandths }
import ./failure { Failure }
import ./run { Outcome }
import ./scenario { Scenario }
import ./search { Findings }
import ./shedding { Table }
import ./study { Case, Study }
import ./trial { survives, survives_all }

// A blackout isn't simulated, so it has no outcome.
data Entry { scenario: Scenario, outcome: Outcome? }

spec fn Entry.is_failure(self) -> Bool { @outcome is some(ran) and not ran.survives() }

fn Entry.new(mill: Study, scenario: Scenario, table: Table) -> Entry {
  proved require table.spares(mill.barred) and scenario.can_happen(mill.cases)
  claim (result.outcome is not none) == scenario.is_required(mill.cases)
  claim result.is_failure()
    == (scenario.is_required(mill.cases) and not survives(mill, scenario, table))

  if scenario.is_blackout(mill.cases) { return Entry { scenario, outcome: none } }
  Entry { scenario, outcome: run.simulate(mill, scenario, table) }
}

fn entries_of(mill: Study, table: Table) -> List<Entry> {
  proved require table.spares(mill.barred)
  claim survives_all(mill, table) == every entry in result { not entry.is_failure() }

  scenarios = scenario.all_of(mill.cases)
  entries = scenarios.map(each => Entry(mill, each, table))

  prove every each: Scenario {
    if each.is_required(mill.cases) { scenarios.has(each) }
  }

  entries
}

pub data Report { text: Text, survives: Bool }

pub fn of_findings(mill: Study, findings: Findings) -> Report {
  proved require every tested in findings.trials { tested.table.spares(mill.barred) }
  proved require findings.best < findings.trials.size

  // The table that is described is the chosen one, and the verdict is that table's.
  claim before of_table(_, _, table) { identical(table, findings.trials[findings.best].table) }
  claim result.survives == survives_all(mill, findings.trials[findings.best].table)

  best = findings.trials[findings.best]
  tables = findings.tested.with_noun("table", "tables")
  var summary = if findings.is_exhaustive {
    "Tested {tables}, and there are no others.\n"
  } else {
    "Tested {tables}. There are others, which a larger --max-tables would try.\n"
  }

  for at, named in mill.tables {
    trial = findings.trials[at]
    name = printf.replace_control_chars(named.name)
    summary += "Your table \"{name}\" {verdict(trial.failed, findings.scenario_count, trial.disruption)}.\n"
  }

  heading = if best.failed == 0 {
    "The least disruptive tested table that survives"
  } else {
    "NO TESTED TABLE SURVIVES. This one came nearest"
  }

  details = of_table(mill, heading, best.table)
  Report { text: "{summary}\n{details.text}", survives: details.survives }
}

// Runs every scenario under the table, and describes what happened.
pub fn of_table(mill: Study, heading: Str, table: Table) -> Report {
  proved require table.spares(mill.barred)
  claim result.survives == survives_all(mill, table)

  entries = entries_of(mill, table)
  outcomes = entries.filter_map(entry => entry.outcome)
  failed = outcomes.count(outcome => not outcome.survives())
  disruption = outcomes.sum(outcome => outcome.disruption)
  sections: List<Text> = [
    section(heading, stage_rows(mill, table), [:left, :right, :right, :right]),
    "This table {verdict(failed, outcomes.size, disruption)}.\n"
      + blackout_warning(entries.size - outcomes.size),
    extremes(mill, entries),
  ]
  timelines = entries.filter_map(entry => timeline(mill, entry.scenario, try entry.outcome))
  Report { text: (sections + timelines).join("\n"), survives: failed == 0 }
}

fn section(heading: Str, rows: [List<Text>], alignments: [Align]) -> Text {
  var text = "{printf.replace_control_chars(heading)}\n"
  for line in unicode.format_table(rows, alignments).lines() { text += "  {line}\n" }
  text
}

fn verdict(failed: Int, total: Int, disruption: Thousandths) -> Text {
  count = if failed == 0 { "survives {total}" } else { "FAILS {failed}" }
  scenarios = total.with_noun("scenario", "scenarios")
  "{count} of {scenarios}, with a disruption of {disruption}"
}

fn blackout_warning(count: Int) -> Text {
  if count == 0 { return "" }
  trips = count.with_noun("trip", "trips")
  "That leaves out {trips} of a case's only generator, which no table can survive.\n"
}

fn seconds(ms: Int) -> Text { "{Thousandths.units(ms)} s" }

// Relays are set from the table, so a setting has more than two decimals where it needs them.
fn setting(value: F64) -> Text {
  short = value.to_fixed(2)
  if short.to_float() == value { short } else { "{value}" }
}

fn stage_rows(mill: Study, table: Table) -> List<List<Text>> {
  // This is where a table is printed, so every caller has to show that it lists no essential load.
  proved require table.stages_of.size == mill.loads.size and every at, load in mill.loads {
    if load.essential { table.stages_of[at].is_empty() }
  }

  var rows: List<List<Text>> = [["Stage", "Below", "Delay", "Breaker", "Sheds"]]
  for at, stage in mill.stages {
    loads = table.loads_of(at).map(load => mill.loads[load].name)
    rows.push([
      stage.name,
      "{setting(stage.below)} {stage.quantity.unit}",
      "{stage.delay_ms} ms",
      "{stage.breaker_ms} ms",
      if loads.is_empty() { "-" } else { loads.join(", ") },
    ])
  }

  rows
}

fn extremes(mill: Study, entries: [Entry]) -> Text {
  var rows: List<List<Text>> = [
    ["Case", "Trip", "Min Hz", "Max Hz", "End Hz", "Min bar", "Shed MW", "Result"],
  ]
  for entry in entries {
    tripped = if entry.scenario.tripped is some(at) { mill.generators[at].name } else { "-" }
    names: List<Text> = [mill.cases[entry.scenario.case].name, tripped]
    rows.push(names + outcome_cells(entry.outcome))
  }

  section("Extremes", rows, [:left, :left, :right, :right, :right, :right, :right])
}

fn outcome_cells(simulated: Outcome?) -> List<Text> {
  outcome = simulated else return ["-", "-", "-", "-", "-", "BLACKOUT: no generator is left"]
  failures = outcome.failures.map(failure => describe(failure)).join(", ")
  [
    outcome.watch.slowest.hz.to_fixed(2),
    outcome.watch.fastest.hz.to_fixed(2),
    outcome.watch.latest.hz.to_fixed(2),
    outcome.watch.lowest_bar.to_fixed(1),
    "{outcome.shed_mw}",
    if outcome.survives() { "survives" } else { "FAILS: {failures}" },
  ]
}

fn describe(failure: Failure) -> Text {
  match failure {
    :steam_lost(ms) => "steam pressure lost at {seconds(ms)}"
    :underfrequency(ms) => "underfrequency at {seconds(ms)}"
    :overfrequency(ms) => "overfrequency at {seconds(ms)}"
    :unsettled => "frequency hasn't settled in the band"
    :steam_running_out => "steam is running out"
    :drifting => "frequency is drifting out of the band"
    :still_shedding => "a stage is still timing at the end"
    :about_to_shed => "a stage will pick up after the end"
  }
}

data Event { ms: Int, text: Text }

// Events at the same time stay in the order in which they are added here, which is cause first.
fn timeline(mill: Study, scenario: Scenario, outcome: Outcome) -> Text {
  case = mill.cases[scenario.case]
  watch = outcome.watch
  var heading = "Timeline: {case.name}"
  var events: List<Event> = [Event { ms: 0, text: "grid lost {grid_exchange(case)}" }]
  if scenario.tripped is some(at) {
    name = mill.generators[at].name
    heading += ", {name} trips"
    ms = mill.schedule().trip_ms()
    if ms < watch.latest.ms { events.push(Event { ms, text: "{name} trips" }) }
  }

  events += protection_events(mill, case, outcome)
  for (word, reading) in [("lowest", watch.slowest), ("highest", watch.fastest)] {
    // Leave out an extreme that is only where the run began, or the level that it crept up to.
    hz = reading.hz.to_fixed(2)
    if reading.ms > 0 and hz != watch.latest.hz.to_fixed(2) {
      events.push(Event { ms: reading.ms, text: "{word} frequency, {hz} Hz" })
    }
  }

  if watch.steam_lost_ms is some(ms) {
    events.push(Event { ms, text: "steam pressure falls below {watch.limits.min_bar} bar" })
  }

  ending = if watch.collapse is none { "run ends" } else { "generators trip" }
  state = "{watch.latest.hz.to_fixed(2)} Hz and {watch.latest.bar.to_fixed(1)} bar"
  events.push(Event { ms: watch.latest.ms, text: "{ending} at {state}" })
  events.sort_by(event => event.ms)
  section(heading, events.map(event => [seconds(event.ms), event.text]), [:right])
}

fn grid_exchange(case: Case) -> Text {
  made_mw = case.generation_mw.filter_map(mw => mw).sum()
  import_mw = F64(case.load_mw.sum()) - made_mw
  if import_mw.abs() < 0.0005 { return "with no power crossing the tie" }
  direction = if import_mw > 0.0 { "importing" } else { "exporting" }
  "while {direction} {import_mw.abs().to_fixed(3)} MW"
}

fn protection_events(mill: Study, case: Case, outcome: Outcome) -> List<Event> {
  var events = List<Event>()
  for event in outcome.protection.relay_events {
    action = match event.action {
      :picks_up => "picks up"
      :resets => "resets"
      :trips => "trips"
    }

    name = mill.stages[event.stage].name
    events.push(Event { ms: event.step * mill.step_ms, text: "relay {name} {action}" })
  }

  for shed in outcome.protection.breakers.sheds {
    name = mill.loads[shed.load].name
    action = match shed.leader {
      some(leader) => "{name} stops with {mill.loads[leader].name}"
      none => "relay {mill.stages[shed.stage].name} sheds {name}"
    }

    mw = case.load_mw[shed.load]
    events.push(Event { ms: shed.step * mill.step_ms, text: "{action}, {mw} MW" })
  }

  events
}
