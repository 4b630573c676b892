// The text that the engineer reads.
import printf
import unicode { Align }
import ./equipment { Thousandths }
import ./run { Failure, Outcome }
import ./scenario { Scenario }
import ./shedding { Table }
import ./study { Study }

// A blackout isn't simulated, so it has no outcome.
data Entry { scenario: Scenario, outcome: Outcome? }

pub data Report { text: Text, survives: Bool }

// Runs every scenario under the table, and describes what happened.
pub fn of_table(mill: Study, heading: Str, table: Table) -> Report {
  entries = scenario.all_of(mill.cases).map(each => Entry {
    scenario: each,
    outcome: if each.is_blackout(mill.cases) { none } else { run.simulate(mill, each, table) },
  })

  outcomes = entries.filter_map(entry => entry.outcome)
  failed = outcomes.count(outcome => not outcome.survives())
  disruption = outcomes.sum(outcome => outcome.disruption)
  sections = [
    section(heading, stage_rows(mill, table), [:left, :right, :right, :right]),
    "This table {verdict(failed, outcomes.size)}, with a disruption of {disruption}.\n"
      + blackout_warning(entries.size - outcomes.size),
    extremes(mill, entries),
  ]
  Report { text: sections.join("\n"), survives: failed == 0 }
}

fn section(heading: Str, rows: [List<Text>], alignments: [Align]) -> Text {
  var text = "{printf.replace_control_chars(heading)}\n"
  for line in unicode.format_table(rows, alignments).lines() { text += "  {line}\n" }
  text
}

fn verdict(failed: Int, total: Int) -> Text {
  scenarios = total.with_noun("scenario", "scenarios")
  if failed == 0 { "survives {total} of {scenarios}" } else { "FAILS {failed} of {scenarios}" }
}

fn blackout_warning(count: Int) -> Text {
  if count == 0 { return "" }
  trips = count.with_noun("trip", "trips")
  "That leaves out {trips} of a case's only generator, which no table can survive.\n"
}

fn seconds(ms: Int) -> Text { "{Thousandths.units(ms)} s" }

fn stage_rows(mill: Study, table: Table) -> List<List<Text>> {
  var rows: List<List<Text>> = [["Stage", "Below", "Delay", "Breaker", "Sheds"]]
  for at, stage in mill.stages {
    loads = table.loads_of(at).map(load => mill.loads[load].name)
    rows.push([
      stage.name,
      "{stage.below_hz.to_fixed(2)} Hz",
      "{stage.delay_ms} ms",
      "{stage.breaker_ms} ms",
      if loads.is_empty() { "-" } else { loads.join(", ") },
    ])
  }

  rows
}

fn extremes(mill: Study, entries: [Entry]) -> Text {
  var rows: List<List<Text>> = [
    ["Case", "Trip", "Min Hz", "Max Hz", "End Hz", "Min bar", "Shed MW", "Result"],
  ]
  for entry in entries {
    tripped = if entry.scenario.tripped is some(at) { mill.generators[at].name } else { "-" }
    names: List<Text> = [mill.cases[entry.scenario.case].name, tripped]
    rows.push(names + outcome_cells(entry.outcome))
  }

  section("Extremes", rows, [:left, :left, :right, :right, :right, :right, :right])
}

fn outcome_cells(simulated: Outcome?) -> List<Text> {
  outcome = simulated else return ["-", "-", "-", "-", "-", "BLACKOUT: no generator is left"]
  failures = outcome.failures.map(failure => describe(failure)).join(", ")
  [
    outcome.watch.slowest.hz.to_fixed(2),
    outcome.watch.fastest.hz.to_fixed(2),
    outcome.watch.latest.hz.to_fixed(2),
    outcome.watch.lowest_bar.to_fixed(1),
    "{outcome.shed_mw}",
    if outcome.survives() { "survives" } else { "FAILS: {failures}" },
  ]
}

fn describe(failure: Failure) -> Text {
  match failure {
    :steam_lost(ms) => "steam pressure lost at {seconds(ms)}"
    :underfrequency(ms) => "underfrequency at {seconds(ms)}"
    :overfrequency(ms) => "overfrequency at {seconds(ms)}"
    :unsettled => "frequency hasn't settled in the band"
    :steam_running_out => "steam is running out"
    :drifting => "frequency is drifting out of the band"
    :still_shedding => "a stage is still timing at the end"
  }
}
