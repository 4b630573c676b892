// These tests run the real main on a simulated machine.
import server/scenarios { CommandResult, run_command }
import ./small_mill { Change, add_first, add_last, generating, no_shedding, set, small_drum }
import ./small_mill { stopped, varied_file }

const installed_report: [u8] = embed "../test/installed.out"

// Runs the command, with the varied small mill in mill.json.
fn with_mill(changes: [Change], scene: fn()) {
  scenarios.run(main, autostart: false, files: [("mill.json", varied_file(changes))], scene)
}

fn refused(message: Str) -> CommandResult {
  CommandResult { exit_code: 2, stderr: "islanding: {message}\n" }
}

test "a study that can't be read or is wrong exits with 2" with scenarios {
  with_mill([stopped("B"), generating("C", 4)], () => {
    expect run_command("x") == refused(`"x": no such file or folder`)
    expect run_command("mill.json") == refused(`case "crush": no generator is named "C"`)
  })
}

test "a table that survives is printed with its extremes and timelines" with scenarios {
  with_mill([], () => {
    expect run_command("mill.json --table installed")
      == CommandResult { stdout: installed_report.utf8_lossy() }
    expect run_command("mill.json --table x") == refused(`no table is named "x"`)
  })
}

test "a table that loses steam exits with 1" with scenarios {
  with_mill([small_drum, set("limits.min_bar", 59)], () => {
    ran = run_command("mill.json --table installed")
    expect ran.exit_code == 1 and ran.stdout.contains("This table FAILS 1 of 3 scenarios")
    expect ran.stdout.contains("FAILS: steam pressure lost at ")
    expect ran.stdout.contains(" s  steam pressure falls below 59 bar\n")
  })
}

test "the trip of a lone generator is reported, and isn't held against the table" with scenarios {
  with_mill([generating("A", 9), stopped("B")], () => {
    ran = run_command("mill.json --table installed")
    expect ran.exit_code == 0 and ran.stdout.contains("BLACKOUT: no generator is left")
    expect ran.stdout.contains("That leaves out 1 trip of a case's only generator")
  })
}

test "a timeline stops at a collapse, and leaves out a trip that never came" with scenarios {
  with_mill([set("generator_trip_ms", 9000), set("loads.pumps.mw", 40)], () => {
    ran = run_command("mill.json --table installed")
    expect ran.exit_code == 1 and ran.stdout.count(" s  generators trip at 55.") == 3
    expect not ran.stdout.contains("9.000 s")
  })
}

test "the search reports the least disruptive table beside the engineer's" with scenarios {
  with_mill([], () => {
    ran = run_command("mill.json")
    expect ran.exit_code == 0
    expect ran.stdout.lines()[..9] == [
      "Tested 27 tables, and there are no others.",
      `Your table "installed" survives 3 of 3 scenarios, with a disruption of 38.000.`,
      "",
      "The least disruptive tested table that survives",
      "  Stage      Below   Delay  Breaker  Sheds",
      "  first   59.00 Hz  100 ms    50 ms  shredder",
      "  second  58.00 Hz  150 ms    50 ms  irrigation",
      "",
      "This table survives 3 of 3 scenarios, with a disruption of 14.000.",
    ]
  })
}

test "a search that was cut short says so" with scenarios {
  with_mill([], () => {
    expect run_command("mill.json --max-tables 3").stdout.starts_with("Tested 3 tables. There are")
    expect run_command("mill.json --max-tables 0").exit_code == 2
  })
}

test "if only an essential load could save the mill, no table is recommended" with scenarios {
  with_mill([set("loads.pumps.mw", 9)], () => {
    ran = run_command("mill.json")
    expect ran.exit_code == 1 and ran.stdout.contains("NO TESTED TABLE SURVIVES")
    expect not ran.stdout.contains("least disruptive") and not ran.stdout.contains("pumps")
  })
}

test "whichever load is essential, the search leaves it out of its report" with scenarios {
  name = each("mill", "shredder", "irrigation")
  only_essential = [set("loads.*.essential", false), set("loads.{name}.essential", true)]
  with_mill(only_essential + [no_shedding], () => {
    ran = run_command("mill.json")
    expect ran.exit_code == 0 and ran.stdout.starts_with("Tested 27 tables, and there are no")
    expect ran.stdout.contains(" sheds ") and not ran.stdout.contains(name)
  })
}

const night_case =
  add_last("cases", `{"name": "night", "generation_mw": {"B": 8}, "process_steam_t_per_h": 0}`)

test "a failure in a later case alone exits with 1" with scenarios {
  with_mill([night_case, set("cases.night.load_mw.pumps", 9)], () => {
    ran = run_command(each("mill.json", "mill.json --table installed"))
    expect ran.exit_code == 1 and ran.stdout.contains("This table FAILS 1 of 4 scenarios")
  })
}

test "the search and the report leave out the same blackout" with scenarios {
  with_mill([night_case, set("cases.night.load_mw.pumps", 0)], () => {
    ran = run_command("mill.json --max-tables 1")
    expect ran.exit_code == 0 and ran.stdout.count("BLACKOUT") == 1
    expect ran.stdout.count(" survives 4 of 4 scenarios, with a disruption of 38.000.") == 2
  })
}

test "each of the engineer's tables gets its own verdict, even beyond the budget" with scenarios {
  with_mill([add_first("tables", `{"name": "bare", "shed": {}}`)], () => {
    ran = run_command("mill.json --max-tables 1")
    expect ran.exit_code == 0
    expect ran.stdout.lines()[1..3] == [
      `Your table "bare" FAILS 2 of 3 scenarios, with a disruption of 0.000.`,
      `Your table "installed" survives 3 of 3 scenarios, with a disruption of 38.000.`,
    ]
    expect run_command("mill.json --table bare").exit_code == 1
    expect run_command("mill.json --table installed").exit_code == 0
  })
}

// The first stage's delay isn't a whole number of these steps, so its relay is later still.
const long_steps: List<Change> = [set("step_ms", 50), set("stages.first.delay_ms", 110)]

fn step_refused(reason: Str) -> CommandResult {
  refused("step_ms is too long for this study: {reason}")
}

test "a table isn't passed because late relays trip one stage too many" with scenarios {
  // After B trips, the true dip stops short of the second stage, and the mill stays under 59.3 Hz.
  changes = [set("limits.settled_min_hz", 59.3), set("stages.second.below_hz", 58.3)]
  with_mill(long_steps + changes, () => {
    expect run_command(each("mill.json --table installed", "mill.json"))
      == step_refused(`table "installed" survives at 50 ms, but fails at 1 ms`)
  })
}

test "the search doesn't recommend a table that needs its relays to be late" with scenarios {
  changes = [
    generating("B", 5),
    set("limits.settled_min_hz", 59.3),
    set("stages.second.below_hz", 57.4),
  ]
  with_mill(long_steps + changes, () => {
    expect run_command("mill.json")
      == step_refused("the best table found survives at 50 ms, but fails at 1 ms")
  })
}

test "a table isn't failed because its relays were made late" with scenarios {
  with_mill(long_steps + [set("limits.min_hz", 56.9)], () => {
    expect run_command("mill.json --table installed")
      == step_refused(`table "installed" fails at 50 ms, but survives at 1 ms`)
  })
}

test "a long step that changes no verdict is accepted" with scenarios {
  (min_hz, exit_code) = each((56, 0), (58, 1))
  with_mill(long_steps + [set("limits.min_hz", min_hz)], () => {
    expect run_command(each("mill.json --table installed", "mill.json")).exit_code == exit_code
  })
}
