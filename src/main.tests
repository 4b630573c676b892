// These tests run the real main on a simulated machine.
import server/scenarios { CommandResult, run_command }
import ./samples { varied_text }

// Runs the command, with the varied small mill in mill.json.
fn with_mill(edits: [(Str, Str)], scene: fn()) {
  scenarios.run(main, autostart: false, files: [("mill.json", varied_text(edits))], scene)
}

fn refused(message: Str) -> CommandResult {
  CommandResult { exit_code: 2, stderr: "islanding: {message}\n" }
}

test "a study that can't be read or is wrong exits with 2" with scenarios {
  with_mill([(`"B": 4`, `"C": 4`)], () => {
    expect run_command("x") == refused(`"x": no such file or folder`)
    expect run_command("mill.json") == refused(`case "crush": no generator is named "C"`)
  })
}
