// Helpers that run the real main on a simulated machine. The tests that use them are in commands/.
import server/scenarios { CommandResult, run_command }

// Runs the command on a machine whose only file is ride.json, which holds this layout.
pub fn coaster(layout: Str, arguments: Str) -> CommandResult {
  var result = CommandResult {}
  scenarios.run(main, autostart: false, files: [("ride.json", layout)], () => {
    result = run_command(arguments)
  })

  result
}

// The exit code and the last line of `run`.
pub fn run_ending(layout: Str, options: Str) -> (Int, Text) {
  result = coaster(layout, "run ride.json {options}")
  (result.exit_code, result.stdout.lines().last() else "")
}

pub fn expect_events(layout: Str, options: Str, exit_code: Int, stdout: Str) {
  expect coaster(layout, "run ride.json {options}") == CommandResult { exit_code, stdout }
}

pub fn expect_report(layout: Str, options: Str, exit_code: Int, stdout: Str) {
  expect coaster(layout, "check ride.json {options}") == CommandResult { exit_code, stdout }
}
