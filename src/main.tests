// Runs the real main on a simulated machine, for the tests in commands/.
import server/scenarios { CommandResult, run_command }
import ./samples { regulator }

// Gives the scene a machine that has the regulator's quotes in in.json.
pub fn with_tool(scene: fn()) {
  scenarios.run(main, autostart: false, files: [("in.json", regulator)], scene)
}

// Runs one command on a machine of its own.
pub fn run_tool(arguments: Str, input: Str = "") -> CommandResult {
  var ended = CommandResult {}
  with_tool(() => { ended = run_command(arguments, input) })
  ended
}

pub fn printed(stdout: Str) -> CommandResult { CommandResult { stdout } }

pub fn out_of_stock(message: Str) -> CommandResult {
  CommandResult { exit_code: 1, stderr: "pricebreak: {message}\n" }
}

pub fn bad_input(message: Str) -> CommandResult {
  CommandResult { exit_code: 2, stderr: "pricebreak: {message}\n" }
}
