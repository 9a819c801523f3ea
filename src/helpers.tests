// Runs the real main on a simulated machine, with its database in db/.
import server/scenarios { CommandResult, run_command }
import ./main

pub fn with_machine(scene: fn()) { scenarios.run(main.main, autostart: false, scene) }

pub fn candor(command: Str, input: Str = "") -> CommandResult {
  run_command("db {command}", input: input)
}

// Runs a command that has to succeed, and returns what it prints.
pub fn ok(command: Str, input: Str = "") -> Text {
  outcome = candor(command, input)
  expect outcome == CommandResult { stdout: outcome.stdout }
  outcome.stdout
}

pub fn refusal(exit_code: Int, message: Str) -> CommandResult {
  CommandResult { exit_code, stderr: "candor: {message}\n" }
}
