// Lets a test run the real main on a simulated machine.
import server/scenarios { CommandResult }
import ../main

pub fn with_tool(scene: fn()) { scenarios.run(main.main, autostart: false, scene) }

pub fn printed(text: Str) -> CommandResult { CommandResult { stdout: "{text}\n" } }

pub fn refused(message: Str) -> CommandResult {
  CommandResult { exit_code: 2, stderr: "axes: {message}\n" }
}
