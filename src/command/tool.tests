// The tests in this folder run the real main on a simulated machine. This is how they do it.
import server/scenarios { CommandResult, run_command }
import ../main

// Runs the scene on a new machine that has the list as list.csv. Most tests only need `run_on`.
pub fn with_list(list: [u8], scene: fn()) {
  scenarios.run(main.main, autostart: false, files: [("list.csv", list)], scene)
}

pub fn run_on(list: [u8], options: Str) -> CommandResult {
  var outcome = CommandResult {}
  with_list(list, () => { outcome = run_command("list.csv {options}") })
  outcome
}
