// The tests in this folder run the real main on a simulated machine.
import server/scenarios { CommandResult, run_command }
import ../helpers
import ../main

// Runs the command on a disk that has just these files. Each of them comes after a line such as
// "# shop/strings.py".
pub fn run_on(files: Str, arguments: Str) -> CommandResult {
  sections = helpers.sections_of(files)
  var outcome: CommandResult? = none
  scenarios.run(main.main, autostart: false, files: sections.map(x => (x.0[..], x.1.bytes)), () => {
    outcome = run_command(arguments)
  })

  outcome else panic("the scene has run")
}
