// The tests in this folder run the real main on a simulated machine, with these helpers.
import server/scenarios { CommandResult, run_command, write_file }
import ../main

// A `Written` ticket is valid at this time, unless a test changes it.
pub const at_usual_time = "--at 2027-01-06T08:00:00Z"

// Runs the command on two files with these contents.
pub fn digcheck(tickets: [u8], trench: [u8], options: Str = at_usual_time) -> CommandResult {
  var result = CommandResult {}
  with_files(tickets, trench, () => { result = run_command("tickets trench {options}") })
  result
}

// Runs a scene on a new machine, whose files are named "tickets" and "trench".
pub fn with_files(tickets: [u8], trench: [u8], scene: fn()) {
  scenarios.run(main.main, autostart: false, () => {
    write_file("tickets", tickets)
    write_file("trench", trench)
    scene()
  })
}

// The result of a run that prints these lines, and no error.
pub fn reported(exit_code: u8, lines: Str) -> CommandResult {
  CommandResult { exit_code, stdout: "{lines}\n" }
}

// The result of a run that gives no verdict.
pub fn refused(message: Str) -> CommandResult {
  CommandResult { exit_code: 2, stderr: "digcheck: {message}\n" }
}
