// Helpers for the tests that run the real main on a simulated machine.
import io
import sim
import server/scenarios { CommandResult, main_host, run_command }
import ./main

pub fn with_machine(files: [(Str, [u8])] = [], scene: fn()) {
  scenarios.run(main.main, autostart: false, files: files, scene)
}

// Here and below, the store is named db.
pub fn with_empty_store(files: [(Str, [u8])] = [], scene: fn()) {
  with_machine(files, () => {
    expect run_command("init db") == CommandResult {}
    scene()
  })
}

// The store has one commit, which was made by this script. That's left in the file named job.
pub fn with_store(script: Str, scene: fn()) {
  with_empty_store([("job", script)], () => {
    expect run_command("run db job") == CommandResult { stdout: "committed 1\n" }
    scene()
  })
}

const house = """
  # The outlets come first, and the panel last.
  add outlet sink kitchen "By the sink"
  add outlet range oven
  add circuit kitchen main 1 Counters
  add circuit oven main 2
  add panel main House
  add panel barn Barn
  commit
  """

pub const house_totals = "ok at commit 1: 2 panels, 2 circuits, 2 outlets\n"

pub fn with_house(scene: fn()) { with_store(house, scene) }

pub fn run_script(text: Str) -> CommandResult { run_command("run db", input: text) }

pub fn failure(exit_code: Int, message: Str) -> CommandResult {
  CommandResult { exit_code, stderr: "panels: {message}\n" }
}

// What a run gives when the commit on this line is refused.
pub fn refusal(line: Int, reasons: [Str]) -> CommandResult {
  heading = "line {line}: the transaction is refused, and changed nothing:"
  failure(1, heading + reasons.map(reason => "\n  {reason}").join(""))
}

// Does something to the machine's files from outside any command.
pub fn on_machine<R>(f: fn() -> R fails io.Error) -> R {
  main_host().run_function(() => f() catch e { panic("{e}") })
}

// No command that a test interrupts makes this many file operations.
pub const last_operation = 250

// Runs a command, and interrupts it just before one of its file operations, or else afterward. A
// test tries each operation up to `last_operation`.
pub fn run_interrupted(
  command: Str,
  input: Str,
  operation: Int,
  interrupt: concurrent fn(),
) -> CommandResult {
  (outcome, interrupted) = sim.pause_at_file_operation(
    operation,
    1m,
    () => run_command(command, input: input),
    _ => interrupt(),
  )

  if operation == last_operation { expect interrupted is none }
  if interrupted is none { interrupt() }
  outcome
}
