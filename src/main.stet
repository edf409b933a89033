// The `panels` command: its arguments, its messages and its exit codes.
import cli
import io
import shlex
import ./database { Database }
import ./schedules
import ./script_reader { ScriptError }
import ./session { SessionError }
import ./snapshot { Snapshot }
import ./store
import ./store_error { StoreError }

// Keeps panel schedules: electrical panels, their circuits, and the outlets on those.
type Command =
  | init(store: cli.File)                    // make an empty store in a new folder
  | run(store: cli.File, script: cli.File?)  // run the transactions in a file or on stdin
  | show(store: cli.File, panel: Text?)      // print every schedule, or one panel's
  | check(store: cli.File)                   // verify the store, and count what's in it

Command is cli.Cli

const exit_refused: u8 = 1
const exit_bad_input: u8 = 2
const exit_store_failed: u8 = 3
const exit_unacknowledged: u8 = 4

type CommandError = no_panel(Text) | output_lost(io.Error)

// The claims about a store's files are on these functions, so no command may go around them.
claim never uses files except [files.read, store.create, store.open, store.Store.commit]

fn main() -> u8 {
  command = cli.read<Command>("panels") catch e { return cli.report(e) }
  perform(command) catch e {
    (code, message) = match e {
      CommandError(error) => explain_command(error)
      ScriptError(error) => explain_script(error)
      SessionError(error) => explain_session(error)
      StoreError(error) => explain_store(error)
      io.Error(error) => (exit_store_failed, "{error}")
    }

    io.print_error("panels: {message}")
    return code
  }

  0
}

fn perform(command: Command) {
  // A path can come to lead elsewhere, but an open folder can't. So a command opens one folder at
  // most, and changes no file but through that.
  claim io.Folder.open_to_edit.calls.size <= 1
  claim never uses files except [
    files.read,
    io.make_folders,
    io.Folder.open_to_edit,
    io.Folder.lock,
    io.Folder.sync,
    io.Folder.save,
    io.Folder.stage,
    io.Folder.remove,
    io.Folder.open_appender,
    io.Appender.cut_to,
    io.Appender.add,
    io.Appender.sync,
    io.Appender.into_bookmark,
  ]

  match command {
    :init(folder) => store.create(folder.path())
    :run(folder, script) => session.run(folder.path(), script_reader.open(script?.path()))
    :show(folder, panel) => show(folder.path(), panel)
    :check(folder) => check(folder.path())
  }
}

fn show(folder: Path, panel: Text?) {
  opened = store.open(folder)
  database = opened.snapshot.database
  word = panel else return print(schedules.for_all_panels(database))
  id = schedules.find_panel(database, word) else fail CommandError.no_panel(word)
  print(schedules.for_panel(database, id))
}

fn check(folder: Path) {
  opened = store.open(folder)
  Snapshot { head, database, .. } = opened.snapshot
  print("ok at commit {head.commits}: {totals(database)}\n")
}

fn totals(database: Database) -> Text {
  panels = database.tables.panels.size.with_noun("panel", "panels")
  circuits = database.tables.circuits.size.with_noun("circuit", "circuits")
  outlets = database.tables.outlets.size.with_noun("outlet", "outlets")
  "{panels}, {circuits}, {outlets}"
}

fn print(text: Str) {
  io.with_stdout(add => add(text)) catch e { fail CommandError.output_lost(e) }
}

fn explain_command(error: CommandError) -> (u8, Text) {
  match error {
    :no_panel(word) => (exit_bad_input, "no panel has the name or id {shlex.quote(word)}")
    :output_lost(e) => (exit_bad_input, "the output is incomplete: {e}")
  }
}

fn explain_script(error: ScriptError) -> (u8, Text) {
  match error {
    :unreadable(e) => (exit_bad_input, "{e}")
    :changed =>
      (exit_bad_input, "the script changed while it was being read, so none of it was run")
    :bad_line(line, problem) => (exit_bad_input, "line {line}: {problem.message()}")
    :unfinished(line) =>
      (exit_bad_input, "the transaction from line {line} has no commit, so it changed nothing")
  }
}

fn explain_session(error: SessionError) -> (u8, Text) {
  match error {
    :refused(line, reasons) => {
      heading = "line {line}: the transaction is refused, and changed nothing:"
      (exit_refused, "{heading}\n  {reasons.join("\n  ")}")
    }
    :unacknowledged(number, e) =>
      (exit_unacknowledged, "commit {number} is saved, but that couldn't be printed: {e}")
  }
}

fn explain_store(error: StoreError) -> (u8, Text) {
  match error {
    :no_store => (exit_store_failed, "there's no store there: it has no head file")
    :not_empty => (exit_store_failed, "a new store needs an empty folder")
    :replaced =>
      (exit_store_failed, "the store was replaced, moved or removed after this run opened it")
    :damaged(reason) => (exit_store_failed, "the store is damaged: {reason}")
    :in_doubt(e) => (exit_unacknowledged, "the last change may or may not be saved: {e}")
  }
}
