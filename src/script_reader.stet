// Reads a script from a file or from standard input, one transaction at a time.
import io
import ./script { SyntaxError }
import ./steps { Step }

pub type ScriptError =
  | unreadable(io.Error)
  | changed
  | bad_line(line: Int, SyntaxError)
  | unfinished(first_line: Int)

// Steps wait here for their commit, so the store is never locked while someone types.
pub data Transaction { steps: List<Step> = [], step_lines: List<Int> = [] }

pub type ScriptReader {
  input: io.Reader,
  pub readonly line: Int = 0,  // The number of the line that was read last.
}

// Reads standard input if there's no path.
pub fn open(path: Path?) -> ScriptReader fails ScriptError {
  input = open_input(path) catch io.Error(e) { fail ScriptError.unreadable(e) }
  ScriptReader { input }
}

// A pipe or a terminal is read as the run goes on, but a file is read whole before it begins, so
// that saving the file can't change the run.
fn open_input(path: Path?) -> io.Reader fails ScriptError | io.Error {
  before = stat_of_file(path)
  var input = io.reader_or_stdin(path)

  // A Reader has no size for a file on standard input that's partly read or open for writing.
  file_size = input.size() else before?.size
  if file_size is some(size) {
    _ = input.fill(size + 1)  // This meets the end, so nothing that's added later is read.
    if stat_of_file(path) != before { fail ScriptError.changed }
  }

  input
}

// Returns none unless the script is a regular file. Standard input may be one that we can't look
// up.
fn stat_of_file(path: Path?) -> io.Stat? fails io.Error {
  found = try (io.stat(path else "/dev/stdin") catch io.Error { reason: :denied, .. } { none })
  if found.kind == :file { found } else { none }
}

// Reads as far as the next commit. Returns none at the end of the script.
pub fn ScriptReader.next_transaction(edit self) -> Transaction? fails ScriptError {
  var transaction = Transaction {}
  while @next_line() is some(text) {
    statement = script.parse(text) catch e { fail ScriptError.bad_line(@line, e) }
    match take statement else continue {
      :step(step) => {
        transaction.steps.push(step)
        transaction.step_lines.push(@line)
      }
      :rollback => transaction = Transaction {}
      :commit => return transaction
    }
  }

  // The end of the input isn't a commit, since whatever was writing it may have died.
  if transaction.step_lines.first() is some(line) { fail ScriptError.unfinished(line) }
  none
}

fn ScriptReader.next_line(edit self) -> List<u8>? fails ScriptError {
  @line += 1
  @input.read_line() catch e { fail ScriptError.unreadable(e) }
}
