// Runs a script's transactions as they arrive. It stops at the first that fails, since later ones
// may depend on it.
import io
import ./database { Refusal }
import ./report
import ./script { SyntaxError }
import ./steps { Step }
import ./store { Store }

pub type SessionError =
  | unreadable(io.Error)
  | changed
  | bad_line(line: Int, SyntaxError)
  | unfinished(first_line: Int)
  | refused(line: Int, reasons: List<Text>)
  | unacknowledged(commit: Int, io.Error)

// Steps wait here for their commit, so the store is never locked while someone types.
data Transaction { steps: List<Step> = [], step_lines: List<Int> = [] }

type Script { input: io.Reader, line: Int = 0 }

pub fn run(folder: Path, take input: io.Reader) {
  var source = Script { input }, current = store.open(folder)
  while source.next_transaction() is some(transaction) {
    current = commit(current, transaction, source.line)
  }
}

// Reads as far as the next commit. Returns none at the end of the script.
fn Script.next_transaction(edit self) -> Transaction? fails SessionError {
  var transaction = Transaction {}
  while @next_line() is some(text) {
    statement = script.parse(text) catch e { fail SessionError.bad_line(@line, e) }
    match take statement else continue {
      :step(step) => {
        transaction.steps.push(step)
        transaction.step_lines.push(@line)
      }
      :rollback => transaction = Transaction {}
      :commit => return transaction
    }
  }

  // The end of the input isn't a commit, since whatever was writing it may have died.
  if transaction.step_lines.first() is some(line) { fail SessionError.unfinished(line) }
  none
}

fn Script.next_line(edit self) -> List<u8>? fails SessionError {
  @line += 1
  @input.read_line() catch e { fail SessionError.unreadable(e) }
}

fn commit(take current: Store, transaction: Transaction, line: Int) -> Store {
  // A commit is acknowledged only once the store has made it durable.
  claim before io.write_stdout(_) { Store.commit returned _ }
  claim before Store.commit(_, steps) { steps == transaction.steps }
  claim before io.write_stdout(text) {
    any Store.commit returned next { text == "committed {next.snapshot.head.commits}\n".bytes }
  }

  next = current.commit(transaction.steps) catch Refusal(refusal) {
    fail SessionError.refused(line, report.reasons(refusal, transaction.step_lines))
  }

  number = next.snapshot.head.commits
  io.write_stdout("committed {number}\n") catch e { fail SessionError.unacknowledged(number, e) }
  next
}
