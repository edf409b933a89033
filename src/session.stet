// Runs a script's transactions as they arrive. It stops at the first that fails, since later ones
// may depend on it.
import io
import ./database { Refusal }
import ./refusals
import ./script_reader { ScriptReader, Transaction }
import ./store { Store }

pub type SessionError =
  | refused(line: Int, reasons: List<Text>)
  | unacknowledged(commit: Int, io.Error)

pub fn run(folder: Path, take script: ScriptReader) {
  var reader = script, current = store.open(folder)
  while reader.next_transaction() is some(transaction) {
    current = commit(current, transaction, reader.line)
  }
}

fn commit(take current: Store, transaction: Transaction, line: Int) -> Store {
  // A commit is acknowledged only once the store has made it durable.
  claim before io.write_stdout(_) { Store.commit returned _ }
  claim before Store.commit(_, steps) { steps == transaction.steps }
  claim before io.write_stdout(text) {
    any Store.commit returned next { text == "committed {next.snapshot.head.commits}\n".bytes }
  }

  next = current.commit(transaction.steps) catch Refusal(refusal) {
    fail SessionError.refused(line, refusals.reasons(refusal, transaction.step_lines))
  }

  number = next.snapshot.head.commits
  io.write_stdout("committed {number}\n") catch e { fail SessionError.unacknowledged(number, e) }
  next
}
