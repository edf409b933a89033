// A database in a folder of its own.
//
// A commit adds its steps to the log, syncs them, and then replaces the head by a rename. That
// rename is the commit. Committed bytes are never written over, so a crash leaves nothing to
// repair, and anything that doesn't match the head is damage.
//
// Once the log is mostly history, a commit writes the records to a new log instead, and the same
// rename switches to that.
//
// Commits take turns under a lock. A reader needs none, since the bytes that a head refers to stay
// as they are until their whole log is removed.
import file_trees
import io
import ./database { Database }
import ./layout { Head }
import ./meaning { no_records }
import ./snapshot { Snapshot }
import ./steps { Step }
import ./store_error { StoreError }
import ./store_files {
  append, is_log_shared, read_committed, read_head, remove_unused_logs, rewrite, save_head,
}
import ./store_folder { StoreFolder, open_folder }
import ./store_lock { lock }

// An open store. It holds no lock, so other runs may have moved on from its snapshot.
pub type Store { folder: StoreFolder, pub readonly snapshot: Snapshot }

// Makes an empty store. Its folder has to be empty, since a store replaces and removes files there.
pub fn create(path: Path) fails StoreError | io.Error {
  io.make_folders(path)
  folder = open_folder(path)
  _lock = lock(folder)
  if not folder.files.list_names().all(name => file_trees.is_unfinished(name)) {
    fail StoreError.not_empty
  }

  save_head(folder, Head {})
}

// Reads and checks all that's committed.
pub fn open(path: Path) -> Store fails StoreError | io.Error {
  // It writes nothing and locks nothing, so no number of readers can keep a commit waiting.
  claim never uses files except [files.read, io.Folder.open_to_edit, io.Folder.sync]

  // It has the records that the steps in the head's log come to, and that head is durable.
  claim if succeeds {
    read_head returned result.snapshot.head and io.Folder.sync(_, "") returned _
  }

  claim if succeeds {
    last read_committed(_, result.snapshot.head) returned saved
      and layout.decode_steps(saved) is some(steps)
      and no_records().after(steps).are_in(result.snapshot.database.tables)
  }

  folder = open_folder(path)
  loop {
    head = read_head(folder)
    snapshot = Snapshot.empty().catch_up(folder, head) catch StoreError(problem) {
      // If a commit has moved to a new log meanwhile, it has removed this one.
      if read_head(folder).generation == head.generation { fail problem }
      continue
    }

    return Store { folder, snapshot }
  }
}

// Runs a transaction on the latest commit, and returns once it's durable.
pub fn Store.commit(take self, steps: [Step]) -> Store {
  spec known = old @snapshot

  claim never uses files except [
    files.read,
    lock,
    io.Folder.sync,
    append,
    rewrite,
    save_head,
    remove_unused_logs,
  ]

  // It reads the head once it has the store to itself. If another run has committed, it checks all
  // of the log before it judges anything, but decodes only what's new if the log has just grown.
  claim before read_head(_) { lock returned _ and StoreFolder.fail_if_replaced returned _ }
  claim before Database.transact(_, _) {
    last read_head returned latest
      and (latest == known.head or read_committed(_, latest) returned _)
  }

  claim before layout.decode_steps(encoded) {
    last read_committed returned saved
      and if known.head.is_start_of(saved) { encoded == saved[known.head.log_size..] }
  }

  // Once the transaction is accepted, it adds just those steps to the latest head's log, or else
  // writes the records that they ended with.
  claim before append(_, head, added, _) {
    last read_head returned latest
      and head == latest
      and Database.transact(_, steps) returned _
      and added == steps
  }

  claim before rewrite(_, head, records) {
    last read_head returned latest
      and head == latest
      and last Database.transact(_, steps) returned next
      and no_records().allow_all(records)
      and no_records().after(records).are_in(next.tables)
  }

  // The new head is that of what was written, and has the next number.
  claim before save_head(_, saved) {
    last read_head returned latest
      and saved.commits == latest.commits + 1
      and ((any append returned outcome { saved.has_log_of(outcome.0) })
        or (last rewrite returned written and saved.has_log_of(written)))
  }

  claim before remove_unused_logs(_, kept) { save_head(_, kept) returned _ }

  // Success means that the head was saved, and that the steps were run on the latest records.
  claim if succeeds {
    save_head(_, result.snapshot.head) returned _
      and last Database.transact(base, steps) returned next
      and is_latest_database(base, known)
      and identical(result.snapshot.database, next)
  }

  Store { folder, snapshot } = take self
  _lock = lock(folder, snapshot.head.log_size)
  folder.fail_if_replaced()
  latest = read_head(folder)
  Snapshot { head, database, logged_steps, bookmark } = if latest == snapshot.head {
    take snapshot
  } else {
    snapshot.catch_up(folder, latest)
  }

  next = database.transact(steps)
  (steps_if_added, steps_if_rewritten) = (logged_steps + steps.size, next.step_count())
  should_rewrite =
    is_mostly_history(steps_if_added, steps_if_rewritten) or is_log_shared(folder, head)
  (written, new_bookmark) = if should_rewrite {
    (rewrite(folder, head, next.as_steps()), none)
  } else {
    append(folder, head, steps, bookmark)
  }

  new_head = Head { ..written, commits: head.commits + 1 }
  save_head(folder, new_head)

  // The commit stands even if this fails, and the next one tries again.
  remove_unused_logs(folder, new_head) catch e {
    Log.line("panels: an unused log wasn't removed: {e}")
  }

  committed = Snapshot {
    head: new_head,
    database: next,
    logged_steps: if should_rewrite { steps_if_rewritten } else { steps_if_added },
    bookmark: new_bookmark,
  }

  Store { folder, snapshot: committed }
}

// What a run already knew is used as it stands only if the head hasn't changed at all.
spec fn is_latest_database(database: Database, known: Snapshot) -> Bool {
  last read_head returned latest
    and if latest == known.head {
      identical(database, known.database)
    } else {
      any Snapshot.catch_up(_, _, head) returned caught_up {
        head == latest and identical(database, caught_up.database)
      }
    }
}

// This keeps a store of a few records from being rewritten at almost every commit.
pub const spare_steps = 32

// A rewrite at least halves the log, so its cost is spread over the steps that led to it.
fn is_mostly_history(logged_steps: Int, needed_steps: Int) -> Bool {
  logged_steps > 2 * needed_steps + spare_steps
}
