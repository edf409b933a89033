// A database in a folder of its own.
//
// A commit adds its steps to the log, syncs them, and then replaces the head by a rename. That
// rename is the commit. Committed bytes are never written over, so a crash leaves nothing to
// repair, and anything that doesn't match the head is damage.
//
// Once the log is mostly history, a commit writes the records to a new log instead, and the same
// rename switches to that.
//
// Commits take turns under a lock. A reader needs none, since the bytes that a head refers to stay
// as they are until their whole log is removed.
import crc
import file_details
import file_trees
import io
import ./database { Database }
import ./layout { Head }
import ./meaning { Records, no_records }
import ./steps { Step }
import ./store_error { StoreError }
import ./store_folder { StoreFolder, is_real_name, open_folder }
import ./store_lock { lock }

// An open store. It holds no lock, so other runs may have moved on from its snapshot.
pub type Store { folder: StoreFolder, pub readonly snapshot: Snapshot }

// What a run knows of a store as it was at one commit.
pub data Snapshot {
  head: Head,
  database: Database,
  logged_steps: Int,
  bookmark: io.Bookmark?,  // How this run left the log, if it made this commit by adding to it.
}

// Every store begins like this.
fn Snapshot.empty() -> Snapshot {
  Snapshot { head: Head {}, database: Database(), logged_steps: 0, bookmark: none }
}

// Makes an empty store. Its folder has to be empty, since a store replaces and removes files there.
pub fn create(path: Path) fails StoreError | io.Error {
  io.make_folders(path)
  folder = open_folder(path)
  _lock = lock(folder)
  if not folder.files.list_names().all(name => file_trees.is_unfinished(name)) {
    fail StoreError.not_empty
  }

  save_head(folder, Head {})
}

// Reads and checks all that's committed.
pub fn open(path: Path) -> Store fails StoreError | io.Error {
  // It writes nothing and locks nothing, so no number of readers can keep a commit waiting.
  claim never uses files except [files.read, io.Folder.open_to_edit, io.Folder.sync]

  // It has the records that the steps in the head's log come to, and that head is durable.
  claim if succeeds {
    read_head returned result.snapshot.head and io.Folder.sync(_, "") returned _
  }

  claim if succeeds {
    last read_committed(_, result.snapshot.head) returned saved
      and layout.decode_steps(saved) is some(steps)
      and no_records().after(steps).are_in(result.snapshot.database.tables)
  }

  folder = open_folder(path)
  loop {
    head = read_head(folder)
    snapshot = Snapshot.empty().catch_up(folder, head) catch StoreError(problem) {
      // If a commit has moved to a new log meanwhile, it has removed this one.
      if read_head(folder).generation == head.generation { fail problem }
      continue
    }

    return Store { folder, snapshot }
  }
}

// Runs a transaction on the latest commit, and returns once it's durable.
pub fn Store.commit(take self, steps: [Step]) -> Store {
  spec known = old @snapshot

  claim never uses files except [
    files.read,
    lock,
    io.Folder.sync,
    append,
    rewrite,
    save_head,
    remove_unused_logs,
  ]

  // It reads the head once it has the store to itself. If another run has committed, it checks all
  // of the log before it judges anything, but decodes only what's new if the log has just grown.
  claim before read_head(_) { lock returned _ and StoreFolder.fail_if_replaced returned _ }
  claim before Database.transact(_, _) {
    last read_head returned latest
      and (latest == known.head or read_committed(_, latest) returned _)
  }

  claim before layout.decode_steps(encoded) {
    last read_committed returned saved
      and if known.head.is_start_of(saved) { encoded == saved[known.head.log_size..] }
  }

  // Once the transaction is accepted, it adds just those steps to the latest head's log, or else
  // writes the records that they ended with.
  claim before append(_, head, added, _) {
    last read_head returned latest
      and head == latest
      and Database.transact(_, steps) returned _
      and added == steps
  }

  claim before rewrite(_, head, records) {
    last read_head returned latest
      and head == latest
      and last Database.transact(_, steps) returned next
      and no_records().allow_all(records)
      and no_records().after(records).are_in(next.tables)
  }

  // The new head is that of what was written, and has the next number.
  claim before save_head(_, saved) {
    last read_head returned latest
      and saved.commits == latest.commits + 1
      and ((any append returned outcome { saved.has_log_of(outcome.0) })
        or (last rewrite returned written and saved.has_log_of(written)))
  }

  claim before remove_unused_logs(_, kept) { save_head(_, kept) returned _ }

  // Success means that the head was saved, and that the steps were run on the latest records.
  claim if succeeds {
    save_head(_, result.snapshot.head) returned _
      and last Database.transact(base, steps) returned next
      and is_latest_database(base, known)
      and identical(result.snapshot.database, next)
  }

  Store { folder, snapshot } = take self
  _lock = lock(folder, snapshot.head.log_size)
  folder.fail_if_replaced()
  latest = read_head(folder)
  Snapshot { head, database, logged_steps, bookmark } = if latest == snapshot.head {
    take snapshot
  } else {
    snapshot.catch_up(folder, latest)
  }

  next = database.transact(steps)
  should_rewrite =
    is_mostly_history(logged_steps + steps.size, next.record_count()) or is_log_shared(folder, head)
  step_count = if should_rewrite { next.record_count() } else { logged_steps + steps.size }
  (written, new_bookmark) = if should_rewrite {
    (rewrite(folder, head, next.as_steps()), none)
  } else {
    append(folder, head, steps, bookmark)
  }

  new_head = Head { ..written, commits: head.commits + 1 }
  save_head(folder, new_head)

  // The commit stands even if this fails, and the next one tries again.
  remove_unused_logs(folder, new_head) catch e {
    Log.line("panels: an unused log wasn't removed: {e}")
  }

  committed = Snapshot {
    head: new_head,
    database: next,
    logged_steps: step_count,
    bookmark: new_bookmark,
  }

  Store { folder, snapshot: committed }
}

// What a run already knew is used as it stands only if the head hasn't changed at all.
spec fn is_latest_database(database: Database, known: Snapshot) -> Bool {
  last read_head returned latest
    and if latest == known.head {
      identical(database, known.database)
    } else {
      any Snapshot.catch_up(_, _, head) returned caught_up {
        head == latest and identical(database, caught_up.database)
      }
    }
}

// This keeps a store of a few records from being rewritten at almost every commit.
const spare_steps = 32

// A rewrite at least halves the log, so its cost is spread over the steps that led to it.
fn is_mostly_history(logged_steps: Int, records: Int) -> Bool {
  logged_steps > 2 * records + spare_steps
}

// A copy of the store that's made of hard links has this same file as its log. What follows our
// committed bytes may then be that store's commits, so the file can't be cut or added to.
fn is_log_shared(folder: StoreFolder, head: Head) -> Bool fails StoreError | io.Error {
  name = folder.real_name(log_name(head.generation))
  file_details.metadata_in(folder.files, name) is some(log) and log.links > 1
}

const head_name = "head"

fn log_name(generation: Int) -> Text { "log.{generation}" }

// The name is that of a log, but not the one that the head refers to.
spec fn is_other_log(name: Str, head: Head) -> Bool {
  any other: Int { other != head.generation and name == log_name(other) }
}

fn log_damage(head: Head, problem: Str) -> StoreError {
  :damaged("{log_name(head.generation)} {problem}")
}

fn read_head(folder: StoreFolder) -> Head fails StoreError | io.Error {
  claim if succeeds {
    any io.Folder.read(_, name, _) returned saved {
      is_real_name(name, head_name) and layout.decode_head(saved) == result
    }
  }

  saved = folder.files.read(folder.real_name(head_name)) catch io.Error { reason: :missing, .. } {
    fail StoreError.no_store
  }

  layout.decode_head(saved) else fail StoreError.damaged("head can't be decoded")
}

fn save_head(folder: StoreFolder, head: Head) fails StoreError | io.Error {
  claim never uses files except [files.read, io.Folder.save]
  claim if succeeds { io.Folder.save(durable: true) returned _ }
  claim before io.Folder.save(_, name, saved, _, _) {
    is_real_name(name, head_name) and saved == head.encode()
  }

  target = folder.real_name(head_name)
  folder.files.save(target, head.encode()) catch e { fail StoreError.in_doubt(e) }
}

// Brings a snapshot up to the latest head, which for an empty one loads the whole store. It checks
// all of the log, but replays only what's new, unless the log has been rewritten or restored.
fn Snapshot.catch_up(take self, folder: StoreFolder, latest: Head) -> Snapshot
    fails StoreError | io.Error {
  claim if succeeds { result.head == latest and result.bookmark is none }
  claim if succeeds { io.Folder.sync(_, "") returned _ }
  claim if succeeds {
    last read_committed(_, latest) returned saved
      and if (old @head).is_start_of(saved) {
        layout.decode_steps(saved[(old @head).log_size..]) is some(added) and every known: Records {
          if known.are_in(old @database.tables) {
            known.after(added).are_in(result.database.tables)
          }
        }
      } else {
        layout.decode_steps(saved) is some(all)
          and no_records().after(all).are_in(result.database.tables)
      }
  }

  // The log is read before the sync below, so that a rewrite has less time to remove it.
  saved = read_committed(folder, latest)
  has_only_grown = saved.slice(0, @head.log_size) is some(start) and @head.matches(start)
  Snapshot { head, database, logged_steps, .. } = if has_only_grown {
    take self
  } else {
    Snapshot.empty()
  }

  steps =
    layout.decode_steps(saved[head.log_size..]) else fail log_damage(latest, "can't be decoded")

  // Whoever renamed this head may not have synced its name yet, or may have been killed first. A
  // commit that has been shown to someone mustn't vanish in a power cut.
  folder.files.sync()

  // The steps run as one transaction, so that what's read meets the same checks as a commit.
  next = database.transact(steps) catch _ { fail log_damage(latest, "breaks a constraint") }
  Snapshot { head: latest, database: next, logged_steps: logged_steps + steps.size, bookmark: none }
}

// Returns the committed part of the log, and fails unless that matches the head.
fn read_committed(folder: StoreFolder, head: Head) -> List<u8> fails StoreError | io.Error {
  claim if succeeds { result.size == head.log_size }
  claim if succeeds and head.log_size > 0 { crc.crc64(0, result) == head.log_checksum }

  if head.log_size == 0 { return [] }  // The first commit makes the file.

  log = folder.files.open(
    folder.real_name(log_name(head.generation))
  ) catch io.Error { reason: :missing, .. } {
    fail log_damage(head, "is missing")
  }

  saved = log.read_exact(0, head.log_size) else fail log_damage(head, "is cut short")
  if not head.matches(saved) { fail log_damage(head, "has the wrong checksum") }
  saved
}

// A file's size and times can miss a change. Reading this much takes less time than a sync, so a
// log up to this size is checked at every commit, whatever they say.
const always_checked_size = 65_536

spec fn is_log_checked(head: Head) -> Bool {
  read_committed(_, head) returned _
    or (head.log_size > always_checked_size
      and any io.Folder.open_appender returned log { log.change is :same })
}

// Makes the steps durable, and returns a head that includes them.
fn append(
  folder: StoreFolder,
  head: Head,
  steps: [Step],
  take bookmark: io.Bookmark?,
) -> (Head, io.Bookmark?) fails StoreError | io.Error {
  claim never uses files except [
    files.read,
    io.Folder.open_appender,
    io.Appender.cut_to,
    io.Appender.add,
    io.Appender.sync,
    io.Appender.into_bookmark,
  ]

  claim if succeeds { result.0 == head.extended(layout.encode_steps(steps)) }

  // What's synced is the committed bytes, untouched, and then these steps.
  claim before io.Folder.open_appender(path: opened) {
    is_real_name(opened, log_name(head.generation))
  }

  claim before io.Appender.cut_to(_, size) { size == head.log_size }
  claim before io.Appender.add(log, _) { log.size == head.log_size }
  claim if succeeds {
    any io.Appender.sync(log) returned _ {
      log.added == layout.encode_steps(steps) and log.synced_size == result.0.log_size
    }
  }

  // The log isn't touched until its checksum has been checked, or its size and times have.
  claim before io.Appender.cut_to(_, _) { is_log_checked(head) }
  claim before io.Appender.add(_, _) { is_log_checked(head) }

  // The log may have been damaged since it was loaded, and then these steps could never be read.
  name = folder.real_name(log_name(head.generation))
  if head.log_size > 0 and not folder.files.exists(name) { fail log_damage(head, "is missing") }
  var log = folder.files.open_appender(name, bookmark)
  if log.change is not :same or head.log_size <= always_checked_size {
    _ = read_committed(folder, head)
  }

  log.cut_to(head.log_size)  // This drops what an unfinished commit left.

  added = layout.encode_steps(steps)
  log.add(added)
  log.sync()
  (head.extended(added), log.into_bookmark())
}

// Makes the steps durable as the whole of a new log, and returns a head that refers to it.
fn rewrite(folder: StoreFolder, head: Head, steps: [Step]) -> Head fails StoreError | io.Error {
  claim never uses files except [files.read, io.Folder.remove, io.Folder.stage, io.Folder.sync]
  claim if succeeds {
    io.Folder.stage(durable: true) returned _ and io.Folder.sync(_, "") returned _
  }

  claim if succeeds {
    any io.Folder.stage(data: contents, at: at) returned _ {
      contents == layout.encode_steps(steps)
        and at == log_name(result.generation)
        and result.log_size == contents.size
        and result.log_checksum == crc.crc64(0, contents)
    }
  }

  // The log in use is sound, and stays as it is until the head has moved on.
  claim before io.Folder.stage(at: _) { read_committed(_, head) returned _ }
  claim before io.Folder.stage(at: name) { is_other_log(name, head) }
  claim before io.Folder.remove(_, name, _) { is_other_log(name, head) }
  claim before io.Folder.sync(_, _) { io.Folder.stage returned _ }

  _ = read_committed(folder, head)  // A damaged log is reported, and not replaced.

  contents = layout.encode_steps(steps)
  new_head = Head { commits: head.commits, generation: head.generation + 1 }.extended(contents)
  name = log_name(new_head.generation)
  folder.files.remove(name, durable: false)  // An unfinished commit may have left one.
  folder.files.stage(folder.real_name(log_name(head.generation)), contents, at: name)
  folder.files.sync()
  new_head
}

// A crash can leave the log from before a rewrite, or the new one from a rewrite that didn't
// finish.
fn remove_unused_logs(folder: StoreFolder, head: Head) fails io.Error {
  claim never uses files except [files.read, io.Folder.remove]
  claim before io.Folder.remove(_, name, _) { is_other_log(name, head) }

  for name in folder.files.list_names() {
    generation = name.trim_prefix("log.").parse_digits(10) else continue
    if generation != head.generation and name == log_name(generation) { folder.files.remove(name) }
  }
}
