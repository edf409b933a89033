// Replays a store's log, to find the records that it comes to.
import io
import ./database { Database }
import ./layout { Head }
import ./meaning { Records, no_records }
import ./store_error { StoreError }
import ./store_files { log_damage, read_committed }
import ./store_folder { StoreFolder }

// What a run knows of a store as it was at one commit.
pub data Snapshot {
  head: Head,
  database: Database,
  logged_steps: Int,
  bookmark: io.Bookmark?,  // How this run left the log, if it made this commit by adding to it.
}

// Every store begins like this.
pub fn Snapshot.empty() -> Snapshot {
  Snapshot { head: Head {}, database: Database(), logged_steps: 0, bookmark: none }
}

// Brings a snapshot up to the latest head, which for an empty one loads the whole store. It checks
// all of the log, but replays only what's new, unless the log has been rewritten or restored.
pub fn Snapshot.catch_up(take self, folder: StoreFolder, latest: Head) -> Snapshot
    fails StoreError | io.Error {
  claim if succeeds { result.head == latest and result.bookmark is none }
  claim if succeeds { io.Folder.sync(_, "") returned _ }
  claim if succeeds {
    last read_committed(_, latest) returned saved
      and if (old @head).is_start_of(saved) {
        layout.decode_steps(saved[(old @head).log_size..]) is some(added) and every known: Records {
          if known.are_in(old @database.tables) {
            known.after(added).are_in(result.database.tables)
          }
        }
      } else {
        layout.decode_steps(saved) is some(all)
          and no_records().after(all).are_in(result.database.tables)
      }
  }

  // The log is read before the sync below, so that a rewrite has less time to remove it.
  saved = read_committed(folder, latest)
  has_only_grown = saved.slice(0, @head.log_size) is some(start) and @head.matches(start)
  Snapshot { head, database, logged_steps, .. } = if has_only_grown {
    take self
  } else {
    Snapshot.empty()
  }

  steps =
    layout.decode_steps(saved[head.log_size..]) else fail log_damage(latest, "can't be decoded")

  // Whoever renamed this head may not have synced its name yet, or may have been killed first. A
  // commit that has been shown to someone mustn't vanish in a power cut.
  folder.files.sync()

  // The steps run as one transaction, so that what's read meets the same checks as a commit.
  next = database.transact(steps) catch _ { fail log_damage(latest, "breaks a constraint") }
  Snapshot { head: latest, database: next, logged_steps: logged_steps + steps.size, bookmark: none }
}
