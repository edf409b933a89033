// The lock under which commits take turns, and how often a run asks for it.
import io
import tasks
import ./store_folder { StoreFolder }

// Each time the lock changes hands, its new holder checks all of the log. So the longer the log,
// the less often a run asks for a lock that's taken, and busy runs make many commits in each turn.
// The pause is a few times as long as that check.
const log_bytes_per_ms_of_pause = 250_000
const max_pauses = 20

pub fn lock(folder: StoreFolder, log_size: Size = 0) -> io.Lock fails io.Error {
  claim if succeeds { io.Folder.lock(shared: false) returned _ }

  pause = Duration.from_ms(log_size / log_bytes_per_ms_of_pause)
  if pause > 0s {
    for _ in 0..max_pauses {
      return folder.files.lock(wait: 0s) catch io.Error { reason: :busy, .. } {
        _ = tasks.sleep(pause)
        continue
      }
    }
  }

  folder.files.lock()
}
