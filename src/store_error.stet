// What can be wrong with a store, apart from a failure of its disk.
import io

pub type StoreError =
  | no_store
  | not_empty
  | replaced
  | damaged(reason: Text)
  | in_doubt(io.Error)  // The new head may or may not have been saved.
