// A store's folder is opened once, and every file is reached through that. So whatever becomes of
// its path, no other folder is read or changed.
import file_details
import io
import ./store_error { StoreError }

// A store's folder, and the path that led to it when it was opened.
pub type StoreFolder { pub readonly files: io.Folder, path: Path }

pub fn open_folder(path: Path) -> StoreFolder fails StoreError | io.Error {
  files = io.Folder.open_to_edit(path) catch io.Error { reason: :missing, .. } {
    fail StoreError.no_store
  }

  StoreFolder { files, path }
}

// The folder is held open, so no other can be given its identity.
pub fn StoreFolder.fail_if_replaced(self) fails StoreError | io.Error {
  opened = file_details.metadata_of(@files)
  found = file_details.metadata(@path, follow: true) else fail StoreError.replaced
  if not found.is_same_file(opened) { fail StoreError.replaced }
}

// An open folder follows no link, but a store's file may be a link to another file in its folder.
pub fn StoreFolder.real_name(self, name: Str) -> Text fails StoreError | io.Error {
  // A link is read by way of the folder's path, which may have led to another store's link by then.
  claim if succeeds {
    after file_details.resolve_inside_text returned _ { StoreFolder.fail_if_replaced returned _ }
  }

  if @files.stat(name)?.kind is not some(:link) { return name }
  target = file_details.resolve_inside_text(@path, name, :follow)
  @fail_if_replaced()
  target
}

pub spec fn is_real_name(found: Str, name: Str) -> Bool {
  any StoreFolder.real_name(_, given) returned real { given == name and real == found }
}
