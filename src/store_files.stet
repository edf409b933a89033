// Each way of reading or changing a store's head and its logs. store.stet says in what order.
import crc
import file_details
import io
import ./layout { Head }
import ./steps { Step }
import ./store_error { StoreError }
import ./store_folder { StoreFolder, is_real_name }

const head_name = "head"

fn log_name(generation: Int) -> Text { "log.{generation}" }

// The name is that of a log, but not the one that the head refers to.
spec fn is_other_log(name: Str, head: Head) -> Bool {
  any other: Int { other != head.generation and name == log_name(other) }
}

pub fn log_damage(head: Head, problem: Str) -> StoreError {
  :damaged("{log_name(head.generation)} {problem}")
}

pub fn read_head(folder: StoreFolder) -> Head fails StoreError | io.Error {
  claim if succeeds {
    any io.Folder.read(_, name, _) returned saved {
      is_real_name(name, head_name) and layout.decode_head(saved) == result
    }
  }

  saved = folder.files.read(folder.real_name(head_name)) catch io.Error { reason: :missing, .. } {
    fail StoreError.no_store
  }

  layout.decode_head(saved) else fail StoreError.damaged("head can't be decoded")
}

pub fn save_head(folder: StoreFolder, head: Head) fails StoreError | io.Error {
  claim never uses files except [files.read, io.Folder.save]
  claim if succeeds { io.Folder.save(durable: true) returned _ }
  claim before io.Folder.save(_, name, saved, _, _) {
    is_real_name(name, head_name) and saved == head.encode()
  }

  target = folder.real_name(head_name)
  folder.files.save(target, head.encode()) catch e { fail StoreError.in_doubt(e) }
}

// Returns the committed part of the log, and fails unless that matches the head.
pub fn read_committed(folder: StoreFolder, head: Head) -> List<u8> fails StoreError | io.Error {
  claim if succeeds { result.size == head.log_size }
  claim if succeeds and head.log_size > 0 { crc.crc64(0, result) == head.log_checksum }

  if head.log_size == 0 { return [] }  // The first commit makes the file.

  log = folder.files.open(
    folder.real_name(log_name(head.generation))
  ) catch io.Error { reason: :missing, .. } {
    fail log_damage(head, "is missing")
  }

  saved = log.read_exact(0, head.log_size) else fail log_damage(head, "is cut short")
  if not head.matches(saved) { fail log_damage(head, "has the wrong checksum") }
  saved
}

// A copy of the store that's made of hard links has this same file as its log. What follows our
// committed bytes may then be that store's commits, so the file can't be cut or added to.
pub fn is_log_shared(folder: StoreFolder, head: Head) -> Bool fails StoreError | io.Error {
  name = folder.real_name(log_name(head.generation))
  file_details.metadata_in(folder.files, name) is some(log) and log.links > 1
}

// A file's size and times can miss a change. Reading this much takes less time than a sync, so a
// log up to this size is checked at every commit, whatever they say.
const always_checked_size = 65_536

spec fn is_log_checked(head: Head) -> Bool {
  read_committed(_, head) returned _
    or (head.log_size > always_checked_size
      and any io.Folder.open_appender returned log { log.change is :same })
}

// Makes the steps durable, and returns a head that includes them.
pub fn append(
  folder: StoreFolder,
  head: Head,
  steps: [Step],
  take bookmark: io.Bookmark?,
) -> (Head, io.Bookmark?) fails StoreError | io.Error {
  claim never uses files except [
    files.read,
    io.Folder.open_appender,
    io.Appender.cut_to,
    io.Appender.add,
    io.Appender.sync,
    io.Appender.into_bookmark,
  ]

  claim if succeeds { result.0 == head.extended(layout.encode_steps(steps)) }

  // What's synced is the committed bytes, untouched, and then these steps.
  claim before io.Folder.open_appender(path: opened) {
    is_real_name(opened, log_name(head.generation))
  }

  claim before io.Appender.cut_to(_, size) { size == head.log_size }
  claim before io.Appender.add(log, _) { log.size == head.log_size }
  claim if succeeds {
    any io.Appender.sync(log) returned _ {
      log.added == layout.encode_steps(steps) and log.synced_size == result.0.log_size
    }
  }

  // The log isn't touched until its checksum has been checked, or its size and times have.
  claim before io.Appender.cut_to(_, _) { is_log_checked(head) }
  claim before io.Appender.add(_, _) { is_log_checked(head) }

  // The log may have been damaged since it was loaded, and then these steps could never be read.
  name = folder.real_name(log_name(head.generation))
  if head.log_size > 0 and not folder.files.exists(name) { fail log_damage(head, "is missing") }
  var log = folder.files.open_appender(name, bookmark)
  if log.change is not :same or head.log_size <= always_checked_size {
    _ = read_committed(folder, head)
  }

  log.cut_to(head.log_size)  // This drops what an unfinished commit left.

  added = layout.encode_steps(steps)
  log.add(added)
  log.sync()
  (head.extended(added), log.into_bookmark())
}

// Makes the steps durable as the whole of a new log, and returns a head that refers to it.
pub fn rewrite(folder: StoreFolder, head: Head, steps: [Step]) -> Head fails StoreError | io.Error {
  claim never uses files except [files.read, io.Folder.remove, io.Folder.stage, io.Folder.sync]
  claim if succeeds {
    io.Folder.stage(durable: true) returned _ and io.Folder.sync(_, "") returned _
  }

  claim if succeeds {
    any io.Folder.stage(data: contents, at: at) returned _ {
      contents == layout.encode_steps(steps)
        and at == log_name(result.generation)
        and result.log_size == contents.size
        and result.log_checksum == crc.crc64(0, contents)
    }
  }

  // The log in use is sound, and stays as it is until the head has moved on.
  claim before io.Folder.stage(at: _) { read_committed(_, head) returned _ }
  claim before io.Folder.stage(at: name) { is_other_log(name, head) }
  claim before io.Folder.remove(_, name, _) { is_other_log(name, head) }
  claim before io.Folder.sync(_, _) { io.Folder.stage returned _ }

  _ = read_committed(folder, head)  // A damaged log is reported, and not replaced.

  contents = layout.encode_steps(steps)
  new_head = Head { commits: head.commits, generation: head.generation + 1 }.extended(contents)
  name = log_name(new_head.generation)
  folder.files.remove(name, durable: false)  // An unfinished commit may have left one.
  folder.files.stage(folder.real_name(log_name(head.generation)), contents, at: name)
  folder.files.sync()
  new_head
}

// A crash can leave the log from before a rewrite, or the new one from a rewrite that didn't
// finish.
pub fn remove_unused_logs(folder: StoreFolder, head: Head) fails io.Error {
  claim never uses files except [files.read, io.Folder.remove]
  claim before io.Folder.remove(_, name, _) { is_other_log(name, head) }

  for name in folder.files.list_names() {
    generation = name.trim_prefix("log.").parse_digits(10) else continue
    if generation != head.generation and name == log_name(generation) { folder.files.remove(name) }
  }
}
