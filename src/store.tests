import file_details
import system { FakeDisk }
import tasks
import ./helpers { most_padded_records, padding, steps_to_rewrite }
import ./position { whole_space }
import ./tables { Circuit, Outlet, Slot }

with Fs, Disk, FileInfo, FileControl = FakeDisk.new()

fn add_panel(id: Str) -> List<Step> { [:add_panel(id, id)] }

fn rename_a() -> List<Step> { [:rename_panel("a", "z")] }

fn panel_ids(store: Store) -> List<Text> { store.snapshot.database.tables.panels.keys().sorted() }

fn store_with_panel() -> Store {
  create("db")
  open("db").commit(add_panel("a"))
}

test "commits are there when the store is opened again" {
  _ = store_with_panel().commit(add_panel("b"))
  expect panel_ids(open("db")) == ["a", "b"] and open("db").snapshot.head.commits == 2
}

test "a commit is judged against what other runs have committed" {
  first = store_with_panel()
  second = open("db")
  _ = open("db").commit(add_panel("b"))
  expect first.commit([:add_panel("c", "b")]) fails :faults(_)
  expect panel_ids(second.commit(add_panel("c"))) == ["a", "b", "c"]
}

test "what an unfinished commit left is ignored, and then written over" {
  _ = store_with_panel()
  Fs.files["db/log.0"].append(layout.encode_steps(add_panel("unfinished")))
  expect panel_ids(open("db")) == ["a"]

  _ = open("db").commit(add_panel("b"))
  expect panel_ids(open("db")) == ["a", "b"]
}

test "a change to any committed byte is reported, and so is a cut" {
  _ = store_with_panel().commit(add_panel("b"))
  name = each("db/head", "db/log.0")
  whole = copy Fs.files[name]
  for at in 0..whole.size {
    Fs.files[name] = whole
    Fs.files[name][at] ^= 1
    expect open("db") fails :damaged(_)

    Fs.files[name].truncate(at)
    expect open("db") fails :damaged(_)
  }
}

test "a log that has an orphan is refused, even with the right checksum" {
  store = store_with_panel()
  orphan = Step.add_outlet("o", Outlet { circuit: "c", label: "" })
  save_head(store.folder, append(store.folder, store.snapshot.head, [orphan], none).0)
  expect open("db") fails :damaged("log.0 breaks a constraint")
}

test "a store that has lost a file isn't taken for an empty one" {
  _ = store_with_panel()
  io.remove("db/log.0")
  expect open("db") fails :damaged("log.0 is missing")
  expect create("db") fails :not_empty
}

test "a log that's mostly history is rewritten, and only unused logs are removed" {
  var store = store_with_panel()
  for name in ["log.0.bak", "log.00", "0"] { Fs.files["db/{name}"] = [] }
  for i in 0..100 { store = store.commit([:rename_panel("a", "name {i}")]) }

  expect io.list_names("db") == ["0", "head", "log.0.bak", "log.00", "log.2"]
  expect open("db").snapshot.head.commits == 101
    and open("db").snapshot.logged_steps == store.snapshot.logged_steps
  expect open("db").snapshot.database.tables.panels["a"].name == "name 99"
}

test "the padding that other tests use makes a commit rewrite the log" {
  create("db")
  panels = List.filled_by(most_padded_records, i => Step.add_panel("p{i}", "p{i}"))
  store = open("db").commit(panels).commit(padding([:rename_panel("p0", "p0")]))
  expect store.snapshot.head.generation == 1
}

test "deleting most of the records frees their space" {
  many = List.filled_by(100, i => Step.add_panel("p{i}", "p{i}"))
  store = store_with_panel().commit(many)
  _ = store.commit(many.map(step => Step.delete(:panel, step.target().id)))
  expect io.read("db/log.1") == layout.encode_steps(add_panel("a"))
  expect not io.exists("db/log.0")
}

test "a run that's behind a rewrite catches up" {
  first = store_with_panel()
  _ = open("db").commit(add_panel("b") + padding(rename_a()))
  expect io.exists("db/log.1")
  expect panel_ids(first.commit(add_panel("c"))) == ["a", "b", "c"]
}

test "a run that's behind an empty commit doesn't reuse its number" {
  first = store_with_panel()
  expect open("db").commit([]).snapshot.head.commits == 2
  expect first.commit([]).snapshot.head.commits == 3 and open("db").snapshot.head.commits == 3
}

test "a run that's behind a rewrite catches up, even if the new log has the same size" {
  first = store_with_panel()
  second = open("db").commit(padding(rename_a()))
  expect second.snapshot.head.generation == 1
    and second.snapshot.head.log_size == first.snapshot.head.log_size

  _ = first.commit([:add_panel("b", "a")])
  store = open("db")
  panels = store.snapshot.database.tables.panels
  expect panels["a"].name == "z" and panels["b"].name == "a"
}

test "a run stops if its folder is removed, even if another is made in its place" {
  store = store_with_panel()
  io.remove_tree("db")
  if each(false, true) { _ = store_with_panel() }

  files = copy Fs.files
  expect store.commit(add_panel("b")) fails :replaced
  expect Fs.files == files
}

fn remove_files(folder: Path) {
  for name in io.list_names(folder) { io.remove("{folder}/{name}") }
}

test "a run catches up with a store made again in its folder, even at the same number and size" {
  first = store_with_panel()
  remove_files("db")
  create("db")
  _ = open("db").commit(add_panel("z"))
  expect panel_ids(first.commit(add_panel("b"))) == ["b", "z"]
}

test "a rewrite keeps each name and label as it was typed" {
  create("db")
  records: List<Step> = [
    :add_panel("P", " Cafe\u{301} "),
    :add_circuit("C", Circuit {
      slot: Slot { panel: "P", position: whole_space(7) },
      label: " Oven ",
    }),
    :add_outlet("O", Outlet { circuit: "C", label: " Range " }),
  ]
  _ = open("db").commit(records + padding([:move_outlet("O", "C")]))
  expect layout.decode_steps(io.read("db/log.1")) == records
}

test "a rewrite keeps sizes, and doesn't take them for history" {
  create("db")
  panels = List.filled_by(100, i => Step.add_panel("p{i}", "p{i}"))
  records = panels + panels.map(step => Step.size_panel(step.target().id, 42))
  history = List.filled(steps_to_rewrite(records.size), Step.size_panel("p0", 42))
  store = open("db").commit(records + history)
  expect layout.decode_steps(io.read("db/log.1")) == records
  expect store.snapshot.logged_steps == records.size

  expect store.commit(List.filled(200, Step.size_panel("p0", 6))).snapshot.head.generation == 1
}

test "a log that has a pole beyond its panel's size is refused, even with the right checksum" {
  store = store_with_panel().commit([:size_panel("a", 6)])
  circuit = Circuit { slot: Slot { panel: "a", position: whole_space(7) }, label: "" }
  save_head(
    store.folder,
    append(store.folder, store.snapshot.head, [:add_circuit("c", circuit)], none).0,
  )
  expect open("db") fails :damaged("log.0 breaks a constraint")
}

test "a store can be rewritten at its first commit, and down to nothing" {
  create("db")
  churn = padding(rename_a())
  _ = open("db").commit(add_panel("a") + churn + [:delete(:panel, "a")])
  expect io.list_names("db") == ["head", "log.1"]
  expect panel_ids(open("db").commit(add_panel("b"))) == ["b"]
}

test "a log that's cut while the store is open isn't added to" {
  store = store_with_panel()
  Fs.files["db/log.0"].truncate(1)
  expect store.commit(add_panel("b")) fails :damaged("log.0 is cut short")
  expect Fs.files["db/log.0"].size == 1
}

// The log is short, or else too long to be read again at every commit.
fn store_to_damage() -> Store {
  name = each("b", "b".repeat(100_000))
  store = store_with_panel().commit([:add_panel("b", name)])
  if each(false, true) { open("db") } else { store }
}

// A commit that adds to the log, or else one that rewrites it.
fn either_commit() -> List<Step> { each(rename_a(), padding(rename_a())) }

test "a log that's changed while the store is open is reported, and left alone" {
  store = store_to_damage()
  log = io.open_to_write("db/log.0")
  at = each(0, store.snapshot.head.log_size - 1)
  _ = tasks.sleep(1s)
  log.write_at(at, [Fs.files["db/log.0"][at] ^ 1])

  files = copy Fs.files
  expect store.commit(either_commit()) fails :damaged("log.0 has the wrong checksum")
  expect Fs.files == files
}

test "a log that's removed while the store is open is reported, and isn't made again" {
  store = store_to_damage()
  io.remove("db/log.0")
  expect store.commit(either_commit()) fails :damaged("log.0 is missing")
  expect io.list_names("db") == ["head"]
}

test "a log that's replaced by a good copy while the store is open is still added to" {
  store = store_to_damage()
  io.save("db/log.0", io.read("db/log.0") + layout.encode_steps(add_panel("unfinished")))
  _ = store.commit(add_panel("c"))
  expect panel_ids(open("db")) == ["a", "b", "c"]
}

test "a change that the disk's times don't show is found in a short log, and before a rewrite" {
  (name, steps) = each(("b", rename_a()), ("b".repeat(100_000), padding(rename_a())))
  store = store_with_panel().commit([:add_panel("b", name)])
  Fs.files["db/log.0"][0] ^= 1
  expect store.commit(steps) fails :damaged(_)
}

test "after another run's commit, a change that the disk's times don't show is found anywhere" {
  store = store_to_damage()
  latest = open("db").commit(each([], add_panel("c"))).snapshot.head
  at = each(0, store.snapshot.head.log_size - 1, latest.log_size - 1)
  Fs.files["db/log.0"][at] ^= 1

  files = copy Fs.files
  steps = if each(false, true) { either_commit() } else { add_panel("a") }  // That one is refused.
  expect store.commit(steps) fails :damaged("log.0 has the wrong checksum")
  expect Fs.files == files
}

test "what another run has added is refused if it's unsound, even with the right checksum" {
  store = store_with_panel()
  (added, problem) = each(
    (layout.encode_steps(add_panel("a")), "breaks a constraint"),
    (layout.encode_steps([:add_panel("b", "a")]), "breaks a constraint"),
    (copy layout.encode_steps(add_panel("b"))[..3], "can't be decoded"),
  )
  Fs.files["db/log.0"].extend(added)
  save_head(store.folder, store.snapshot.head.extended(added))
  expect store.commit([]) fails :damaged(reason) and reason == "log.0 {problem}"
}

test "a long log that nobody else has touched isn't read again at each commit" {
  store = store_with_panel().commit([:add_panel("b", "b".repeat(100_000))])
  before = Disk.read_at.calls.size
  _ = store.commit(add_panel("c")).commit(add_panel("d"))
  during = Disk.read_at.calls.size - before
  expect during == 0
  _ = open("db")
  expect Disk.read_at.calls.size > before
}

test "a log that doesn't hold whole steps is refused, even with the right checksum" {
  store = store_with_panel()
  Fs.files["db/log.0"].truncate(store.snapshot.head.log_size - 1)
  save_head(store.folder, Head { commits: 1 }.extended(io.read("db/log.0")))
  expect open("db") fails :damaged("log.0 can't be decoded")
}

test "a store's file may be a link to another file in its folder, but not to one outside" {
  _ = store_with_panel()
  name = each("head", "log.0")
  io.rename("db/{name}", "outside")
  file_details.make_symlink("../outside", "db/{name}")
  expect open("db") fails io.Error { reason: :denied, .. }

  io.remove("db/{name}")
  io.rename("outside", "db/inside")
  file_details.make_symlink("./inside", "db/{name}")
  _ = open("db").commit(add_panel("b") + either_commit())
  expect panel_ids(open("db")) == ["a", "b"]
}

test "a link isn't followed once the folder's path leads to another store's link" {
  create("db")
  io.rename("db/head", "db/ours")
  file_details.make_symlink("ours", "db/head")
  folder = open_folder("db")
  expect folder.real_name("head") == "ours"

  io.rename("db", "moved")
  create("db")
  io.rename("db/head", "db/theirs")
  file_details.make_symlink("theirs", "db/head")
  expect folder.real_name("head") fails :replaced
}

// Makes a snapshot as `cp -al` does.
fn link_files(from: Path, to: Path) {
  io.make_folders(to)
  for name in io.list_names(from) { file_details.make_hard_link("{from}/{name}", "{to}/{name}") }
}

test "a commit to a copy that's made of hard links leaves the original's commits alone" {
  store = store_with_panel()
  link_files("db", "snapshot")
  _ = store.commit(add_panel("b"))
  _ = open("snapshot").commit(add_panel("z"))
  expect panel_ids(open("db")) == ["a", "b"] and panel_ids(open("snapshot")) == ["a", "z"]
}

fn copy_files(from: Path, to: Path) {
  io.make_folders(to)
  for name in io.list_names(from) { io.copy_file("{from}/{name}", "{to}/{name}") }
}

// Something that's done to one of three stores. Padding makes a commit rewrite the log.
type StoreNumber = Int where 0 <= it < 3

type Event =
  | commit(to: StoreNumber, is_padded: Bool)
  | replace(from: StoreNumber, to: StoreNumber, is_linked: Bool, keeps_folder: Bool)

type Events = List<Event> where it.size <= 12

fn numbered_store(number: Int) -> Path { "stores/{number}" }

test "however stores are copied, a commit changes just the one that it's made to" (events: Events) {
  var sessions = List<Store>(), expected = List.filled(3, List<Text>())
  for number in 0..3 {
    create(numbered_store(number))
    sessions.push(open(numbered_store(number)))
  }

  for index, event in events {
    match event {
      :commit(to, is_padded) => {
        id = "p{index.zero_pad(2)}"
        steps = add_panel(id) + if is_padded { padding([:rename_panel(id, id)]) } else { [] }
        sessions.insert(to, sessions.remove(to).commit(steps))
        expected[to].push(id)
      }
      :replace(from, to, is_linked, keeps_folder) => if from != to {
        (source, target) = (numbered_store(from), numbered_store(to))
        if keeps_folder { remove_files(target) } else { io.remove_tree(target) }
        if is_linked { link_files(source, target) } else { copy_files(source, target) }
        expected[to] = expected[from]
        if not keeps_folder {
          expect sessions.remove(to).commit(add_panel("lost")) fails :replaced
          sessions.insert(to, open(target))
        }
      }
    }

    for number in 0..3 {
      expect panel_ids(open(numbered_store(number))) == expected[number]
    }
  }
}
