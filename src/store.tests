import system { FakeDisk }
import ./tables { Outlet }

with Fs, Disk, FileInfo, FileControl = FakeDisk.new()

fn add_panel(id: Str) -> List<Step> { [:add_panel(id, id)] }

fn panel_ids(store: Store) -> List<Text> { store.database.tables.panels.keys().sorted() }

fn store_with_panel() -> Store {
  create("db")
  open("db").commit(add_panel("a"))
}

test "commits are there when the store is opened again" {
  _ = store_with_panel().commit(add_panel("b"))
  expect panel_ids(open("db")) == ["a", "b"] and open("db").head.commits == 2
}

test "a commit is judged against what other runs have committed" {
  first = store_with_panel()
  _ = open("db").commit(add_panel("b"))
  expect first.commit([:add_panel("c", "b")]) fails :faults(_)
  expect panel_ids(first.commit(add_panel("c"))) == ["a", "b", "c"]
}

test "what an unfinished commit left is ignored, and then written over" {
  _ = store_with_panel()
  Fs.files["db/log.0"].append(layout.encode_steps(add_panel("unfinished")))
  expect panel_ids(open("db")) == ["a"]

  _ = open("db").commit(add_panel("b"))
  expect panel_ids(open("db")) == ["a", "b"]
}

test "a change to any committed byte is reported, and so is a cut" {
  _ = store_with_panel().commit(add_panel("b"))
  name = each("db/head", "db/log.0")
  whole = copy Fs.files[name]
  for at in 0..whole.size {
    Fs.files[name] = whole
    Fs.files[name][at] ^= 1
    expect open("db") fails :damaged(_)

    Fs.files[name].truncate(at)
    expect open("db") fails :damaged(_)
  }
}

test "a log that has an orphan is refused, even with the right checksum" {
  store = store_with_panel()
  save_head("db", append("db", store.head, [:add_outlet("o", Outlet { circuit: "c", label: "" })]))
  expect open("db") fails :damaged("log.0 breaks a constraint")
}

test "a store that has lost a file isn't taken for an empty one" {
  _ = store_with_panel()
  io.remove("db/log.0")
  expect open("db") fails :damaged("log.0 is missing")
  expect create("db") fails :not_empty
}
