import system { FakeDisk }
import ./tables { Outlet }

with Fs, Disk, FileInfo, FileControl = FakeDisk.new()

fn add_panel(id: Str) -> List<Step> { [:add_panel(id, id)] }

fn panel_ids(store: Store) -> List<Text> { store.database.tables.panels.keys().sorted() }

fn store_with_panel() -> Store {
  create("db")
  open("db").commit(add_panel("a"))
}

test "commits are there when the store is opened again" {
  _ = store_with_panel().commit(add_panel("b"))
  expect panel_ids(open("db")) == ["a", "b"] and open("db").head.commits == 2
}

test "a commit is judged against what other runs have committed" {
  first = store_with_panel()
  _ = open("db").commit(add_panel("b"))
  expect first.commit([:add_panel("c", "b")]) fails :faults(_)
  expect panel_ids(first.commit(add_panel("c"))) == ["a", "b", "c"]
}

test "what an unfinished commit left is ignored, and then written over" {
  _ = store_with_panel()
  Fs.files["db/log.0"].append(layout.encode_steps(add_panel("unfinished")))
  expect panel_ids(open("db")) == ["a"]

  _ = open("db").commit(add_panel("b"))
  expect panel_ids(open("db")) == ["a", "b"]
}

test "a change to any committed byte is reported, and so is a cut" {
  _ = store_with_panel().commit(add_panel("b"))
  name = each("db/head", "db/log.0")
  whole = copy Fs.files[name]
  for at in 0..whole.size {
    Fs.files[name] = whole
    Fs.files[name][at] ^= 1
    expect open("db") fails :damaged(_)

    Fs.files[name].truncate(at)
    expect open("db") fails :damaged(_)
  }
}

test "a log that has an orphan is refused, even with the right checksum" {
  store = store_with_panel()
  save_head("db", append("db", store.head, [:add_outlet("o", Outlet { circuit: "c", label: "" })]))
  expect open("db") fails :damaged("log.0 breaks a constraint")
}

test "a store that has lost a file isn't taken for an empty one" {
  _ = store_with_panel()
  io.remove("db/log.0")
  expect open("db") fails :damaged("log.0 is missing")
  expect create("db") fails :not_empty
}

test "a log that's mostly history is rewritten, and only unused logs are removed" {
  var store = store_with_panel()
  for name in ["log.0.bak", "log.00", "0"] { Fs.files["db/{name}"] = [] }
  for i in 0..100 { store = store.commit([:rename_panel("a", "name {i}")]) }

  expect io.list_names("db") == ["0", "head", "log.0.bak", "log.00", "log.2"]
  expect open("db").head.commits == 101 and open("db").logged_steps == store.logged_steps
  expect open("db").database.tables.panels["a"].name == "name 99"
}

test "deleting most of the records frees their space" {
  many = List.filled_by(100, i => Step.add_panel("p{i}", "p{i}"))
  store = store_with_panel().commit(many)
  _ = store.commit(many.map(step => Step.delete(:panel, step.target().id)))
  expect io.read("db/log.1") == layout.encode_steps(add_panel("a"))
  expect not io.exists("db/log.0")
}

test "a run that's behind a rewrite catches up" {
  first = store_with_panel()
  _ = open("db").commit(add_panel("b") + List.filled(40, Step.rename_panel("a", "z")))
  expect io.exists("db/log.1")
  expect panel_ids(first.commit(add_panel("c"))) == ["a", "b", "c"]
}

test "a store can be rewritten at its first commit, and down to nothing" {
  create("db")
  churn = List.filled(40, Step.rename_panel("a", "z"))
  _ = open("db").commit(add_panel("a") + churn + [:delete(:panel, "a")])
  expect io.list_names("db") == ["head", "log.1"]
  expect panel_ids(open("db").commit(add_panel("b"))) == ["b"]
}

test "a log that's cut while the store is open isn't added to" {
  store = store_with_panel()
  Fs.files["db/log.0"].truncate(1)
  expect store.commit(add_panel("b")) fails :damaged("log.0 is cut short")
  expect Fs.files["db/log.0"].size == 1
}
