// The panel schedules that `show` prints.
import unicode
import ./constraints { covers, takes }
import ./database { Database }
import ./index { Id }
import ./names
import ./position { Half, Pole }
import ./tables { Panel, PanelSpace, Tables, size_text }

// Returns every panel's schedule, in order of name.
pub fn for_all_panels(database: Database) -> Text {
  ids = database.tables.panels.keys().sorted_by(id => database.tables.panels[id].name_key[..])
  ids.map(id => for_panel(database, id)).join("\n")
}

// Finds a panel by its name, or failing that by its id. The word is only tidied after that, since
// ids and old names may be untidy.
pub fn find_panel(database: Database, word: Str) -> Id? {
  if panel_named(database, word) is some(id) { return id }
  if database.tables.panels.has(word) { return word }
  panel_named(database, names.tidy(word))
}

fn panel_named(database: Database, name: Str) -> Id? {
  named = database.tables.panels_by_name.ids(Panel(name).name_key).into_list()
  named.first()
}

// Returns one panel's heading and its rows.
pub fn for_panel(database: Database, panel: Id) -> Text {
  require database.tables.panels.has(panel)

  tables = database.tables
  entries = entries_of(tables, panel)
  var heading = "{tables.panels[panel].name} (panel {panel})"
  if tables.sizes.get(panel) is some(size) {
    wholly_free = entries.count(entry => entry.circuit is none and entry.pole.half is none)
    heading.add(", {size_text(size)}, {wholly_free} free")
  }

  var rows: List<List<Text>> = [["Position", "Circuit", "Outlet", "Label"]]
  for entry in entries { add_rows(edit rows, tables, entry) }

  body = if entries.is_empty() { "No circuits\n" } else { unicode.format_table(rows, [:right]) }
  "{heading}\n{body}"
}

// One of a circuit's poles, or else a space or a half that's free.
data Entry { pole: Pole, circuit: Id? }

spec fn is_free(tables: Tables, space: PanelSpace, half: Half) -> Bool {
  tables.sizes.get(space.panel) is some(size)
    and space.number <= size
    and every id: Id { not takes(tables, id, space, half) }
}

fn entries_of(tables: Tables, panel: Id) -> List<Entry> {
  // A half is shown as free exactly when it's within the panel's size and no circuit takes it.
  claim every space: PanelSpace, half: Half {
    if space.panel == panel {
      (any entry in result {
        entry.circuit is none and covers(entry.pole, space.number, half)
      }) == is_free(tables, space, half)
    }
  }

  var entries = free_poles(tables, panel).map(pole => Entry { pole, circuit: none })
  for id in tables.circuits_by_panel.ids(panel) {
    for pole in tables.circuits[id].slot.position.poles {
      entries.push(Entry { pole, circuit: id })
    }
  }

  entries.sorted_by(entry => entry.pole.order())
}

// Returns each space that's free, and the free half of each that's half taken.
fn free_poles(tables: Tables, panel: Id) -> List<Pole> {
  claim every space: PanelSpace, half: Half {
    if space.panel == panel {
      (any pole in result { covers(pole, space.number, half) }) == is_free(tables, space, half)
    }
  }

  size = tables.sizes.get(panel) else return []
  var free = List<Pole>()
  for number in 1..size + 1 {
    invariant every done: PanelSpace, half: Half {
      if done.panel == panel {
        (any pole in free { covers(pole, done.number, half) })
          == (done.number < number and is_free(tables, done, half))
      }
    }

    space = PanelSpace { panel, number }
    match (tables.circuits_on(space, :a).is_empty(), tables.circuits_on(space, :b).is_empty()) {
      (true, true) => free.push(Pole { space: number })
      (true, false) => free.push(Pole { space: number, half: :a })
      (false, true) => free.push(Pole { space: number, half: :b })
      (false, false) => {}
    }
  }

  free
}

// A circuit and its outlets are listed at its first pole, and its later poles point back there.
fn add_rows(edit rows: List<List<Text>>, tables: Tables, entry: Entry) {
  id = entry.circuit else return rows.push([entry.pole.text(), "", "", "(free)"])
  circuit = tables.circuits[id]
  whole = circuit.slot.position.text()
  if entry.pole != circuit.slot.position.poles[0] {
    return rows.push([entry.pole.text(), id, "", "(see {whole})"])
  }

  rows.push([whole, id, "", circuit.label])
  for outlet in tables.outlets_by_circuit.ids(id).into_list().sorted() {
    rows.push(["", "", outlet, tables.outlets[outlet].label])
  }
}
