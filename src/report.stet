// What the user reads: panel schedules, and the reasons for a refusal.
import shlex
import unicode
import ./database { Database, Faults, Refusal }
import ./index { Id }
import ./steps { Target }
import ./tables { Panel, Tables }

// Returns every panel's schedule, in order of name.
pub fn schedules(database: Database) -> Text {
  ids = database.tables.panels.keys().sorted_by(id => database.tables.panels[id].name_key[..])
  ids.map(id => schedule(database, id)).join("\n")
}

// Finds a panel by its name, or failing that by its id.
pub fn find_panel(database: Database, word: Str) -> Id? {
  named = database.tables.panels_by_name.ids(Panel(word).name_key).into_list()
  if named.first() is some(id) { return id }
  if database.tables.panels.has(word) { word } else { none }
}

// Returns one panel's circuits in order of position, each followed by its outlets.
pub fn schedule(database: Database, panel: Id) -> Text {
  require database.tables.panels.has(panel)

  tables = database.tables
  var circuits = tables.circuits_by_panel.ids(panel).into_list()
  circuits.sort_by_int(id => tables.circuits[id].slot.position)

  var rows: List<List<Text>> = [["Position", "Circuit", "Outlet", "Label"]]
  for id in circuits {
    circuit = tables.circuits[id]
    rows.push(["{circuit.slot.position}", id, "", circuit.label])
    for outlet in tables.outlets_by_circuit.ids(id).into_list().sorted() {
      rows.push(["", "", outlet, tables.outlets[outlet].label])
    }
  }

  body = if circuits.is_empty() { "No circuits\n" } else { unicode.format_table(rows, [:right]) }
  "{tables.panels[panel].name} (panel {panel})\n{body}"
}

pub fn totals(database: Database) -> Text {
  panels = database.tables.panels.size.with_noun("panel", "panels")
  circuits = database.tables.circuits.size.with_noun("circuit", "circuits")
  outlets = database.tables.outlets.size.with_noun("outlet", "outlets")
  "{panels}, {circuits}, {outlets}"
}

// Returns a line for each fault. `step_lines` has the line number of each of the steps.
pub fn reasons(refusal: Refusal, step_lines: [Int]) -> List<Text> {
  match refusal {
    :id_taken(at, target) => ["{title(target)} already exists (line {step_lines[at]})"]
    :id_unknown(at, target) => ["{title(target)} doesn't exist (line {step_lines[at]})"]
    :faults(faults) => clashes(faults) + dangling_references(faults)
  }
}

fn title(target: Target) -> Text { "{target.kind.name} {shlex.quote(target.id)}" }

fn clashes(faults: Faults) -> List<Text> {
  tables = faults.tables
  var lines = List<Text>()
  for _, ids in in_order(faults.clashing_panels).group_by(id => copy tables.panels[id].name_key) {
    lines.push("panels {listed(ids)} share the name {shlex.quote(tables.panels[ids[0]].name)}")
  }

  for slot, ids in in_order(faults.clashing_circuits)
      .group_by(id => copy tables.circuits[id].slot) {
    panel = shlex.quote(slot.panel)
    lines.push("circuits {listed(ids)} share position {slot.position} in panel {panel}")
  }

  lines
}

fn dangling_references(faults: Faults) -> List<Text> {
  circuits = in_order(faults.dangling_circuits).map(id => {
    panel = shlex.quote(faults.tables.circuits[id].slot.panel)
    "circuit {shlex.quote(id)} refers to panel {panel}, which doesn't exist"
  })

  outlets = in_order(faults.dangling_outlets).map(id => {
    circuit = shlex.quote(faults.tables.outlets[id].circuit)
    "outlet {shlex.quote(id)} refers to circuit {circuit}, which doesn't exist"
  })

  circuits + outlets
}

fn in_order(ids: Set<Id>) -> List<Id> { ids.keys().sorted() }

fn listed(ids: [Id]) -> Text { ids.map(id => shlex.quote(id)).join(", ") }
