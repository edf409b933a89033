// Compares transactions, and what's printed about them, with a slow model that's written from the
// spec. It has one list of rows and no indexes, and it checks every pair of rows at each commit.
import system { FakeDisk }
import ./database { Database, Refusal }
import ./helpers { padding, step_of, steps_of }
import ./refusals
import ./schedules
import ./steps { Kind, Step }
import ./store

// With so few ids and keys, steps often meet. Each kind of record uses the same ids.
type Name = a | b | c
type Key = Int where 1 <= it <= 3

// What's typed around the two words of a name, and between them. These all read the same.
table Spacing | edge: Str  | gap: Str {
  plain       | ""         | " "
  doubled     | " "        | "  "
  pasted      | ""         | "\u{a0}"
  hidden      | "\u{200b}" | " \u{ad} "
}

// Each pole is given by how far it is from the first, and then by any letter.
table Breaker | poles: Str {
  single      | "0"
  upper       | "0A"
  lower       | "0B"
  double      | "0 2"
  adjacent    | "0 1"
  triple      | "0 1 2"
  tall        | "0 2 4"
  inner       | "0B 2A"
  thin        | "0A 1A 2B"
}

// No pole is in a later space than this.
const last_space = 7

type Spaces = Int where 1 <= it <= last_space

// A key is a panel's name or a circuit's first space. A name may be typed in capitals.
data Row {
  kind: Kind,
  id: Name,
  parent: Name,
  key: Key,
  breaker: Breaker,
  is_capitals: Bool,
  spacing: Spacing,
  is_labeled: Bool,
  spaces: Spaces? = none,
}

type Action = add(Row) | move(Row) | label(Row) | size(Name, Spaces?) | delete(Row) | commit

fn Row.is_same_record(self, other: Row) -> Bool { @kind == other.kind and @id == other.id }

fn Row.is_child_of(self, other: Row) -> Bool {
  @parent == other.id and (@kind, other.kind) is (:circuit, :panel) | (:outlet, :circuit)
}

fn Row.poles(self) -> List<Text> {
  @breaker.poles.words().map(pole => "{@key + Int(pole[0] - '0')}{pole[1..]}")
}

fn Row.position(self) -> Text { @poles().join("/") }

// The halves that a circuit takes, such as 3A and 3B for a pole at 3.
fn Row.halves(self) -> List<Text> {
  @poles().flat_map(pole => if pole.size == 1 { ["{pole}A", "{pole}B"] } else { [copy pole] })
}

fn Row.clashes_with(self, other: Row) -> Bool {
  has_same_key = match @kind {
    :panel => @key == other.key
    :circuit => @parent == other.parent and @halves().any(half => other.halves().has(half))
    :outlet => false
  }

  @kind == other.kind and @id != other.id and has_same_key
}

// The words that give a row's name or its place.
fn Row.place(self) -> Text {
  match @kind {
    :panel => "{if @is_capitals { "NAME" } else { "name" }} {@key}"
    :circuit => "{@parent.name} {@position()}"
    :outlet => "{@parent.name}"
  }
}

fn Row.typed_place(self) -> Text {
  if @kind != :panel { return @place() }
  "'{@spacing.edge}{@place().replace(" ", @spacing.gap)}{@spacing.edge}'"
}

fn Row.title(self) -> Text { "{@kind.name} {@id.name}" }

fn Row.label(self) -> Str {
  if @is_labeled and @kind != :panel { `Al's/Jo's` } else { "" }
}

fn size_word(spaces: Int?) -> Text { spaces.map(count => "{count}") else "none" }

fn in_spaces(count: Int) -> Text {
  if count == 1 { "1 space" } else { "{count} spaces" }
}

fn Row.line(self) -> Text {
  "{@title()} {@place()} {if @kind == :panel { size_word(@spaces) } else { @label() }}"
}

// Returns the size of a circuit's panel, if the circuit goes past it.
fn Row.outgrown_size(self, rows: [Row]) -> Int? {
  if @kind != :circuit { return none }
  spaces = try rows.first_where(row => @is_child_of(row))?.spaces
  if @halves().any(half => Int(half[0] - '0') > spaces) { spaces } else { none }
}

fn remove_with_children(edit rows: List<Row>, parent: Row) {
  rows.retain(row => not row.is_same_record(parent))
  for child in rows.filter(row => row.is_child_of(parent)) {
    remove_with_children(edit rows, child)
  }
}

// Takes the action in the model, and returns it as a statement. Returns none if the action doesn't
// suit the ids that exist, which database.tests covers.
fn act(edit rows: List<Row>, action: Action) -> Text? {
  match action {
    :add(row) => {
      if rows.any(each => each.is_same_record(row)) { return none }
      rows.push(Row { ..row, spaces: none })
      "add {row.title()} {row.typed_place()} {row.label()}"
    }
    :move(row) => {
      at = try rows.find_where(each => each.is_same_record(row))
      rows[at] = Row { ..row, is_labeled: rows[at].is_labeled, spaces: rows[at].spaces }
      "{if row.kind == :panel { "rename" } else { "move" }} {row.title()} {row.typed_place()}"
    }
    :label(row) => {
      if row.kind == :panel { return none }
      at = try rows.find_where(each => each.is_same_record(row))
      rows[at].is_labeled = row.is_labeled
      "label {row.title()} \"{row.label()}\""
    }
    :size(id, spaces) => {
      at = try rows.find_where(each => each.kind == :panel and each.id == id)
      rows[at].spaces = spaces
      "size panel {id.name} {size_word(spaces)}"
    }
    :delete(row) => {
      if not rows.any(each => each.is_same_record(row)) { return none }
      remove_with_children(edit rows, row)
      "delete {row.title()}"
    }
    :commit => none
  }
}

fn model_faults(rows: [Row]) -> List<Text> {
  var faults = List<Text>()
  for row in rows {
    if rows.any(other => row.clashes_with(other)) { faults.push("clashing {row.title()}") }
    if row.kind != :panel and not rows.any(other => row.is_child_of(other)) {
      faults.push("dangling {row.title()}")
    }

    if row.outgrown_size(rows) is not none { faults.push("outside {row.title()}") }
  }

  faults.sorted()
}

fn ids_of(rows: [Row]) -> Text { rows.map(row => "{row.id.name}").join(", ") }

// The lines about shared positions that name this circuit first.
fn model_shares(rows: [Row], circuit: Row) -> List<Text> {
  neighbors = rows.filter(row => row.kind == :circuit and row.parent == circuit.parent)
  var lines = List<Text>()
  for space in 1..=last_space {
    is_alike = neighbors.all(row => row.halves().has("{space}A") == row.halves().has("{space}B"))
    for letter in ["A", "B"] {
      sharing = neighbors.filter(row => row.halves().has("{space}{letter}"))
      if sharing.size < 2 or sharing[0] != circuit { continue }
      at = "{space}{if is_alike { "" } else { letter }}"
      lines.push_unique(
        "circuits {ids_of(sharing)} share position {at} in panel {circuit.parent.name}"
      )
    }
  }

  lines
}

// What a refusal has to say: a line for each clash, then one for each dangling reference, and then
// one for each circuit that's outside its panel.
fn model_reasons(unsorted: [Row]) -> List<Text> {
  rows = unsorted.sorted_by(row => (Int(row.kind), Int(row.id)))
  var clashes = List<Text>(), dangling = List<Text>(), outside = List<Text>()
  for row in rows {
    rivals = rows.filter(other => row.clashes_with(other))
    if row.kind == :panel and rivals.first() is some(rival) and Int(row.id) < Int(rival.id) {
      clashes.push("panels {row.id.name}, {ids_of(rivals)} share the name '{row.place()}'")
    }

    if row.kind == :circuit { clashes.append(model_shares(rows, row)) }
    if row.kind != :panel and not rows.any(other => row.is_child_of(other)) {
      parent = "{if row.kind == :circuit { "panel" } else { "circuit" }} {row.parent.name}"
      dangling.push("{row.title()} refers to {parent}, which doesn't exist")
    }

    if row.outgrown_size(rows) is some(spaces) {
      panel = "panel {row.parent.name}, which has {in_spaces(spaces)}"
      outside.push("{row.title()} at {row.position()} is outside {panel}")
    }
  }

  clashes + dangling + outside
}

// What a circuit's schedule has at one pole.
fn model_pole(rows: [Row], circuit: Row, pole: Str) -> Text {
  at = circuit.poles().find(pole) else return ""
  if at > 0 {
    return "{pole} {circuit.id.name} (see {circuit.position()})\n"
  }

  var text = "{circuit.position()} {circuit.id.name} {circuit.label()}\n"
  for outlet in rows.filter(row => row.is_child_of(circuit)).sorted_by(row => Int(row.id)) {
    text.add("{outlet.id.name} {outlet.label()}\n")
  }

  text
}

// The free spaces and halves of a panel with these circuits, such as 4 and 5B.
fn model_free(circuits: [Row], spaces: Int) -> List<Text> {
  taken = circuits.flat_map(circuit => circuit.halves())
  var free = List<Text>()
  for space in 1..=spaces {
    halves = ["{space}A", "{space}B"].filter(half => not taken.has(half))
    if halves.size == 2 { free.push("{space}") } else { free.append(halves) }
  }

  free
}

// Every schedule, apart from its spacing, which schedules.tests covers.
fn model_schedules(rows: [Row]) -> Text {
  var text = ""
  for panel in rows.filter(row => row.kind == :panel).sorted_by(row => row.key) {
    circuits = rows.filter(row => row.is_child_of(panel))
    free = model_free(circuits, panel.spaces else 0)
    text.add("\n{panel.place()} (panel {panel.id.name})")
    if panel.spaces is some(spaces) {
      text.add(", {in_spaces(spaces)}, {free.count(pole => pole.size == 1)} free")
    }

    is_bare = circuits.is_empty() and panel.spaces is none
    text.add(if is_bare { "\nNo circuits\n" } else { "\nPosition Circuit Outlet Label\n" })
    for space in 1..=last_space {
      for letter in ["", "A", "B"] {
        for circuit in circuits { text.add(model_pole(rows, circuit, "{space}{letter}")) }
        if free.has("{space}{letter}") { text.add("{space}{letter} (free)\n") }
      }
    }
  }

  text
}

fn without_spacing(text: Str) -> List<Text> {
  text.trim().lines().map(line => line.words().list().join(" "))
}

fn real_faults(refusal: Refusal) -> List<Text> {
  :faults(faults) = refusal else panic("a step was refused over its id")
  lines = faults.clashing_panels.map(id => "clashing panel {id}")
    + faults.clashing_circuits.map(id => "clashing circuit {id}")
    + faults.dangling_circuits.map(id => "dangling circuit {id}")
    + faults.dangling_outlets.map(id => "dangling outlet {id}")
    + faults.outside_circuits.map(id => "outside circuit {id}")
  lines.sorted()
}

fn real_lines(real: Database) -> List<Text> {
  lines = real.tables.panels.map(
    (id, panel) => "panel {id} {panel.name} {size_word(real.tables.sizes.get(id))}"
  )
    + real.tables.circuits.map(
      (id, c) => "circuit {id} {c.slot.panel} {c.slot.position.text()} {c.label}"
    )
    + real.tables.outlets.map((id, outlet) => "outlet {id} {outlet.circuit} {outlet.label}")
  lines.sorted()
}

// Two panels, with a circuit and an outlet in each, so that there's something to change.
fn first_actions() -> List<Action> {
  var actions = List<Action>()
  for kind in Kind.all {
    actions.push(:add(Row {
      kind,
      id: :a,
      parent: :a,
      key: 1,
      breaker: :single,
      is_capitals: true,
      spacing: :plain,
      is_labeled: true,
    }))

    actions.push(:add(Row {
      kind,
      id: :b,
      parent: :b,
      key: 2,
      breaker: :single,
      is_capitals: false,
      spacing: :plain,
      is_labeled: false,
    }))
  }

  actions + [:commit]
}

test "transactions agree with a plain list of rows" (actions: List<Action>) {
  var real = Database(), steps = List<Step>(), committed = List<Row>(), rows = List<Row>()
  for action in first_actions() + actions + [:commit] {
    if act(edit rows, action) is some(line) { steps.push(step_of(line)) }
    if action != :commit { continue }

    var faults = List<Text>()
    real = real.transact(steps) catch refusal {
      faults = real_faults(refusal)
      expect refusals.reasons(refusal, []) == model_reasons(rows)
      copy real
    }

    expect faults == model_faults(rows)

    if faults.is_empty() { committed = rows } else { rows = committed }
    expect real_lines(real) == committed.map(row => row.line()).sorted()
    expect without_spacing(schedules.for_all_panels(real))
      == without_spacing(model_schedules(committed))
    expect real_lines(Database().transact(real.as_steps())) == real_lines(real)
    steps.clear()
  }
}

// One transaction, by either of two sessions. Padding makes its commit rewrite the log.
data Turn { is_other_session: Bool, actions: Actions, is_padded: Bool }
type Actions = List<Action> where it.size <= 8
type Turns = List<Turn> where it.size <= 12

test "two sessions that take turns leave files that agree with the model" (turns: Turns)
    with Fs, Disk, FileInfo, FileControl = FakeDisk.new() {
  store.create("db")
  var session = store.open("db"), other = store.open("db"), committed = List<Row>(), commits = 0
  first_turn = Turn { is_other_session: false, actions: first_actions(), is_padded: false }
  for turn in [first_turn] + turns {
    if turn.is_other_session { swap(edit session, edit other) }

    var rows = committed
    var steps = if turn.is_padded { padding(steps_of("add panel x X\ndelete panel x")) } else { [] }
    for action in turn.actions {
      if act(edit rows, action) is some(line) { steps.push(step_of(line)) }
    }

    var faults = List<Text>()
    session = session.commit(steps) catch Refusal(refusal) {
      faults = real_faults(refusal)
      store.open("db")
    }

    expect faults == model_faults(rows)
    if faults.is_empty() { (committed, commits) = (rows, commits + 1) }

    reopened = store.open("db")
    expect real_lines(reopened.snapshot.database) == committed.map(row => row.line()).sorted()
    expect real_lines(session.snapshot.database) == real_lines(reopened.snapshot.database)
    expect session.snapshot.head.commits == commits
      and reopened.snapshot.head == session.snapshot.head
  }
}

// Drawn actions seldom put this many circuits in one panel.
test "any three breakers in a panel are judged and printed as the model says" (
  breakers: [(Key, Breaker); 3],
  spaces: Spaces?,
) {
  var rows = List<Row>(), steps = List<Step>()
  panel = Row {
    kind: :panel,
    id: :a,
    parent: :a,
    key: 1,
    breaker: :single,
    is_capitals: false,
    spacing: :plain,
    is_labeled: true,
  }

  circuits = List.filled_by(3, i => Row {
    ..panel,
    kind: :circuit,
    id: Name.all[i],
    key: breakers[i].0,
    breaker: breakers[i].1,
  })

  for action in ([panel] + circuits).map(row => Action.add(row)) + [:size(:a, spaces)] {
    steps.push(step_of(act(edit rows, action) else panic("the action doesn't suit the ids")))
  }

  real = Database().transact(steps) catch refusal {
    expect refusals.reasons(refusal, []) == model_reasons(rows)
    expect real_faults(refusal) == model_faults(rows)
    return
  }

  expect model_faults(rows).is_empty()
  expect without_spacing(schedules.for_all_panels(real)) == without_spacing(model_schedules(rows))
}
