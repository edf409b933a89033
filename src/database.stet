// Transactions in memory. A Database never breaks a constraint, and the only way to change one is
// through a Draft, which may break any of them until it commits.
import ./constraints {
  both_take, is_outside, is_sound, lacks_circuit, lacks_panel, share_half, share_name,
}
import ./index { Id, has_several }
import ./meaning { Records, no_records }
import ./position { Half }
import ./steps { Step, Target }
import ./tables { Circuit, Outlet, Panel, PanelSize, PanelSpace, Tables }

pub type Database { pub readonly tables: Tables }
  claim is_sound(@tables)

pub fn Database.new() -> Database {
  claim no_records().are_in(result.tables)

  Database { tables: Tables() }
}

// How many steps `as_steps` gives. A panel's size counts, since it takes a step of its own.
pub fn Database.step_count(self) -> Int {
  @tables.panels.size + @tables.sizes.size + @tables.circuits.size + @tables.outlets.size
}

// Returns a transaction that makes this database from an empty one.
pub fn Database.as_steps(self) -> List<Step> {
  claim no_records().allow_all(result) and no_records().after(result).are_in(@tables)

  var steps = List<Step>()
  for id, panel in @tables.panels {
    spec made = no_records().after(steps)

    invariant no_records().allow_all(steps)
    invariant every p: Id {
      made.panel_names.get(p) == if _rest.has(p) { none } else { @tables.panels.get(p)?.name }
    }

    invariant made.sizes.is_empty() and made.circuits.is_empty() and made.outlets.is_empty()

    steps.push(:add_panel(id, panel.name))
  }

  spec with_panels = no_records().after(steps)
  for id, size in @tables.sizes {
    spec made = no_records().after(steps)

    invariant no_records().allow_all(steps)
    invariant every p: Id {
      made.sizes.get(p) == if _rest.has(p) { none } else { @tables.sizes.get(p) }
    }

    invariant identical(made, Records { ..with_panels, sizes: made.sizes })

    steps.push(:size_panel(id, size))
  }

  spec with_sizes = no_records().after(steps)
  for id, circuit in @tables.circuits {
    spec made = no_records().after(steps)

    invariant no_records().allow_all(steps)
    invariant every c: Id {
      made.circuits.get(c) == if _rest.has(c) { none } else { @tables.circuits.get(c) }
    }

    invariant identical(made, Records { ..with_sizes, circuits: made.circuits })

    steps.push(:add_circuit(id, circuit))
  }

  spec with_circuits = no_records().after(steps)
  for id, outlet in @tables.outlets {
    spec made = no_records().after(steps)

    invariant no_records().allow_all(steps)
    invariant every o: Id {
      made.outlets.get(o) == if _rest.has(o) { none } else { @tables.outlets.get(o) }
    }

    invariant identical(made, Records { ..with_circuits, outlets: made.outlets })

    steps.push(:add_outlet(id, outlet))
  }

  steps
}

// The tables as a transaction left them, and the ids of the records that are at fault there.
pub data Faults {
  tables: Tables,
  clashing_panels: Set<Id>,
  clashing_circuits: Set<Id>,
  dangling_circuits: Set<Id>,
  dangling_outlets: Set<Id>,
  outside_circuits: Set<Id>,
}

// Every record that's at fault is named, and no other.
pub spec fn Faults.is_exact(self) -> Bool {
  (every a: Id {
    @clashing_panels.has(a) == any b: Id { share_name(@tables, a, b) }
  })
    and (every a: Id {
      @clashing_circuits.has(a) == any b: Id { share_half(@tables, a, b) }
    })
    and (every id: Id { @dangling_circuits.has(id) == lacks_panel(@tables, id) })
    and (every id: Id { @dangling_outlets.has(id) == lacks_circuit(@tables, id) })
    and (every id: Id { @outside_circuits.has(id) == is_outside(@tables, id) })
}

pub type Refusal =
  | id_taken(step_index: Size, Target)
  | id_unknown(step_index: Size, Target)
  | faults(Faults)

// A refusal gives the first step that isn't allowed, or else how the transaction would have ended.
pub spec fn Refusal.is_true_of(self, start: Records, steps: [Step]) -> Bool {
  match self {
    :id_taken(at, target) | :id_unknown(at, target) => at < steps.size
      and start.allow_all(steps[..at])
      and not start.after(steps[..at]).allow(steps[at])
      and target == steps[at].target()
      and steps[at].is_add() == (self is :id_taken(_, _))
    :faults(named) => start.allow_all(steps) and start.after(steps).are_in(named.tables)
  }
}

// Runs a transaction. It works in place, so that its cost depends on the records that it touches
// and not on the size of the database. A refusal discards the half-changed database.
pub fn Database.transact(take self, steps: [Step]) -> Database fails Refusal {
  // It makes just the changes that its steps describe.
  claim every start: Records {
    if succeeds and start.are_in(old @tables) {
      start.allow_all(steps) and start.after(steps).are_in(result.tables)
    }
  }

  // Apart from each step's own id, only how it ends is judged.
  claim every start: Records, ending: Tables {
    if start.are_in(old @tables) and start.after(steps).are_in(ending) {
      succeeds == (start.allow_all(steps) and is_sound(ending))
    }
  }

  claim every start: Records {
    if fails refusal and start.are_in(old @tables) { refusal.is_true_of(start, steps) }
  }

  claim if fails :faults(named) { named.is_exact() and not is_sound(named.tables) }

  var draft = Draft { tables: take @tables }
  for index, step in steps {
    invariant every start: Records {
      if start.are_in(old @tables) {
        start.allow_all(steps[..index]) and start.after(steps[..index]).are_in(draft.tables)
      }
    }

    prove every start: Records {
      if start.allow_all(steps) { start.after(steps[..index]).allow(step) }
    } by {
      meaning.allows_each(start, steps, index)
    }

    draft.apply(index, step)
  }

  prove every start: Records, ending: Tables {
    if start.are_in(old @tables) and start.after(steps).are_in(ending) {
      is_sound(ending) == is_sound(draft.tables)
    }
  } by {
    meaning.records_decide_soundness(start.after(steps), ending, draft.tables)
  }

  draft.commit()
}

// A transaction that's under way, with the keys and the records that it has written.
type Draft {
  tables: Tables,
  written_names: Set<Text> = Set(),
  sized_panels: Set<Id> = Set(),
  written_spaces: Set<PanelSpace> = Set(),
  written_circuits: Set<Id> = Set(),
  written_outlets: Set<Id> = Set(),
}
  // Any fault involves something that was written, so a commit needn't look at the rest.
  claim every a: Id, b: Id {
    if share_name(@tables, a, b) { @written_names.has(@tables.panels[a].name_key) }
  }
  claim every a: Id, b: Id, space: PanelSpace, half: Half {
    if both_take(@tables, a, b, space, half) { @written_spaces.has(space) }
  }
  claim every id: Id {
    if lacks_panel(@tables, id) { @written_circuits.has(id) }
  }
  claim every id: Id {
    if lacks_circuit(@tables, id) { @written_outlets.has(id) }
  }
  claim every id: Id {
    if is_outside(@tables, id) {
      @written_circuits.has(id) or @sized_panels.has(@tables.circuits[id].slot.panel)
    }
  }

fn has_record(tables: Tables, target: Target) -> Bool {
  match target.kind {
    :panel => tables.panels.has(target.id)
    :circuit => tables.circuits.has(target.id)
    :outlet => tables.outlets.has(target.id)
  }
}

fn Draft.apply(edit self, index: Size, step: Step) fails Refusal {
  // A step is refused only over its own id, and never for a clash or a dangling reference.
  claim fails == (step.is_add() == has_record(old @tables, step.target()))
  claim if fails refusal {
    refusal is :id_taken(at, target) | :id_unknown(at, target)
      and at == index
      and target == step.target()
      and step.is_add() == (refusal is :id_taken(_, _))
  }

  claim every before: Records {
    if before.are_in(old @tables) { succeeds == before.allow(step) }
  }

  claim every before: Records {
    if succeeds and before.are_in(old @tables) { before.after_step(step).are_in(@tables) }
  }

  target = step.target()
  exists = has_record(@tables, target)
  if step.is_add() and exists { fail Refusal.id_taken(index, target) }
  if not step.is_add() and not exists { fail Refusal.id_unknown(index, target) }

  match step {
    :add_panel(id, name) | :rename_panel(id, name) => @put_panel(id, Panel(name))
    :size_panel(id, size) => @set_size(id, size)
    :add_circuit(id, circuit) => @put_circuit(id, circuit)
    :add_outlet(id, outlet) => @put_outlet(id, outlet)
    :move_circuit(id, slot) => @put_circuit(id, Circuit { ..@tables.circuits[id], slot })
    :move_outlet(id, circuit) => @put_outlet(id, Outlet { ..@tables.outlets[id], circuit })
    :label_circuit(id, label) => @put_circuit(id, Circuit { ..@tables.circuits[id], label })
    :label_outlet(id, label) => @put_outlet(id, Outlet { ..@tables.outlets[id], label })
    :delete(:panel, id) => @tables.delete_panel(id)
    :delete(:circuit, id) => @tables.delete_circuit(id)
    :delete(:outlet, id) => @tables.delete_outlet(id)
  }
}

fn Draft.put_panel(edit self, id: Id, take panel: Panel) {
  @written_names.add(panel.name_key)
  @tables.put_panel(id, panel)
}

fn Draft.set_size(edit self, id: Id, size: PanelSize?) {
  require @tables.panels.has(id)

  @sized_panels.add(id)
  @tables.set_size(id, size)
}

fn Draft.put_circuit(edit self, id: Id, take circuit: Circuit) {
  circuit.slot.add_spaces_to(edit @written_spaces)
  @written_circuits.add(id)
  @tables.put_circuit(id, circuit)
}

fn Draft.put_outlet(edit self, id: Id, take outlet: Outlet) {
  @written_outlets.add(id)
  @tables.put_outlet(id, outlet)
}

fn Draft.commit(take self) -> Database fails Refusal {
  claim succeeds == is_sound(old @tables)
  claim succeeds or fails :faults(_)
  claim if succeeds { identical(result.tables, old @tables) }
  claim if fails :faults(named) { named.is_exact() and identical(named.tables, old @tables) }

  faults = Faults {
    clashing_panels: @clashing_panels(),
    clashing_circuits: @clashing_circuits(),
    dangling_circuits: @dangling_circuits(),
    dangling_outlets: @dangling_outlets(),
    outside_circuits: @outside_circuits(),
    tables: take @tables,
  }

  if not faults.is_empty() { fail Refusal.faults(faults) }
  Database { tables: take faults.tables }
}

fn Faults.is_empty(self) -> Bool {
  claim if @is_exact() { result == is_sound(@tables) }

  // A set that isn't empty has a first id, and that record is at fault.
  prove if @clashing_panels.size > 0 { @clashing_panels.has(@clashing_panels.key_at(0)) }
  prove if @clashing_circuits.size > 0 { @clashing_circuits.has(@clashing_circuits.key_at(0)) }
  prove if @dangling_circuits.size > 0 { @dangling_circuits.has(@dangling_circuits.key_at(0)) }
  prove if @dangling_outlets.size > 0 { @dangling_outlets.has(@dangling_outlets.key_at(0)) }
  prove if @outside_circuits.size > 0 { @outside_circuits.has(@outside_circuits.key_at(0)) }
  @clashing_panels.is_empty()
    and @clashing_circuits.is_empty()
    and @dangling_circuits.is_empty()
    and @dangling_outlets.is_empty()
    and @outside_circuits.is_empty()
}

fn Draft.clashing_panels(self) -> Set<Id> {
  claim every a: Id {
    result.has(a) == any b: Id { share_name(@tables, a, b) }
  }

  @tables.panels_by_name.ids_sharing(@written_names)
}

fn Draft.clashing_circuits(self) -> Set<Id> {
  claim every a: Id {
    result.has(a) == any b: Id { share_half(@tables, a, b) }
  }

  var found = Set<Id>()
  for space in @written_spaces {
    invariant every a in found {
      any b: Id { share_half(@tables, a, b) }
    }

    invariant every a: Id, b: Id, done: PanelSpace, half: Half {
      if both_take(@tables, a, b, done, half) and not _rest.has(done) { found.has(a) }
    }

    if not @tables.circuits_by_space.is_key_shared(space) { continue }
    (on_a, on_b) = (@tables.circuits_on(space, :a), @tables.circuits_on(space, :b))
    if has_several(on_a) { found.add_all(on_a) }
    if has_several(on_b) { found.add_all(on_b) }
  }

  found
}

fn Draft.dangling_circuits(self) -> Set<Id> {
  claim every id: Id { result.has(id) == lacks_panel(@tables, id) }

  @written_circuits.filter(id => {
    @tables.circuits.get(id) is some(circuit) and not @tables.panels.has(circuit.slot.panel)
  })
}

fn Draft.dangling_outlets(self) -> Set<Id> {
  claim every id: Id { result.has(id) == lacks_circuit(@tables, id) }

  @written_outlets.filter(id => {
    @tables.outlets.get(id) is some(outlet) and not @tables.circuits.has(outlet.circuit)
  })
}

fn Draft.outside_circuits(self) -> Set<Id> {
  claim every id: Id { result.has(id) == is_outside(@tables, id) }

  var found = @written_circuits.filter(id => overruns(@tables, id))
  for panel in @sized_panels {
    invariant every id in found { is_outside(@tables, id) }
    invariant every id: Id {
      if is_outside(@tables, id) { found.has(id) or _rest.has(@tables.circuits[id].slot.panel) }
    }

    if not @tables.sizes.has(panel) { continue }  // It may have any number of circuits.
    found.add_all(@tables.circuits_by_panel.ids(panel).filter(id => overruns(@tables, id)))
  }

  found
}

fn overruns(tables: Tables, id: Id) -> Bool {
  claim result == is_outside(tables, id)

  tables.circuits.get(id) is some(circuit)
    and tables.sizes.get(circuit.slot.panel) is some(size)
    and not circuit.slot.position.fits(size)
}

// The steps of `as_steps` are accepted, and give the same records back.
pub proof fn as_steps_reads_back(database: Database) {
  claim Database().transact(database.as_steps()) returns again
    and has_same_records(again.tables, database.tables)
}

// The log is replayed as one transaction. That gives what its commits gave one at a time.
pub proof fn commits_replay_as_one(earlier: List<Step>, later: List<Step>, both: List<Step>) {
  require both == earlier + later
  claim if Database().transact(earlier) returns first and first.transact(later) returns second {
    Database().transact(both) returns replayed and has_same_records(replayed.tables, second.tables)
  }

  meaning.runs_in_order(no_records(), earlier, later)
}

spec fn has_same_records(a: Tables, b: Tables) -> Bool {
  every id: Id {
    a.panels.get(id)?.name == b.panels.get(id)?.name
      and a.sizes.get(id) == b.sizes.get(id)
      and a.circuits.get(id) == b.circuits.get(id)
      and a.outlets.get(id) == b.outlets.get(id)
  }
}
