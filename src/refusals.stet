// The reasons that the user is given for a refusal.
import shlex
import ./constraints { both_take, covers, share_half, takes }
import ./database { Faults, Refusal }
import ./index { Id }
import ./position { Half, Pole }
import ./steps { Target }
import ./tables { PanelSpace, Tables, size_text }

// Returns a line for each fault. `step_lines` has the line number of each of the steps.
pub fn reasons(refusal: Refusal, step_lines: [Int]) -> List<Text> {
  claim if refusal is :faults(faults) { result == fault_lines(faults) }

  match refusal {
    :id_taken(at, target) => ["{title(target)} already exists (line {step_lines[at]})"]
    :id_unknown(at, target) => ["{title(target)} doesn't exist (line {step_lines[at]})"]
    :faults(faults) => fault_lines(faults)
  }
}

fn title(target: Target) -> Text { "{target.kind.name} {shlex.quote(target.id)}" }

fn fault_lines(faults: Faults) -> List<Text> {
  // Every fault has its line, and there are no other lines. So no clash has a second one.
  claim every _, ids in panel_clashes(faults) { result.has(panel_clash_line(faults.tables, ids)) }
  claim every at, clash in circuit_clashes(faults) {
    result.get(panel_clashes(faults).size + at) == circuit_clash_line(clash)
  }

  claim every id in faults.dangling_circuits {
    result.has(dangling_circuit_line(faults.tables, id))
  }

  claim every id in faults.dangling_outlets { result.has(dangling_outlet_line(faults.tables, id)) }
  claim every id in faults.outside_circuits { result.has(outside_line(faults.tables, id)) }
  claim result.size
    == panel_clashes(faults).size
      + circuit_clashes(faults).size
      + faults.dangling_circuits.size
      + faults.dangling_outlets.size
      + faults.outside_circuits.size

  tables = faults.tables
  panel_clashes(faults).map((_, ids) => panel_clash_line(tables, ids))
    + circuit_clashes(faults).map(clash => circuit_clash_line(clash))
    + in_order(faults.dangling_circuits).map(id => dangling_circuit_line(tables, id))
    + in_order(faults.dangling_outlets).map(id => dangling_outlet_line(tables, id))
    + in_order(faults.outside_circuits).map(id => outside_line(tables, id))
}

fn panel_clashes(faults: Faults) -> Map<Text, List<Id>> {
  // Each panel that's at fault is listed under its own name, and no other panel is listed.
  claim if faults.is_exact() {
    every key: Text, id: Id {
      (result.get(key) is some(ids) and ids.has(id))
        == (faults.clashing_panels.has(id) and faults.tables.panels[id].name_key == key)
    }
  }

  in_order(faults.clashing_panels).group_by(id => name_key_of(faults.tables, id))
}

fn name_key_of(tables: Tables, id: Id) -> Text { tables.panels[id].name_key }

// Circuits that share a space, or one half of it.
data Clash { panel: Id, pole: Pole, ids: List<Id> }

spec fn Clash.is_on(self, space: PanelSpace, half: Half) -> Bool {
  @panel == space.panel and covers(@pole, space.number, half)
}

// It names several circuits, which are all of those that take each half that it's on.
spec fn Clash.is_true_of(self, tables: Tables) -> Bool {
  @ids.size > 1 and every space: PanelSpace, half: Half, id: Id {
    if @is_on(space, half) { @ids.has(id) == takes(tables, id, space, half) }
  }
}

// Returns the clashes in order of their first ids, and then of their poles.
fn circuit_clashes(faults: Faults) -> List<Clash> {
  claim every clash in result { clash.is_true_of(faults.tables) }

  // Each half that's shared is in a clash.
  claim if faults.is_exact() {
    every a: Id, b: Id, space: PanelSpace, half: Half {
      if both_take(faults.tables, a, b, space, half) {
        any clash in result { clash.is_on(space, half) }
      }
    }
  }

  // No half is in two clashes.
  claim every space: PanelSpace, half: Half { result.count(clash => clash.is_on(space, half)) <= 1 }

  var spaces = Set<PanelSpace>()
  for id in faults.clashing_circuits {
    invariant every done: Id, space: PanelSpace, half: Half {
      if faults.clashing_circuits.has(done)
          and not _rest.has(done)
          and takes(faults.tables, done, space, half) {
        spaces.has(space)
      }
    }

    faults.tables.circuits[id].slot.add_spaces_to(edit spaces)
  }

  prove if faults.is_exact() {
    every a: Id, b: Id, space: PanelSpace, half: Half {
      if both_take(faults.tables, a, b, space, half) {
        share_half(faults.tables, a, b) and spaces.has(space)
      }
    }
  }

  var clashes = List<Clash>()
  for space in spaces {
    invariant every clash in clashes { clash.is_true_of(faults.tables) }
    invariant every a: Id, b: Id, done: PanelSpace, half: Half {
      if both_take(faults.tables, a, b, done, half) and spaces.has(done) and not _rest.has(done) {
        any clash in clashes { clash.is_on(done, half) }
      }
    }

    invariant every p: PanelSpace, half: Half {
      clashes.count(clash => clash.is_on(p, half))
        <= if spaces.has(p) and not _rest.has(p) { 1 } else { 0 }
    }

    clashes.append(clashes_in(faults.tables, space))
  }

  clashes.sorted_by(clash => (clash.ids[0][..], clash.pole.order()))
}

fn clashes_in(tables: Tables, space: PanelSpace) -> List<Clash> {
  claim every clash in result { clash.is_true_of(tables) }
  claim every a: Id, b: Id, half: Half {
    if both_take(tables, a, b, space, half) {
      any clash in result { clash.is_on(space, half) }
    }
  }

  // Each half of this space is in one clash at most, and no other space is in any.
  claim every p: PanelSpace, half: Half {
    result.count(clash => clash.is_on(p, half)) <= if p == space { 1 } else { 0 }
  }

  PanelSpace { panel, number } = space
  (on_a, on_b) = (in_order(tables.circuits_on(space, :a)), in_order(tables.circuits_on(space, :b)))
  groups: List<Clash> = if on_a == on_b {
    [Clash { panel, pole: Pole { space: number }, ids: on_a }]
  } else {
    [
      Clash { panel, pole: Pole { space: number, half: :a }, ids: on_a },
      Clash { panel, pole: Pole { space: number, half: :b }, ids: on_b },
    ]
  }

  groups.filter(group => group.ids.size > 1)
}

fn panel_clash_line(tables: Tables, ids: [Id]) -> Text {
  "panels {listed(ids)} share the name {shlex.quote(tables.panels[ids[0]].name)}"
}

fn circuit_clash_line(clash: Clash) -> Text {
  panel = shlex.quote(clash.panel)
  "circuits {listed(clash.ids)} share position {clash.pole.text()} in panel {panel}"
}

fn dangling_circuit_line(tables: Tables, id: Id) -> Text {
  panel = shlex.quote(tables.circuits[id].slot.panel)
  "circuit {shlex.quote(id)} refers to panel {panel}, which doesn't exist"
}

fn dangling_outlet_line(tables: Tables, id: Id) -> Text {
  circuit = shlex.quote(tables.outlets[id].circuit)
  "outlet {shlex.quote(id)} refers to circuit {circuit}, which doesn't exist"
}

fn outside_line(tables: Tables, id: Id) -> Text {
  slot = tables.circuits[id].slot
  panel = "panel {shlex.quote(slot.panel)}, which has {size_text(tables.sizes[slot.panel])}"
  "circuit {shlex.quote(id)} at {slot.position.text()} is outside {panel}"
}

fn in_order(ids: Set<Id>) -> List<Id> {
  claim result.size == ids.size and every id: Id { result.has(id) == ids.has(id) }

  ids.keys().sorted()
}

fn listed(ids: [Id]) -> Text { ids.map(id => shlex.quote(id)).join(", ") }
