// The tables and their indexes. They may hold clashes and dangling references, as they do
// partway through a transaction.
import unicode
import ./constraints { takes }
import ./index { Id, Index }
import ./position { Half, Pole, Position, Space }

// How many spaces a panel has.
pub type PanelSize = Int where 1 <= it <= 999

pub fn size_text(size: PanelSize) -> Text { size.with_noun("space", "spaces") }

// All that one breaker takes up in one panel, which may be several spaces or just half of one.
pub data Slot { panel: Id, position: Position }

// One space in one panel.
pub data PanelSpace { panel: Id, number: Space }

fn Slot.space_of(self, pole: Pole) -> PanelSpace {
  PanelSpace { panel: @panel, number: pole.space }
}

pub fn Slot.add_spaces_to(self, edit spaces: Set<PanelSpace>) {
  claim every p: PanelSpace {
    spaces.has(p) == ((old spaces).has(p) or has_pole_in(self, p))
  }

  for at, pole in @position.poles {
    invariant every p: PanelSpace {
      spaces.has(p) == ((old spaces).has(p) or is_among_first(self, at, p))
    }

    spaces.add(@space_of(pole))
  }
}

pub data Circuit { slot: Slot, label: Text }
pub data Outlet { circuit: Id, label: Text }

// Two panels have the same name if they have the same key.
pub type Panel { pub readonly name: Text, pub readonly name_key: Text }
  claim @name_key == unicode.name_key(@name)

pub fn Panel.new(name: Str) -> Panel { Panel { name, name_key: unicode.name_key(name) } }

pub type Tables {
  pub readonly panels: Map<Id, Panel> = Map(),
  pub readonly sizes: Map<Id, PanelSize> = Map(),
  pub readonly circuits: Map<Id, Circuit> = Map(),
  pub readonly outlets: Map<Id, Outlet> = Map(),
  pub readonly panels_by_name: Index<Text> = Index(),
  pub readonly circuits_by_space: Index<PanelSpace> = Index(),
  pub readonly circuits_by_panel: Index<Id> = Index(),
  pub readonly outlets_by_circuit: Index<Id> = Index(),
}
  claim every id: Id {
    if @sizes.has(id) { @panels.has(id) }
  }
  // Each index lists exactly the records that have each key.
  claim every key: Text, id: Id {
    @panels_by_name.has(key, id) == (@panels.has(id) and @panels[id].name_key == key)
  }
  claim every space: PanelSpace, id: Id {
    @circuits_by_space.has(space, id)
      == (@circuits.has(id) and has_pole_in(@circuits[id].slot, space))
  }
  claim every panel: Id, id: Id {
    @circuits_by_panel.has(panel, id) == is_in(@circuits, id, panel)
  }
  claim every circuit: Id, id: Id {
    @outlets_by_circuit.has(circuit, id) == is_on(@outlets, id, circuit)
  }

pub spec fn has_pole_in(slot: Slot, space: PanelSpace) -> Bool {
  slot.panel == space.panel and any pole in slot.position.poles { pole.space == space.number }
}

// One of the slot's first few poles is in this space.
spec fn is_among_first(slot: Slot, count: Int, space: PanelSpace) -> Bool {
  slot.panel == space.panel
    and any at in 0..count { slot.position.poles.get(at)?.space == space.number }
}

pub spec fn is_in(circuits: Map<Id, Circuit>, id: Id, panel: Id) -> Bool {
  circuits.has(id) and circuits[id].slot.panel == panel
}

pub spec fn is_on(outlets: Map<Id, Outlet>, id: Id, circuit: Id) -> Bool {
  outlets.has(id) and outlets[id].circuit == circuit
}

pub fn Tables.new() -> Tables {
  claim result.panels.is_empty() and result.circuits.is_empty() and result.outlets.is_empty()
  claim result.sizes.is_empty()

  Tables {}
}

// Returns the circuits that take one half of a space, alone or with the other half.
pub fn Tables.circuits_on(self, space: PanelSpace, half: Half) -> Set<Id> {
  claim every id: Id { result.has(id) == takes(self, id, space, half) }

  @circuits_by_space.ids(space).filter(id => @circuits[id].slot.position.takes(space.number, half))
}

// Adds a panel, or replaces the one that has this id.
pub fn Tables.put_panel(edit self, id: Id, take panel: Panel) {
  claim every p: Id {
    @panels.get(p) == if p == id { old panel } else { (old @panels).get(p) }
  }

  claim identical(@circuits, old @circuits) and identical(@outlets, old @outlets)
  claim identical(@sizes, old @sizes)

  if @panels.get(id) is some(was) { @panels_by_name.remove(was.name_key, id) }
  @panels_by_name.add(panel.name_key, id)
  @panels[id] = panel
}

pub fn Tables.set_size(edit self, id: Id, size: PanelSize?) {
  require @panels.has(id)
  claim every p: Id {
    @sizes.get(p) == if p == id { size } else { (old @sizes).get(p) }
  }

  claim identical(@panels, old @panels)
  claim identical(@circuits, old @circuits) and identical(@outlets, old @outlets)

  if size is some(spaces) { @sizes[id] = spaces } else { _ = @sizes.swap_remove(id) }
}

pub fn Tables.put_circuit(edit self, id: Id, take circuit: Circuit) {
  claim every c: Id {
    @circuits.get(c) == if c == id { old circuit } else { (old @circuits).get(c) }
  }

  claim identical(@panels, old @panels) and identical(@outlets, old @outlets)
  claim identical(@sizes, old @sizes)

  if @circuits.get(id) is some(was) {
    remove_poles(edit @circuits_by_space, was.slot, id)
    @circuits_by_panel.remove(was.slot.panel, id)
  }

  add_poles(edit @circuits_by_space, circuit.slot, id)
  @circuits_by_panel.add(circuit.slot.panel, id)
  @circuits[id] = circuit
}

fn add_poles(edit index: Index<PanelSpace>, slot: Slot, id: Id) {
  claim every p: PanelSpace, i: Id {
    index.has(p, i) == ((old index).has(p, i) or (i == id and has_pole_in(slot, p)))
  }

  for at, pole in slot.position.poles {
    invariant every p: PanelSpace, i: Id {
      index.has(p, i) == ((old index).has(p, i) or (i == id and is_among_first(slot, at, p)))
    }

    index.add(slot.space_of(pole), id)
  }
}

fn remove_poles(edit index: Index<PanelSpace>, slot: Slot, id: Id) {
  claim every p: PanelSpace, i: Id {
    index.has(p, i) == ((old index).has(p, i) and not (i == id and has_pole_in(slot, p)))
  }

  for at, pole in slot.position.poles {
    invariant every p: PanelSpace, i: Id {
      index.has(p, i) == ((old index).has(p, i) and not (i == id and is_among_first(slot, at, p)))
    }

    index.remove(slot.space_of(pole), id)
  }
}

pub fn Tables.put_outlet(edit self, id: Id, take outlet: Outlet) {
  claim every o: Id {
    @outlets.get(o) == if o == id { old outlet } else { (old @outlets).get(o) }
  }

  claim identical(@panels, old @panels) and identical(@circuits, old @circuits)
  claim identical(@sizes, old @sizes)

  if @outlets.get(id) is some(was) { @outlets_by_circuit.remove(was.circuit, id) }
  @outlets_by_circuit.add(outlet.circuit, id)
  @outlets[id] = outlet
}

pub fn Tables.delete_outlet(edit self, id: Id) {
  claim every o: Id {
    @outlets.get(o) == if o == id { none } else { (old @outlets).get(o) }
  }

  claim identical(@panels, old @panels) and identical(@circuits, old @circuits)
  claim identical(@sizes, old @sizes)

  if @outlets.swap_remove(id) is some(was) { @outlets_by_circuit.remove(was.circuit, id) }
}

// Deletes a circuit and its outlets, and nothing else.
pub fn Tables.delete_circuit(edit self, id: Id) {
  claim every c: Id {
    @circuits.get(c) == if c == id { none } else { (old @circuits).get(c) }
  }

  claim every o: Id {
    @outlets.get(o) == if is_on(old @outlets, o, id) { none } else { (old @outlets).get(o) }
  }

  claim identical(@panels, old @panels) and identical(@sizes, old @sizes)

  outlets = @outlets_by_circuit.ids(id)
  for outlet in outlets { @delete_outlet(outlet) }
  if @circuits.swap_remove(id) is some(was) {
    remove_poles(edit @circuits_by_space, was.slot, id)
    @circuits_by_panel.remove(was.slot.panel, id)
  }
}

// Deletes a panel, its size, its circuits and their outlets, and nothing else.
pub fn Tables.delete_panel(edit self, id: Id) {
  claim every p: Id {
    @panels.get(p) == if p == id { none } else { (old @panels).get(p) }
  }

  claim every p: Id {
    @sizes.get(p) == if p == id { none } else { (old @sizes).get(p) }
  }

  claim every c: Id {
    @circuits.get(c) == if is_in(old @circuits, c, id) { none } else { (old @circuits).get(c) }
  }

  claim every o: Id {
    was = (old @outlets).get(o)
    is_beneath = was is some(outlet) and is_in(old @circuits, outlet.circuit, id)
    @outlets.get(o) == if is_beneath { none } else { was }
  }

  circuits = @circuits_by_panel.ids(id)
  for circuit in circuits {
    invariant every o: Id {
      was = (old @outlets).get(o)
      is_gone =
        was is some(outlet) and circuits.has(outlet.circuit) and not _rest.has(outlet.circuit)
      @outlets.get(o) == if is_gone { none } else { was }
    }

    @delete_circuit(circuit)
  }

  _ = @sizes.swap_remove(id)
  if @panels.swap_remove(id) is some(was) { @panels_by_name.remove(was.name_key, id) }
}
