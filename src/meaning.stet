// What steps mean, with no indexes and no constraints. The claims about a transaction are in these
// terms. It's written from the rules, and shares no code with what it judges.
import ./constraints { is_sound }
import ./index { Id }
import ./steps { Step }
import ./tables { Circuit, Outlet, PanelSize, Tables }

// All that the user has entered.
pub spec data Records {
  panel_names: SpecMap<Id, Text>,
  sizes: SpecMap<Id, PanelSize>,
  circuits: SpecMap<Id, Circuit>,
  outlets: SpecMap<Id, Outlet>,
}

pub spec fn no_records() -> Records {
  Records { panel_names: SpecMap(), sizes: SpecMap(), circuits: SpecMap(), outlets: SpecMap() }
}

// The tables hold these records, and no others.
pub spec fn Records.are_in(self, tables: Tables) -> Bool {
  (every id: Id { @panel_names.get(id) == tables.panels.get(id)?.name })
    and (every id: Id { @sizes.get(id) == tables.sizes.get(id) })
    and (every id: Id { @circuits.get(id) == tables.circuits.get(id) })
    and (every id: Id { @outlets.get(id) == tables.outlets.get(id) })
}

// A step adds an id that's free, or else changes one that's in use.
pub spec fn Records.allow(self, step: Step) -> Bool {
  match step {
    :add_panel(id, _) => not @panel_names.has(id)
    :add_circuit(id, _) => not @circuits.has(id)
    :add_outlet(id, _) => not @outlets.has(id)
    :rename_panel(id, _) | :size_panel(id, _) | :delete(:panel, id) => @panel_names.has(id)
    :move_circuit(id, _) | :label_circuit(id, _) | :delete(:circuit, id) => @circuits.has(id)
    :move_outlet(id, _) | :label_outlet(id, _) | :delete(:outlet, id) => @outlets.has(id)
  }
}

pub spec fn Records.after_step(self, step: Step) -> Records {
  match step {
    :add_panel(id, name) | :rename_panel(id, name) => Records {
      ..self,
      panel_names: @panel_names.with_entry(id, name),
    }
    :size_panel(id, some(size)) => Records { ..self, sizes: @sizes.with_entry(id, size) }
    :size_panel(id, none) => Records { ..self, sizes: @sizes.without(id) }
    :add_circuit(id, circuit) => @with_circuit(id, circuit)
    :add_outlet(id, outlet) => @with_outlet(id, outlet)
    :move_circuit(id, slot) if @circuits.get(id) is some(was) =>
      @with_circuit(id, Circuit { slot, label: was.label })
    :label_circuit(id, label) if @circuits.get(id) is some(was) =>
      @with_circuit(id, Circuit { slot: was.slot, label })
    :move_outlet(id, circuit) if @outlets.get(id) is some(was) =>
      @with_outlet(id, Outlet { circuit, label: was.label })
    :label_outlet(id, label) if @outlets.get(id) is some(was) =>
      @with_outlet(id, Outlet { circuit: was.circuit, label })
    :delete(:panel, id) => Records {
      panel_names: @panel_names.without(id),
      sizes: @sizes.without(id),
      circuits: @circuits.filter((_, circuit) => circuit.slot.panel != id),
      outlets: @outlets.filter((_, outlet) => @circuits.get(outlet.circuit)?.slot.panel != id),
    }
    :delete(:circuit, id) => Records {
      ..self,
      circuits: @circuits.without(id),
      outlets: @outlets.filter((_, outlet) => outlet.circuit != id),
    }
    :delete(:outlet, id) => Records { ..self, outlets: @outlets.without(id) }
    else => self  // The step isn't allowed.
  }
}

spec fn Records.with_circuit(self, id: Id, circuit: Circuit) -> Records {
  Records { ..self, circuits: @circuits.with_entry(id, circuit) }
}

spec fn Records.with_outlet(self, id: Id, outlet: Outlet) -> Records {
  Records { ..self, outlets: @outlets.with_entry(id, outlet) }
}

pub spec fn Records.after(self, steps: [Step]) -> Records {
  last = steps.last() else return self
  @after(steps[..steps.size - 1]).after_step(last)
}

// Each step is allowed once those before it have run.
pub spec fn Records.allow_all(self, steps: [Step]) -> Bool {
  last = steps.last() else return true
  earlier = steps[..steps.size - 1]
  @allow_all(earlier) and @after(earlier).allow(last)
}

// One step that isn't allowed spoils a transaction, whatever follows it.
pub proof fn allows_each(start: Records, steps: [Step], at: Int) {
  require start.allow_all(steps), 0 <= at < steps.size
  claim start.after(steps[..at]).allow(steps[at])
}

// The records alone decide whether tables have a fault, and not how they came to be there.
pub proof fn records_decide_soundness(records: Records, a: Tables, b: Tables) {
  require records.are_in(a), records.are_in(b)
  claim is_sound(a) == is_sound(b)
}

// Two runs of steps mean what one run of them all does.
pub proof fn runs_in_order(start: Records, earlier: [Step], later: [Step]) {
  claim identical(start.after(earlier + later), start.after(earlier).after(later))
  claim start.allow_all(earlier + later)
    == (start.allow_all(earlier) and start.after(earlier).allow_all(later))
}
