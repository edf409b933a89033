// What it means for a record to be at fault. The claims about a commit are in these terms.
import ./index { Id }
import ./tables { Tables }

pub spec fn share_name(tables: Tables, a: Id, b: Id) -> Bool {
  a != b
    and tables.panels.has(a)
    and tables.panels.has(b)
    and tables.panels[a].name_key == tables.panels[b].name_key
}

pub spec fn share_slot(tables: Tables, a: Id, b: Id) -> Bool {
  a != b
    and tables.circuits.has(a)
    and tables.circuits.has(b)
    and tables.circuits[a].slot == tables.circuits[b].slot
}

pub spec fn lacks_panel(tables: Tables, circuit: Id) -> Bool {
  tables.circuits.has(circuit) and not tables.panels.has(tables.circuits[circuit].slot.panel)
}

pub spec fn lacks_circuit(tables: Tables, outlet: Id) -> Bool {
  tables.outlets.has(outlet) and not tables.circuits.has(tables.outlets[outlet].circuit)
}

// There's no clash and no dangling reference.
pub spec fn is_sound(tables: Tables) -> Bool {
  (every a: Id, b: Id { not share_name(tables, a, b) })
    and (every a: Id, b: Id { not share_slot(tables, a, b) })
    and (every circuit: Id { not lacks_panel(tables, circuit) })
    and (every outlet: Id { not lacks_circuit(tables, outlet) })
}
