// What it means for a record to be at fault. The claims about a commit are in these terms.
import ./index { Id }
import ./position { Half, Pole }
import ./tables { PanelSpace, Tables }

pub spec fn share_name(tables: Tables, a: Id, b: Id) -> Bool {
  a != b
    and tables.panels.has(a)
    and tables.panels.has(b)
    and tables.panels[a].name_key == tables.panels[b].name_key
}

// A pole covers both halves of its space, unless it names one.
pub spec fn covers(pole: Pole, space: Int, half: Half) -> Bool {
  pole.space == space and (pole.half else half) == half
}

pub spec fn takes(tables: Tables, circuit: Id, space: PanelSpace, half: Half) -> Bool {
  tables.circuits.has(circuit)
    and tables.circuits[circuit].slot.panel == space.panel
    and any pole in tables.circuits[circuit].slot.position.poles {
      covers(pole, space.number, half)
    }
}

pub spec fn both_take(tables: Tables, a: Id, b: Id, space: PanelSpace, half: Half) -> Bool {
  a != b and takes(tables, a, space, half) and takes(tables, b, space, half)
}

pub spec fn share_half(tables: Tables, a: Id, b: Id) -> Bool {
  any space: PanelSpace, half: Half { both_take(tables, a, b, space, half) }
}

pub spec fn lacks_panel(tables: Tables, circuit: Id) -> Bool {
  tables.circuits.has(circuit) and not tables.panels.has(tables.circuits[circuit].slot.panel)
}

pub spec fn lacks_circuit(tables: Tables, outlet: Id) -> Bool {
  tables.outlets.has(outlet) and not tables.circuits.has(tables.outlets[outlet].circuit)
}

pub spec fn is_outside(tables: Tables, circuit: Id) -> Bool {
  tables.circuits.get(circuit) is some(found)
    and tables.sizes.get(found.slot.panel) is some(size)
    and any pole in found.slot.position.poles { pole.space > size }
}

// There's no clash, no dangling reference and no pole beyond its panel's size.
pub spec fn is_sound(tables: Tables) -> Bool {
  (every a: Id, b: Id { not share_name(tables, a, b) })
    and (every a: Id, b: Id { not share_half(tables, a, b) })
    and (every circuit: Id { not lacks_panel(tables, circuit) })
    and (every outlet: Id { not lacks_circuit(tables, outlet) })
    and (every circuit: Id { not is_outside(tables, circuit) })
}
