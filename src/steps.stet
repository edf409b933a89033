// The changes that a transaction is made of.
import bytes { Bytes }
import ./index { Id }
import ./tables { Circuit, Outlet, PanelSize, Slot }

pub type Kind = panel | circuit | outlet

pub type Step =
  | add_panel(id: Id, name: Text)
  | add_circuit(id: Id, Circuit)
  | add_outlet(id: Id, Outlet)
  | rename_panel(id: Id, name: Text)
  | size_panel(id: Id, size: PanelSize?)
  | move_circuit(id: Id, Slot)
  | move_outlet(id: Id, circuit: Id)
  | label_circuit(id: Id, label: Text)
  | label_outlet(id: Id, label: Text)
  | delete(Kind, id: Id)

// The log holds steps, so a change to what one means also changes what old stores hold.
pub Step is Bytes { is_saved = true }

// The record that a step is about.
pub data Target { kind: Kind, id: Id }

pub fn Step.target(self) -> Target {
  match self {
    :add_panel(id, _) | :rename_panel(id, _) | :size_panel(id, _) => Target { kind: :panel, id }
    :add_circuit(id, _) | :move_circuit(id, _) | :label_circuit(id, _) => Target {
      kind: :circuit,
      id,
    }
    :add_outlet(id, _) | :move_outlet(id, _) | :label_outlet(id, _) => Target { kind: :outlet, id }
    :delete(kind, id) => Target { kind, id }
  }
}

pub fn Step.is_add(self) -> Bool {
  self is :add_panel(_, _) | :add_circuit(_, _) | :add_outlet(_, _)
}
