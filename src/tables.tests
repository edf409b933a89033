fn circuit_at(panel: Id, space: Space) -> Circuit {
  Circuit { slot: Slot { panel, position: position.whole_space(space) }, label: "" }
}

// Panel a has circuits a1 and a2, and panel b has b1. Each circuit has one outlet.
fn two_panels() -> Tables {
  var tables = Tables()
  tables.put_panel("a", Panel("House"))
  tables.put_panel("b", Panel("Barn"))
  tables.put_circuit("a1", circuit_at("a", 1))
  tables.put_circuit("a2", circuit_at("a", 2))
  tables.put_circuit("b1", circuit_at("b", 1))
  for circuit in ["a1", "a2", "b1"] {
    tables.put_outlet("{circuit}-outlet", Outlet { circuit, label: "" })
  }

  tables
}

fn Tables.all_ids(self) -> Text {
  (@panels.keys() + @circuits.keys() + @outlets.keys()).sorted().join(" ")
}

test "deleting a panel deletes its circuits and their outlets" {
  var tables = two_panels()
  tables.delete_panel("a")
  expect tables.all_ids() == "b b1 b1-outlet"
}

test "deleting a circuit deletes its outlets" {
  var tables = two_panels()
  tables.delete_circuit("a1")
  expect tables.all_ids() == "a a2 a2-outlet b b1 b1-outlet"
}

test "a record that has moved belongs to its new parent" {
  var tables = two_panels()
  tables.put_circuit("a1", circuit_at("b", 2))
  tables.put_outlet("b1-outlet", Outlet { circuit: "a2", label: "" })
  tables.delete_panel("a")
  expect tables.all_ids() == "a1 a1-outlet b b1"
}
