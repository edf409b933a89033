import ./position { Space, whole_space }
import ./tables { Slot }

fn add_circuit(id: Id, panel: Id, space: Space) -> Step {
  :add_circuit(id, Circuit { slot: Slot { panel, position: whole_space(space) }, label: "" })
}

fn add_outlet(id: Id, circuit: Id) -> Step { :add_outlet(id, Outlet { circuit, label: "" }) }

fn move_circuit(id: Id, space: Space) -> Step {
  :move_circuit(id, Slot { panel: "p", position: whole_space(space) })
}

fn house() -> Database {
  Database()
    .transact([:add_panel("p", "House"), add_circuit("a", "p", 1), add_circuit("b", "p", 2)])
}

test "two circuits can swap breakers" {
  circuits = house().transact([move_circuit("a", 2), move_circuit("b", 1)]).tables.circuits
  expect circuits["a"].slot.position == whole_space(2)
    and circuits["b"].slot.position == whole_space(1)
}

test "an outlet can be entered ahead of its circuit" {
  database = house().transact([add_outlet("o", "c"), add_circuit("c", "p", 3)])
  expect database.tables.outlets["o"].circuit == "c"
}

test "a refusal has every record at fault, including those that weren't touched" {
  steps = [
    :add_panel("q", " HOUSE"),
    move_circuit("a", 2),
    add_circuit("c", "nowhere", 1),
    add_outlet("o", "nothing"),
  ]
  _ = house().transact(steps) catch :faults(faults) {
    expect faults.clashing_panels == Set.of(["p", "q"])
    expect faults.clashing_circuits == Set.of(["a", "b"])
    expect faults.dangling_circuits == Set.of(["c"]) and faults.dangling_outlets == Set.of(["o"])
    return
  }

  panic("the transaction wasn't refused")
}

test "a step's own id is judged at once" {
  expect house().transact([:add_panel("p", "Barn")]) fails :id_taken(0, Target {
    kind: :panel,
    id: "p",
  })

  expect house().transact([:delete(:panel, "p"), move_circuit("a", 3)]) fails :id_unknown(
    1,
    Target { kind: :circuit, id: "a" },
  )
}
