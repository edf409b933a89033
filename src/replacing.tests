// A store's path comes to lead elsewhere during a run, on the real main and a simulated machine.
import file_details
import io
import server/scenarios { CommandResult, becomes_true, run_command, start_command }
import ./helpers { padding_lines }
import ./machine { last_operation, on_machine, run_interrupted, with_machine }

// How the path "current" is made to lead to store b. The first store is then at "a".
type Switch = link | renames

fn Switch.prepare(self) {
  on_machine(() => match self {
    :link => {
      file_details.make_symlink("a", "current")
      file_details.make_symlink("b", "next")
    }
    :renames => io.rename("a", "current")
  })
}

fn Switch.perform(self) {
  on_machine(() => match self {
    :link => io.rename("next", "current")
    :renames => {
      io.rename("current", "a")
      io.rename("b", "current")
    }
  })
}

const one_circuit = "ok at commit 1: 1 panel, 1 circuit, 0 outlets\n"

// The stores have the same files, so nothing but their folders tells them apart.
fn with_two_stores(switch: Switch, scene: fn()) {
  with_machine(() => {
    for name in ["a", "b"] {
      expect run_command("init {name}") == CommandResult {}
      expect run_command("run {name}", input: "add panel p P\nadd circuit c p 1\ncommit")
        == CommandResult { stdout: "committed 1\n" }
    }

    switch.prepare()
    scene()
  })
}

const replaced = "panels: the store was replaced, moved or removed after this run opened it\n"

test "a delete that's typed into one store isn't committed to another" with scenarios {
  switch = each(Switch.all)
  with_two_stores(switch, () => {
    typist = start_command("run current")
    typist.type_text("commit\ndelete circuit c\n")
    expect becomes_true(5s, () => typist.stdout() == "committed 2\n")

    switch.perform()
    typist.type_text("commit\n")
    typist.close_input()
    code = typist.wait_for_exit(5s)
    expect run_command("check current").stdout == one_circuit
    expect run_command("check a").stdout == "ok at commit 2: 1 panel, 1 circuit, 0 outlets\n"
    expect code == 3 and typist.stdout() == "committed 2\n" and typist.stderr() == replaced
  })
}

fn files_in(folder: Path) -> List<(Text, List<u8>)> {
  on_machine(() => io.list_names(folder).map(name => (copy name, io.read("{folder}/{name}"))))
}

test "whenever its path is switched, a run changes just one store" with scenarios {
  (switch, operation) = (each(Switch.all), each(1..=last_operation))
  padding = each("", padding_lines("label circuit c ''"))
  with_two_stores(switch, () => {
    before = files_in("b")
    outcome = run_interrupted(
      "run current",
      "{padding}delete circuit c\ncommit",
      operation,
      () => switch.perform(),
    )
    (is_a_changed, is_b_changed) = (files_in("a") != before, files_in("current") != before)
    if not is_a_changed and not is_b_changed {
      expect outcome == CommandResult { exit_code: 3, stderr: replaced }
      return
    }

    // The second operation opens the store, so only a switch before that one makes it a run on b.
    expect is_b_changed == (operation <= 2) and is_a_changed != is_b_changed
    expect outcome == CommandResult { stdout: "committed 2\n" }
    expect run_command(if is_a_changed { "check a" } else { "check current" }).stdout
      == "ok at commit 2: 1 panel, 0 circuits, 0 outlets\n"
  })
}

test "whenever its path is switched, init leaves the store that's now there alone" with scenarios {
  (switch, operation) = (each(Switch.all), each(1..=last_operation))
  with_two_stores(switch, () => {
    on_machine(() => for name in ["head", "log.0"] { io.remove("current/{name}") })
    before = files_in("b")
    outcome = run_interrupted("init current", "", operation, () => switch.perform())
    expect files_in("current") == before
    expect outcome.exit_code == run_command("check a").exit_code
  })
}

// Leaves a link in the place of a store's head, which moves to this other name in its folder.
fn link_head(folder: Path, target: Str) {
  on_machine(() => {
    io.rename("{folder}/head", "{folder}/{target}")
    file_details.make_symlink_below(io.Folder.open_to_edit(folder), "head", target)
  })
}

test "whenever its path is switched, a run doesn't follow the other store's link" with scenarios {
  // The second operation opens the store, so this is always a run on a.
  (switch, operation) = (each(Switch.all), each(3..=last_operation))
  with_two_stores(switch, () => {
    link_head("current", "head-of-a")
    link_head("b", "head-of-b")
    outcome =
      run_interrupted("run current", "delete circuit c\ncommit", operation, () => switch.perform())
    expect run_command("check current").stdout == one_circuit
    expect on_machine(() => io.list_names("a")) == ["head", "head-of-a", "log.0"]
    if outcome.exit_code == 0 {
      expect run_command("check a").stdout == "ok at commit 2: 1 panel, 0 circuits, 0 outlets\n"
    } else {
      // If the switch comes while the link is being followed, the link seems to leave its folder.
      expect outcome == CommandResult { exit_code: 3, stderr: replaced }
        or outcome
          == CommandResult { exit_code: 3, stderr: "panels: \"current\": access is denied\n" }
      expect run_command("check a").stdout == one_circuit
    }
  })
}
