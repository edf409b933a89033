// A store's path comes to lead elsewhere during a run, on the real main and a simulated machine.
import file_details
import io
import server/scenarios { CommandResult, becomes_true, main_host, run_command, start_command }
import ./main

// How the path "current" is made to lead to store b. The first store is then at "a".
type Switch = link | renames

fn on_machine<R>(f: fn() -> R fails io.Error) -> R {
  main_host().run_function(() => f() catch e { panic("{e}") })
}

fn Switch.prepare(self) {
  on_machine(() => match self {
    :link => {
      file_details.make_symlink("a", "current")
      file_details.make_symlink("b", "next")
    }
    :renames => io.rename("a", "current")
  })
}

fn Switch.perform(self) {
  on_machine(() => match self {
    :link => io.rename("next", "current")
    :renames => {
      io.rename("current", "a")
      io.rename("b", "current")
    }
  })
}

const one_circuit = "ok at commit 1: 1 panel, 1 circuit, 0 outlets\n"

// The stores have the same files, so nothing but their folders tells them apart.
fn with_two_stores(switch: Switch, scene: fn()) {
  scenarios.run(main.main, autostart: false, () => {
    for name in ["a", "b"] {
      expect run_command("init {name}") == CommandResult {}
      expect run_command("run {name}", input: "add panel p P\nadd circuit c p 1\ncommit")
        == CommandResult { stdout: "committed 1\n" }
    }

    switch.prepare()
    scene()
  })
}

const replaced = "panels: the store was replaced, moved or removed after this run opened it\n"

test "a delete that's typed into one store isn't committed to another" with scenarios {
  switch = each(Switch.all)
  with_two_stores(switch, () => {
    typist = start_command("run current")
    typist.type_text("commit\ndelete circuit c\n")
    expect becomes_true(5s, () => typist.stdout() == "committed 2\n")

    switch.perform()
    typist.type_text("commit\n")
    typist.close_input()
    code = typist.wait_for_exit(5s)
    expect run_command("check current").stdout == one_circuit
    expect run_command("check a").stdout == "ok at commit 2: 1 panel, 1 circuit, 0 outlets\n"
    expect code == 3 and typist.stdout() == "committed 2\n" and typist.stderr() == replaced
  })
}
