// Kills, power cuts, failing disks and concurrent runs, on the real main and a simulated machine.
import tasks
import server/scenarios {
  check_all_or_nothing, check_concurrent, power_loss, read_file_bytes, run_command, set_disk_fault,
}
import ./helpers { padding_lines }
import ./machine { run_script, with_empty_store, with_machine, with_store }

// Both panels have circuits and outlets, so a delete that takes too much would show.
const farm = """
  add panel main House
  add panel barn Barn
  add circuit kitchen main 1
  add circuit oven main 2
  add circuit lights barn 1
  add outlet sink kitchen
  add outlet range oven
  add outlet loft lights
  commit
  """

table Change   | script: Str {
  delete_panel | "delete panel main\ncommit"
  swap         | "move circuit kitchen main 2\nmove circuit oven main 1\ncommit"
  add_outlet   | "add outlet hood oven\ncommit"
  add_lathe    | "add circuit lathe barn 2\ncommit"
  add_saw      | "add circuit saw barn 2\ncommit"
  add_welder   | "add circuit welder barn 2B/4A\ncommit"
  size_barn    | "size panel barn 3\ncommit"
}

// These steps change nothing, but they make their commit rewrite the log.
const padding: Text = padding_lines("rename panel barn Barn")

fn check_change(script: Str) {
  check_all_or_nothing("run db", input: script, reads: ["show db"])
}

test "whatever fails, a panel is deleted whole or not at all" with scenarios {
  with_store(farm, () => check_change(Change.delete_panel.script))
}

test "whatever fails, a commit that rewrites the log is made whole or not at all" with scenarios {
  // The old log may outlast a crash. A test below checks that the next commit removes it.
  with_store(
    farm,
    () => check_all_or_nothing(
      "run db",
      input: padding + Change.delete_panel.script,
      reads: ["show db"],
      ignored_files: ["db/log.0"],
    ),
  )
}

test "whatever fails, a swap is made whole or not at all" with scenarios {
  with_store(farm, () => check_change(Change.swap.script))
}

test "whatever fails, a panel and its breakers shrink together or not at all" with scenarios {
  with_store(farm, () => {
    larger = "size panel main 8\nmove circuit oven main 4B/6A/8A\ncommit"
    expect run_script(larger).exit_code == 0

    smaller = "size panel main 4\nmove circuit oven main 2/4\ncommit"
    if each(false, true) {
      check_change(smaller)
    } else {
      check_all_or_nothing("run db", input: padding + smaller, reads: ["show db"], ignored_files: [
        "db/log.0",
      ])
    }
  })
}

test "whatever fails, a store is made whole or not at all" with scenarios {
  with_machine(() => check_all_or_nothing("init db", reads: ["check db"]))
}

test "whatever fails, the first commit is made whole or not at all" with scenarios {
  with_empty_store(() => check_change(farm))
}

const three_commits = """
  add outlet hood oven
  commit
  delete panel main
  commit
  add panel shed Shed
  commit
  """

// What `check` prints after none, one, two and all of those.
const totals: List<Text> = [
  "ok at commit 1: 2 panels, 3 circuits, 3 outlets\n",
  "ok at commit 2: 2 panels, 3 circuits, 4 outlets\n",
  "ok at commit 3: 1 panel, 1 circuit, 1 outlet\n",
  "ok at commit 4: 2 panels, 1 circuit, 1 outlet\n",
]

test "whatever fails, every acknowledged commit is kept, and so is the next one" with scenarios {
  with_store(farm, () => {
    // With padding, the second commit rewrites the log.
    script = three_commits.replace("delete", each("", padding) + "delete")
    outcome = simulate(() => run_script(script))
    acknowledged = outcome.stdout.lines().size
    if each(false, true) { power_loss() }

    // The commit that was under way may have been saved too, unless the command said otherwise.
    kept = totals.find(run_command("check db").stdout) else panic("the store isn't at any commit")
    expect kept == acknowledged or (kept == acknowledged + 1 and outcome.exit_code > 3)

    expect run_script(Change.add_lathe.script).stdout == "committed {kept + 2}\n"
    shown = run_command("show db")
    power_loss()
    expect shown.stdout.contains("lathe") and run_command("show db") == shown
    expect ["db/log.0", "db/log.1"].count(log => read_file_bytes(log) is not none) == 1
  })
}

test "two transactions at once act as if one ran after the other" (first: Change, second: Change)
    with scenarios {
  with_store(
    farm,
    () => check_concurrent(
      "run db",
      "run db",
      reads: ["show db"],
      first_input: first.script,
      second_input: second.script,
    ),
  )
}

test "a schedule is from before a delete or after it" with scenarios {
  script = each("", padding) + Change.delete_panel.script
  with_store(farm, () => if each(false, true) {
    check_concurrent("show db", "run db", reads: ["show db"], second_input: script)
  } else {
    check_concurrent("run db", "show db", reads: ["show db"], first_input: script)
  })
}

test "of three people who want one position, just one gets it" with scenarios {
  with_store(farm, () => {
    codes = simulate(only: [], () => tasks.map_index(3, i => {
      run_script("add circuit new{i} barn 2\ncommit").exit_code
    }))

    expect codes.sorted() == [0, 1, 1]
    expect run_command("check db").stdout == "ok at commit 2: 2 panels, 4 circuits, 3 outlets\n"
  })
}

test "runs on a long log take turns, however long they have to wait" with scenarios {
  with_store(farm, () => {
    label = "x".repeat(300_000)
    expect run_script("label outlet sink {label}\ncommit").exit_code == 0

    // The shorter delay is within a run's pauses, and the longer one outlasts them.
    set_disk_fault(:slow(each(1ms, 100ms)))
    codes = tasks.map_index(3, i => {
      run_script("add outlet new{i} oven\ncommit\ncommit").exit_code
    })

    expect codes == [0, 0, 0]
    expect run_command("check db").stdout == "ok at commit 8: 2 panels, 3 circuits, 6 outlets\n"
  })
}

test "of a smaller panel and a breaker that wouldn't fit it, just one is committed" with scenarios {
  with_store(farm, () => {
    changes = [Change.add_welder, Change.size_barn]
    codes =
      simulate(only: [], () => tasks.map_index(2, i => run_script(changes[i].script).exit_code))

    expect codes.sorted() == [0, 1]
  })
}

test "of three people who make one store, just one does, and no commit is lost" with scenarios {
  with_machine(() => {
    codes = simulate(only: [], () => tasks.map_index(3, i => {
      made = run_command("init db")
      expect run_script("add panel p{i} name{i}\ncommit").exit_code == 0
      made.exit_code
    }))

    expect codes.sorted() == [0, 3, 3]
    expect run_command("check db").stdout == "ok at commit 3: 3 panels, 0 circuits, 0 outlets\n"
  })
}
