// These tests run the real main on a simulated machine.
import server/scenarios {
  CommandResult, becomes_true, read_file_bytes, run_command, start_command, write_file,
}
import ./machine { failure, house_totals, refusal, run_script, with_empty_store, with_house }

const house_schedule = """
  House (panel main)
  Position  Circuit  Outlet  Label
         1  kitchen          Counters
                     sink    By the sink
         2  oven
                     range

  """

test "a committed schedule is printed" with scenarios {
  with_house(() => {
    expect run_command("show db house") == CommandResult { stdout: house_schedule }
    expect run_command("show db").stdout == "Barn (panel barn)\nNo circuits\n\n{house_schedule}"
    expect run_command("check db") == CommandResult { stdout: house_totals }
  })
}

test "two circuits swap breakers, and two panels swap names" with scenarios {
  with_house(() => {
    breakers = "move circuit oven main 1\nmove circuit kitchen main 2\ncommit\n"
    names = "rename panel main Barn\nrename panel barn House\ncommit\n"
    expect run_script(breakers + names) == CommandResult { stdout: "committed 2\ncommitted 3\n" }
    expect run_command("show db Barn").stdout.lines()[2] == "       1  oven"
  })
}

test "deleting a panel deletes everything beneath it, for good" with scenarios {
  with_house(() => {
    expect run_script("delete panel main\nadd panel main House\ncommit").exit_code == 0
    expect run_command("check db").stdout == "ok at commit 2: 2 panels, 0 circuits, 0 outlets\n"
  })
}

test "a refused transaction names its faults, changes no file and ends the run" with scenarios {
  with_house(() => {
    files = (read_file_bytes("db/head"), read_file_bytes("db/log.0"))
    text = "move circuit oven main 1\nadd outlet lamp attic\ncommit\ndelete panel main\ncommit"
    refused = refusal(3, [
      "circuits kitchen, oven share position 1 in panel main",
      "outlet lamp refers to circuit attic, which doesn't exist",
    ])
    expect run_script(text) == refused
    expect (read_file_bytes("db/head"), read_file_bytes("db/log.0")) == files
  })
}

test "a step that's refused over its id is given by its line in the script" with scenarios {
  with_house(() => {
    text = """
      delete outlet range
      commit
      delete panel barn
      rollback
      # The sink goes with its circuit.
      delete circuit kitchen

      label outlet sink Sink
      delete outlet range
      commit
      """
    refused = refusal(10, ["outlet sink doesn't exist (line 8)"])
    expect run_script(text) == CommandResult { ..refused, stdout: "committed 2\n" }
    expect run_command("check db").stdout == "ok at commit 2: 2 panels, 2 circuits, 1 outlet\n"
  })
}

test "a transaction that's rolled back, malformed or unfinished changes nothing" with scenarios {
  with_house(() => {
    expect run_script("delete panel main\nrollback\n") == CommandResult {}
    expect run_script("delete panel main\nmove circuit oven main 0\ncommit")
      == failure(2, "line 2: expected a position such as 7, 1/3, 1/2/3, 9A or 9B/11A, not 0")
    expect run_script("\ndelete panel main\n")
      == failure(2, "the transaction from line 2 has no commit, so it changed nothing")
    expect run_command("check db").stdout == house_totals

    expect run_script("delete panel main\nrollback\ndelete outlet sink\ncommit").exit_code == 0
    expect run_command("check db").stdout == "ok at commit 2: 2 panels, 2 circuits, 1 outlet\n"
  })
}

test "an open session answers each commit, holds nobody up and sees their work" with scenarios {
  with_house(() => {
    typist = start_command("run db")
    typist.type_text("delete outlet sink\ncommit\nadd circuit lights barn 1\n")
    expect becomes_true(5s, () => typist.stdout() == "committed 2\n")

    expect run_script("delete panel barn\ncommit").stdout == "committed 3\n"
    typist.type_text("commit\n")
    expect typist.wait_for_exit(5s) == 1
    expect typist.stderr().contains("circuit lights refers to panel barn, which doesn't exist")
  })
}

test "a commit that can't be acknowledged says that it's saved" with scenarios {
  with_house(() => {
    typist = start_command("run db")
    typist.close_output()
    typist.type_text("delete panel main\ncommit\n")
    expect typist.wait_for_exit(5s) == 4
    expect typist.stderr().contains("commit 2 is saved")
  })
}

test "a damaged store is reported and left alone" with scenarios {
  with_house(() => {
    write_file("db/log.0", "short")
    damage = failure(3, "the store is damaged: log.0 is cut short")
    expect run_command("show db") == damage and run_script("commit") == damage
    expect read_file_bytes("db/log.0") == "short".bytes
  })
}

test "an open session doesn't acknowledge a commit to a log that's been damaged" with scenarios {
  with_house(() => {
    typist = start_command("run db")
    typist.type_text("delete outlet sink\ncommit\n")
    expect becomes_true(5s, () => typist.stdout() == "committed 2\n")

    var log = read_file_bytes("db/log.0") else panic("there's no log")
    log[10] ^= 1
    write_file("db/log.0", log)
    typist.type_text("delete outlet range\ncommit\n")
    expect typist.wait_for_exit(5s) == 3 and typist.stdout() == "committed 2\n"
    expect typist.stderr() == "panels: the store is damaged: log.0 has the wrong checksum\n"
    expect read_file_bytes("db/log.0") == log
  })
}

test "a name that only looks different from another panel's is refused" with scenarios {
  with_house(() => {
    expect run_script("rename panel main 'Main house'\ncommit").exit_code == 0
    name = each("Main  house", "Main\u{a0}house", "Main house\u{200b}", "Main  hou\u{ad}se")
    refused = refusal(3, ["panels barn, main share the name 'Main house'"])
    step = each("# Rename it.\nrename", "delete panel barn\nadd")
    expect run_script("{step} panel barn '{name}'\ncommit") == refused
  })
}

test "a name that would print as blank is refused" with scenarios {
  with_house(() => {
    name = each("\u{200b}", "\u{200b} \u{2060}", "\u{ad}")
    expect run_script("{each("add panel shed", "rename panel barn")} \"{name}\"\ncommit")
      == failure(2, "line 1: a panel's name can't be blank")
  })
}

test "an id that would print as blank is refused" with scenarios {
  with_house(() => {
    expect run_script("add circuit \u{200b} main 5 Den\ncommit\n")
      == failure(2, "line 1: an id can't be blank")
    expect run_command("check db").stdout == house_totals
  })
}

const quoted_circuits = """
  Position  Circuit  Outlet  Label
         1  kid              Kid's
         2  wc               Men's/Women's
         3  cans             4"/6"
         4  den              Bob's den
                     desk    Sue's  desk

  """

test "labels keep their quote marks, while names are tidied" with scenarios {
  with_empty_store(() => {
    text = """
      add panel main " Main \u{200b}\u{a0}house "
      add circuit kid main 1 Kid's
      add circuit wc main 2 Men's/Women's
      add circuit cans main 3 4"/6"
      add circuit den main 4 'Bob'\\''s den'
      add outlet desk den "Sue's  desk"
      commit
      """
    expect run_script(text) == CommandResult { stdout: "committed 1\n" }
    expect run_command("show db 'main   HOUSE\u{200b}'")
      == CommandResult { stdout: "Main house (panel main)\n{quoted_circuits}" }

    clash =
      run_script("add panel barn Barn\ncommit\nrename panel barn \"Main  hou\u{ad}se\"\ncommit")
    expect clash.exit_code == 1 and clash.stdout == "committed 2\n"
    expect clash.stderr.contains("panels barn, main share the name 'Main house'")

    expect run_script("label circuit den Bob's and Sue's\ncommit")
      == failure(2, "line 1: expected label circuit|outlet ID LABEL")

    renames = "rename panel barn \"Main\u{a0}house\"\nrename panel main Main\u{200b}house\ncommit"
    expect run_script(renames) == CommandResult { stdout: "committed 3\n" }
    expect run_command("show db").stdout
      == "Main house (panel barn)\nNo circuits\n\nMainhouse (panel main)\n{quoted_circuits}"
  })
}

test "mistakes in a command line" with scenarios {
  with_house(() => {
    expect run_command("init db") == failure(3, "a new store needs an empty folder")
    expect run_command("run bd job") == failure(3, "there's no store there: it has no head file")
    expect run_command("run db mouse") == failure(2, "\"mouse\": no such file or folder")
    expect run_command("show db shed") == failure(2, "no panel has the name or id shed")
    expect run_command("").exit_code == 2
  })
}

test "a store can be named by any path to its folder" with scenarios {
  with_house(() => {
    ending = each("/", "/.", "/./", "/./.", "//.")
    expect run_command("check db{ending}") == CommandResult { stdout: house_totals }
    expect run_command("show db{ending} house") == CommandResult { stdout: house_schedule }
    expect run_command("init new{ending}") == CommandResult {}
    expect run_command("run new{ending} job") == CommandResult { stdout: "committed 1\n" }
    expect run_command("check new").stdout == house_totals
  })
}
