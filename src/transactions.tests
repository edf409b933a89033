// What a transaction changes and when it's refused, on the real main and a simulated machine.
import server/scenarios { CommandResult, read_file_bytes, run_command }
import ./helpers { padding_lines }
import ./machine { failure, house_totals, refusal, run_script, with_empty_store, with_house }

test "two circuits swap breakers, and two panels swap names" with scenarios {
  with_house(() => {
    breakers = "move circuit oven main 1\nmove circuit kitchen main 2\ncommit\n"
    names = "rename panel main Barn\nrename panel barn House\ncommit\n"
    expect run_script(breakers + names) == CommandResult { stdout: "committed 2\ncommitted 3\n" }
    expect run_command("show db Barn").stdout.lines()[2] == "       1  oven"
  })
}

test "deleting a panel deletes everything beneath it, for good" with scenarios {
  with_house(() => {
    expect run_script("delete panel main\nadd panel main House\ncommit").exit_code == 0
    expect run_command("check db").stdout == "ok at commit 2: 2 panels, 0 circuits, 0 outlets\n"
  })
}

test "a refused transaction names its faults, changes no file and ends the run" with scenarios {
  with_house(() => {
    files = (read_file_bytes("db/head"), read_file_bytes("db/log.0"))
    text = "move circuit oven main 1\nadd outlet lamp attic\ncommit\ndelete panel main\ncommit"
    refused = refusal(3, [
      "circuits kitchen, oven share position 1 in panel main",
      "outlet lamp refers to circuit attic, which doesn't exist",
    ])
    expect run_script(text) == refused
    expect (read_file_bytes("db/head"), read_file_bytes("db/log.0")) == files
  })
}

test "a step that's refused over its id is given by its line in the script" with scenarios {
  with_house(() => {
    text = """
      delete outlet range
      commit
      delete panel barn
      rollback
      # The sink goes with its circuit.
      delete circuit kitchen

      label outlet sink Sink
      delete outlet range
      commit
      """
    refused = refusal(10, ["outlet sink doesn't exist (line 8)"])
    expect run_script(text) == CommandResult { ..refused, stdout: "committed 2\n" }
    expect run_command("check db").stdout == "ok at commit 2: 2 panels, 2 circuits, 1 outlet\n"
  })
}

test "a transaction that's rolled back, malformed or unfinished changes nothing" with scenarios {
  with_house(() => {
    expect run_script("delete panel main\nrollback\n") == CommandResult {}
    expect run_script("delete panel main\nmove circuit oven main 0\ncommit")
      == failure(2, "line 2: expected a position such as 7, 1/3, 1/2/3, 9A or 9B/11A, not 0")
    expect run_script("\ndelete panel main\n")
      == failure(2, "the transaction from line 2 has no commit, so it changed nothing")
    expect run_command("check db").stdout == house_totals

    expect run_script("delete panel main\nrollback\ndelete outlet sink\ncommit").exit_code == 0
    expect run_command("check db").stdout == "ok at commit 2: 2 panels, 2 circuits, 1 outlet\n"
  })
}

// One panel's name is the other's id.
const two_shops = """
  add outlet sink kitchen "By the sink"
  add outlet hood kitchen Hood
  add circuit kitchen main 1 Counters
  add circuit saw shop 2/4 Saw
  add outlet bench saw Bench
  add panel main Shop
  add panel shop Workshop
  commit
  commit
  delete outlet bench
  add outlet fan attic
  commit
  """

// The hood leaves the kitchen in time, but the sink and the kettle go with it.
const rewiring = """
  move outlet hood saw
  add outlet kettle kitchen
  delete circuit kitchen
  add circuit kitchen main 3 Counters
  commit
  label outlet sink Sink
  add outlet sink kitchen
  commit
  """

const rewired_schedule = """
  Shop (panel main)
  Position  Circuit  Outlet  Label
         3  kitchen          Counters

  """

test "a delete acts, and an id is judged, at its step and not at the commit" with scenarios {
  with_empty_store(() => {
    no_attic = refusal(12, ["outlet fan refers to circuit attic, which doesn't exist"])
    expect run_script(two_shops)
      == CommandResult { ..no_attic, stdout: "committed 1\ncommitted 2\n" }

    no_sink = refusal(8, ["outlet sink doesn't exist (line 6)"])
    expect run_script(rewiring) == CommandResult { ..no_sink, stdout: "committed 3\n" }
    expect run_command("show db shop") == CommandResult { stdout: rewired_schedule }

    padding = padding_lines("move circuit saw shop 6/8")
    expect run_script("add outlet toaster kitchen\ncommit\n{padding}delete panel main\ncommit\n")
      == CommandResult { stdout: "committed 4\ncommitted 5\n" }
    expect run_command("init db") == failure(3, "a new store needs an empty folder")
    expect run_command("check db")
      == CommandResult { stdout: "ok at commit 5: 1 panel, 1 circuit, 2 outlets\n" }
  })
}
