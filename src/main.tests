// The command line, on the real main and a simulated machine.
import server/scenarios { CommandResult, run_command }
import ./machine { failure, house_totals, with_house }

const house_schedule = """
  House (panel main)
  Position  Circuit  Outlet  Label
         1  kitchen          Counters
                     sink    By the sink
         2  oven
                     range

  """

test "a committed schedule is printed" with scenarios {
  with_house(() => {
    expect run_command("show db house") == CommandResult { stdout: house_schedule }
    expect run_command("show db").stdout == "Barn (panel barn)\nNo circuits\n\n{house_schedule}"
    expect run_command("check db") == CommandResult { stdout: house_totals }
  })
}

test "mistakes in a command line" with scenarios {
  with_house(() => {
    expect run_command("init db") == failure(3, "a new store needs an empty folder")
    expect run_command("run bd job") == failure(3, "there's no store there: it has no head file")
    expect run_command("run db mouse") == failure(2, "\"mouse\": no such file or folder")
    expect run_command("show db shed") == failure(2, "no panel has the name or id shed")
    expect run_command("").exit_code == 2
  })
}

test "a store can be named by any path to its folder" with scenarios {
  with_house(() => {
    ending = each("/", "/.", "/./", "/./.", "//.")
    expect run_command("check db{ending}") == CommandResult { stdout: house_totals }
    expect run_command("show db{ending} house") == CommandResult { stdout: house_schedule }
    expect run_command("init new{ending}") == CommandResult {}
    expect run_command("run new{ending} job") == CommandResult { stdout: "committed 1\n" }
    expect run_command("check new").stdout == house_totals
  })
}
