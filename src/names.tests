// Names, ids and labels, on the real main and a simulated machine.
import server/scenarios { CommandResult, run_command }
import ./machine { failure, house_totals, refusal, run_script, with_empty_store, with_house }

test "a name that only looks different from another panel's is refused" with scenarios {
  with_house(() => {
    expect run_script("rename panel main 'Main house'\ncommit").exit_code == 0
    name = each("Main  house", "Main\u{a0}house", "Main house\u{200b}", "Main  hou\u{ad}se")
    refused = refusal(3, ["panels barn, main share the name 'Main house'"])
    step = each("# Rename it.\nrename", "delete panel barn\nadd")
    expect run_script("{step} panel barn '{name}'\ncommit") == refused
  })
}

test "a name that would print as blank is refused" with scenarios {
  with_house(() => {
    name = each("\u{200b}", "\u{200b} \u{2060}", "\u{ad}")
    expect run_script("{each("add panel shed", "rename panel barn")} \"{name}\"\ncommit")
      == failure(2, "line 1: a panel's name can't be blank")
  })
}

test "an id that would print as blank is refused" with scenarios {
  with_house(() => {
    expect run_script("add circuit \u{200b} main 5 Den\ncommit\n")
      == failure(2, "line 1: an id can't be blank")
    expect run_command("check db").stdout == house_totals
  })
}

const quoted_circuits = """
  Position  Circuit  Outlet  Label
         1  kid              Kid's
         2  wc               Men's/Women's
         3  cans             4"/6"
         4  den              Bob's den
                     desk    Sue's  desk

  """

test "labels keep their quote marks, while names are tidied" with scenarios {
  with_empty_store(() => {
    text = """
      add panel main " Main \u{200b}\u{a0}house "
      add circuit kid main 1 Kid's
      add circuit wc main 2 Men's/Women's
      add circuit cans main 3 4"/6"
      add circuit den main 4 'Bob'\\''s den'
      add outlet desk den "Sue's  desk"
      commit
      """
    expect run_script(text) == CommandResult { stdout: "committed 1\n" }
    expect run_command("show db 'main   HOUSE\u{200b}'")
      == CommandResult { stdout: "Main house (panel main)\n{quoted_circuits}" }

    clash =
      run_script("add panel barn Barn\ncommit\nrename panel barn \"Main  hou\u{ad}se\"\ncommit")
    expect clash.exit_code == 1 and clash.stdout == "committed 2\n"
    expect clash.stderr.contains("panels barn, main share the name 'Main house'")

    expect run_script("label circuit den Bob's and Sue's\ncommit")
      == failure(2, "line 1: expected label circuit|outlet ID LABEL")

    renames = "rename panel barn \"Main\u{a0}house\"\nrename panel main Main\u{200b}house\ncommit"
    expect run_script(renames) == CommandResult { stdout: "committed 3\n" }
    expect run_command("show db").stdout
      == "Main house (panel barn)\nNo circuits\n\nMainhouse (panel main)\n{quoted_circuits}"
  })
}
