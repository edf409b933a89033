// Comments and notes, on the real main and a simulated machine.
import server/scenarios { CommandResult, run_command }
import ./machine { failure, house_totals, refusal, run_script, with_empty_store, with_house }

test "a statement after a bare carriage return isn't taken for part of a comment" with scenarios {
  with_house(() => {
    expect run_script("# The barn is gone.\rdelete panel barn\ncommit\n").exit_code == 2
    expect run_command("check db").stdout == house_totals

    expect run_script("# The barn is gone.\r\ndelete panel barn\r\ncommit\r\n").exit_code == 0
    expect run_command("check db").stdout == "ok at commit 2: 1 panel, 2 circuits, 2 outlets\n"
  })
}

const traced_house = """
  add panel main "Main #1" # in the garage
  size panel main 4\t# counted twice
  add circuit oven main 1/3 Oven   # Bob's, in a 4" box
  add circuit bed main 2 Bed#2 # see C:\\
  add outlet lamp bed "Lamp # 2" # "loose
  add outlet desk bed \\#3 # by the window
  add circuit spare main 4a # not traced yet
  commit #done

  """

const traced_schedule = """
  Main #1 (panel main), 4 spaces, 0 free
  Position  Circuit  Outlet  Label
       1/3  oven             Oven
         2  bed              Bed#2
                     desk    #3
                     lamp    Lamp # 2
         3  oven             (see 1/3)
        4A  spare
        4B                   (free)

  """

const retracing = """
  delete panel main # by mistake
  rollback # commit
  delete circuit spare # delete circuit bed
  move circuit oven main 2/4   # was on 1/3, retest
  move circuit bed main 1 # swapped # twice
  commit # rollback

  """

const retraced_schedule = """
  Main #1 (panel main), 4 spaces, 1 free
  Position  Circuit  Outlet  Label
         1  bed              Bed#2
                     desk    #3
                     lamp    Lamp # 2
       2/4  oven             Oven
         3                   (free)
         4  oven             (see 2/4)

  """

test "a note is never run, and affects no other line" with scenarios {
  ending = each("\n", "\r\n")
  with_empty_store(() => {
    expect run_script(traced_house.replace("\n", ending))
      == CommandResult { stdout: "committed 1\n" }
    expect run_command("show db") == CommandResult { stdout: traced_schedule }
    expect run_script(retracing.replace("\n", ending)) == CommandResult { stdout: "committed 2\n" }

    expect run_script("delete outlet lamp # then commit\n")
      == failure(2, "the transaction from line 1 has no commit, so it changed nothing")
    expect run_script(
      "# The charger\nadd circuit ev main 4 Charger # looks free\ncommit # I hope\n"
    ) == refusal(3, ["circuits ev, oven share position 4 in panel main"])
    expect run_script("move circuit bed main # to 3\ncommit\n")
      == failure(2, "line 1: expected move circuit ID PANEL POSITION, or move outlet ID CIRCUIT")
    expect run_command("show db") == CommandResult { stdout: retraced_schedule }
  })
}

test "a script fails in just the same way with a note on each line" with scenarios {
  with_house(() => {
    wrong = each("delete outlet lamp", "move circuit oven main 1", "size panel main 0", "mvoe", "")
    lines = ["delete panel barn", "rollback", wrong, "add outlet fan attic", "commit"]
    plain = run_script(lines.join("\n"))
    note = each(" # commit", ` # \`, "\t# 'open", ` # "open`)
    expect plain.exit_code != 0
    expect run_script(lines.map(line => "{line}{note}").join("\n")) == plain
  })
}

fn unclear_note(line: Int) -> CommandResult {
  failure(
    2,
    "line {line}: is that # a word or a note? Either quote the word, or write the note as `# text`",
  )
}

test "a label or a name doesn't lose its number to a note" with scenarios {
  with_house(() => {
    line = each(
      "label circuit oven Bedroom #2",
      "add outlet o oven #3",
      "add outlet o oven #",
      "add circuit d main 3 #12 AWG",
      "add panel n Panel #2",
    )
    expect run_script("{line}\ncommit") == unclear_note(1)
    expect run_command("check db").stdout == house_totals
  })
}

const numbered_rooms = """
  #Traced today
  add panel main "Panel #2" # in the garage
  size panel main 3 #counted
  add circuit bed main 1 "Bedroom #2"
  add circuit hall main 2 \\#12 #\tthe gauge, not #14
  add outlet desk bed Bed#2
  add outlet lamp bed Lamp # 2
  commit #done
  label circuit bed Bedroom #2
  commit
  """

const numbered_schedule = """
  Panel #2 (panel main), 3 spaces, 1 free
  Position  Circuit  Outlet  Label
         1  bed              Bedroom #2
                     desk    Bed#2
                     lamp    Lamp
         2                   (free)
         3  hall             #12

  """

test "only add, rename and label need a space and some text after a note's #" with scenarios {
  with_empty_store([("job", numbered_rooms)], () => {
    expect run_command("run db job") == CommandResult { ..unclear_note(9), stdout: "committed 1\n" }
    expect run_script("delete outlet lamp\nadd outlet fan bed #3\ncommit\n") == unclear_note(2)

    moved = "move circuit hall main 3 #retest\ncommit #\nadd circuit den main 2 #12 AWG\ncommit\n"
    expect run_script(moved) == CommandResult { ..unclear_note(3), stdout: "committed 2\n" }
    expect run_script("rename panel main Panel #3 # relabelled\ncommit\n") == unclear_note(1)
    expect run_script("add outlet fan bed # \r\ncommit\r\n") == unclear_note(1)
    expect run_command("show db") == CommandResult { stdout: numbered_schedule }
  })
}
