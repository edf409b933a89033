// These tests run the real main on a simulated machine.
import server/scenarios {
  CommandResult, becomes_true, read_file_bytes, run_command, start_command, write_file,
}
import ./helpers { padding_lines }
import ./machine { failure, house_totals, refusal, run_script, with_empty_store, with_house }

const house_schedule = """
  House (panel main)
  Position  Circuit  Outlet  Label
         1  kitchen          Counters
                     sink    By the sink
         2  oven
                     range

  """

test "a committed schedule is printed" with scenarios {
  with_house(() => {
    expect run_command("show db house") == CommandResult { stdout: house_schedule }
    expect run_command("show db").stdout == "Barn (panel barn)\nNo circuits\n\n{house_schedule}"
    expect run_command("check db") == CommandResult { stdout: house_totals }
  })
}

test "two circuits swap breakers, and two panels swap names" with scenarios {
  with_house(() => {
    breakers = "move circuit oven main 1\nmove circuit kitchen main 2\ncommit\n"
    names = "rename panel main Barn\nrename panel barn House\ncommit\n"
    expect run_script(breakers + names) == CommandResult { stdout: "committed 2\ncommitted 3\n" }
    expect run_command("show db Barn").stdout.lines()[2] == "       1  oven"
  })
}

test "deleting a panel deletes everything beneath it, for good" with scenarios {
  with_house(() => {
    expect run_script("delete panel main\nadd panel main House\ncommit").exit_code == 0
    expect run_command("check db").stdout == "ok at commit 2: 2 panels, 0 circuits, 0 outlets\n"
  })
}

test "a refused transaction names its faults, changes no file and ends the run" with scenarios {
  with_house(() => {
    files = (read_file_bytes("db/head"), read_file_bytes("db/log.0"))
    text = "move circuit oven main 1\nadd outlet lamp attic\ncommit\ndelete panel main\ncommit"
    refused = refusal(3, [
      "circuits kitchen, oven share position 1 in panel main",
      "outlet lamp refers to circuit attic, which doesn't exist",
    ])
    expect run_script(text) == refused
    expect (read_file_bytes("db/head"), read_file_bytes("db/log.0")) == files
  })
}

test "a step that's refused over its id is given by its line in the script" with scenarios {
  with_house(() => {
    text = """
      delete outlet range
      commit
      delete panel barn
      rollback
      # The sink goes with its circuit.
      delete circuit kitchen

      label outlet sink Sink
      delete outlet range
      commit
      """
    refused = refusal(10, ["outlet sink doesn't exist (line 8)"])
    expect run_script(text) == CommandResult { ..refused, stdout: "committed 2\n" }
    expect run_command("check db").stdout == "ok at commit 2: 2 panels, 2 circuits, 1 outlet\n"
  })
}

test "a transaction that's rolled back, malformed or unfinished changes nothing" with scenarios {
  with_house(() => {
    expect run_script("delete panel main\nrollback\n") == CommandResult {}
    expect run_script("delete panel main\nmove circuit oven main 0\ncommit")
      == failure(2, "line 2: expected a position such as 7, 1/3, 1/2/3, 9A or 9B/11A, not 0")
    expect run_script("\ndelete panel main\n")
      == failure(2, "the transaction from line 2 has no commit, so it changed nothing")
    expect run_command("check db").stdout == house_totals

    expect run_script("delete panel main\nrollback\ndelete outlet sink\ncommit").exit_code == 0
    expect run_command("check db").stdout == "ok at commit 2: 2 panels, 2 circuits, 1 outlet\n"
  })
}

test "an open session answers each commit, holds nobody up and sees their work" with scenarios {
  with_house(() => {
    typist = start_command("run db")
    typist.type_text("delete outlet sink\ncommit\nadd circuit lights barn 1\n")
    expect becomes_true(5s, () => typist.stdout() == "committed 2\n")

    expect run_script("delete panel barn\ncommit").stdout == "committed 3\n"
    typist.type_text("commit\n")
    expect typist.wait_for_exit(5s) == 1
    expect typist.stderr().contains("circuit lights refers to panel barn, which doesn't exist")
  })
}

test "a commit that can't be acknowledged says that it's saved" with scenarios {
  with_house(() => {
    typist = start_command("run db")
    typist.close_output()
    typist.type_text("delete panel main\ncommit\n")
    expect typist.wait_for_exit(5s) == 4
    expect typist.stderr().contains("commit 2 is saved")
  })
}

test "a damaged store is reported and left alone" with scenarios {
  with_house(() => {
    write_file("db/log.0", "short")
    damage = failure(3, "the store is damaged: log.0 is cut short")
    expect run_command("show db") == damage and run_script("commit") == damage
    expect read_file_bytes("db/log.0") == "short".bytes
  })
}

test "an open session doesn't acknowledge a commit to a log that's been damaged" with scenarios {
  with_house(() => {
    typist = start_command("run db")
    typist.type_text("delete outlet sink\ncommit\n")
    expect becomes_true(5s, () => typist.stdout() == "committed 2\n")

    var log = read_file_bytes("db/log.0") else panic("there's no log")
    log[10] ^= 1
    write_file("db/log.0", log)
    typist.type_text("delete outlet range\ncommit\n")
    expect typist.wait_for_exit(5s) == 3 and typist.stdout() == "committed 2\n"
    expect typist.stderr() == "panels: the store is damaged: log.0 has the wrong checksum\n"
    expect read_file_bytes("db/log.0") == log
  })
}

test "a name that only looks different from another panel's is refused" with scenarios {
  with_house(() => {
    expect run_script("rename panel main 'Main house'\ncommit").exit_code == 0
    name = each("Main  house", "Main\u{a0}house", "Main house\u{200b}", "Main  hou\u{ad}se")
    refused = refusal(3, ["panels barn, main share the name 'Main house'"])
    step = each("# Rename it.\nrename", "delete panel barn\nadd")
    expect run_script("{step} panel barn '{name}'\ncommit") == refused
  })
}

test "a name that would print as blank is refused" with scenarios {
  with_house(() => {
    name = each("\u{200b}", "\u{200b} \u{2060}", "\u{ad}")
    expect run_script("{each("add panel shed", "rename panel barn")} \"{name}\"\ncommit")
      == failure(2, "line 1: a panel's name can't be blank")
  })
}

test "an id that would print as blank is refused" with scenarios {
  with_house(() => {
    expect run_script("add circuit \u{200b} main 5 Den\ncommit\n")
      == failure(2, "line 1: an id can't be blank")
    expect run_command("check db").stdout == house_totals
  })
}

const quoted_circuits = """
  Position  Circuit  Outlet  Label
         1  kid              Kid's
         2  wc               Men's/Women's
         3  cans             4"/6"
         4  den              Bob's den
                     desk    Sue's  desk

  """

test "labels keep their quote marks, while names are tidied" with scenarios {
  with_empty_store(() => {
    text = """
      add panel main " Main \u{200b}\u{a0}house "
      add circuit kid main 1 Kid's
      add circuit wc main 2 Men's/Women's
      add circuit cans main 3 4"/6"
      add circuit den main 4 'Bob'\\''s den'
      add outlet desk den "Sue's  desk"
      commit
      """
    expect run_script(text) == CommandResult { stdout: "committed 1\n" }
    expect run_command("show db 'main   HOUSE\u{200b}'")
      == CommandResult { stdout: "Main house (panel main)\n{quoted_circuits}" }

    clash =
      run_script("add panel barn Barn\ncommit\nrename panel barn \"Main  hou\u{ad}se\"\ncommit")
    expect clash.exit_code == 1 and clash.stdout == "committed 2\n"
    expect clash.stderr.contains("panels barn, main share the name 'Main house'")

    expect run_script("label circuit den Bob's and Sue's\ncommit")
      == failure(2, "line 1: expected label circuit|outlet ID LABEL")

    renames = "rename panel barn \"Main\u{a0}house\"\nrename panel main Main\u{200b}house\ncommit"
    expect run_script(renames) == CommandResult { stdout: "committed 3\n" }
    expect run_command("show db").stdout
      == "Main house (panel barn)\nNo circuits\n\nMainhouse (panel main)\n{quoted_circuits}"
  })
}

test "mistakes in a command line" with scenarios {
  with_house(() => {
    expect run_command("init db") == failure(3, "a new store needs an empty folder")
    expect run_command("run bd job") == failure(3, "there's no store there: it has no head file")
    expect run_command("run db mouse") == failure(2, "\"mouse\": no such file or folder")
    expect run_command("show db shed") == failure(2, "no panel has the name or id shed")
    expect run_command("").exit_code == 2
  })
}

test "a statement after a bare carriage return isn't taken for part of a comment" with scenarios {
  with_house(() => {
    expect run_script("# The barn is gone.\rdelete panel barn\ncommit\n").exit_code == 2
    expect run_command("check db").stdout == house_totals

    expect run_script("# The barn is gone.\r\ndelete panel barn\r\ncommit\r\n").exit_code == 0
    expect run_command("check db").stdout == "ok at commit 2: 1 panel, 2 circuits, 2 outlets\n"
  })
}

test "a store can be named by any path to its folder" with scenarios {
  with_house(() => {
    ending = each("/", "/.", "/./", "/./.", "//.")
    expect run_command("check db{ending}") == CommandResult { stdout: house_totals }
    expect run_command("show db{ending} house") == CommandResult { stdout: house_schedule }
    expect run_command("init new{ending}") == CommandResult {}
    expect run_command("run new{ending} job") == CommandResult { stdout: "committed 1\n" }
    expect run_command("check new").stdout == house_totals
  })
}

const mixed_breakers = """
  add panel main "Main house"
  size panel main 6
  add circuit range main 1/3 Range
  add outlet stove range "Behind the stove"
  add circuit lights main 2 Lights
  add circuit bath main 05a Bath
  add panel shop Shop
  add circuit lathe shop 1/2/3 Lathe
  add circuit pump shop 9B/11a Pump
  add circuit saw shop 9A
  add circuit fan shop 10 Fan
  commit
  add circuit ev main 3 Charger
  commit
  """

const mixed_schedule = """
  Main house (panel main), 6 spaces, 2 free
  Position  Circuit  Outlet  Label
       1/3  range            Range
                     stove   Behind the stove
         2  lights           Lights
         3  range            (see 1/3)
         4                   (free)
        5A  bath             Bath
        5B                   (free)
         6                   (free)

  Shop (panel shop)
  Position  Circuit  Outlet  Label
     1/2/3  lathe            Lathe
         2  lathe            (see 1/2/3)
         3  lathe            (see 1/2/3)
        9A  saw
    9B/11A  pump             Pump
        10  fan              Fan
       11A  pump             (see 9B/11A)

  """

const enlargement = """
  add circuit ev main 6/8 Charger
  move circuit range main 2/4
  move circuit lights main 1B
  size panel main 8
  rename panel main House
  commit
  add circuit hall main 5 Hall
  commit
  """

const outbuildings = """
  size panel shop 11
  commit
  delete panel shop
  add panel shop Shop
  add circuit far shop 420
  add panel shed Shed
  size panel shed 1
  add panel barn Barn
  size panel barn 4
  size panel barn none
  commit
  """

const last_schedule = """
  Barn (panel barn)
  No circuits

  House (panel main), 8 spaces, 2 free
  Position  Circuit  Outlet  Label
        1A                   (free)
        1B  lights           Lights
       2/4  range            Range
                     stove   Behind the stove
         3                   (free)
         4  range            (see 2/4)
        5A  bath             Bath
        5B                   (free)
       6/8  ev               Charger
         7                   (free)
         8  ev               (see 6/8)

  Shed (panel shed), 1 space, 1 free
  Position  Circuit  Outlet  Label
         1                   (free)

  Shop (panel shop)
  Position  Circuit  Outlet  Label
       420  far

  """

test "breakers are recorded as they sit in their panels" with scenarios {
  with_empty_store(() => {
    on_range = refusal(14, ["circuits ev, range share position 3 in panel main"])
    expect run_script(mixed_breakers) == CommandResult { ..on_range, stdout: "committed 1\n" }
    expect run_command("show db") == CommandResult { stdout: mixed_schedule }

    expect run_script("size panel shop 10\ncommit")
      == refusal(2, ["circuit pump at 9B/11A is outside panel shop, which has 10 spaces"])

    on_bath = refusal(8, ["circuits bath, hall share position 5A in panel main"])
    expect run_script(enlargement) == CommandResult { ..on_bath, stdout: "committed 2\n" }
    expect run_script(outbuildings) == CommandResult { stdout: "committed 3\ncommitted 4\n" }
    expect run_script("move circuit range main 1/4\ncommit")
      == failure(2, "line 1: expected a position such as 7, 1/3, 1/2/3, 9A or 9B/11A, not 1/4")
    expect run_script("size panel main 1000\ncommit")
      == failure(2, "line 1: a size is from 1 to 999 spaces, or none, not 1000")
    expect run_command("show db") == CommandResult { stdout: last_schedule }

    expect run_script(padding_lines("rename panel barn Barn") + "commit").exit_code == 0
    expect read_file_bytes("db/log.0") is none and run_command("show db").stdout == last_schedule
  })
}

const traced_house = """
  add panel main "Main #1" # in the garage
  size panel main 4\t# counted twice
  add circuit oven main 1/3 Oven   # Bob's, in a 4" box
  add circuit bed main 2 Bed#2 # see C:\\
  add outlet lamp bed "Lamp # 2" # "loose
  add outlet desk bed \\#3 # by the window
  add circuit spare main 4a # not traced yet
  commit #done

  """

const traced_schedule = """
  Main #1 (panel main), 4 spaces, 0 free
  Position  Circuit  Outlet  Label
       1/3  oven             Oven
         2  bed              Bed#2
                     desk    #3
                     lamp    Lamp # 2
         3  oven             (see 1/3)
        4A  spare
        4B                   (free)

  """

const retracing = """
  delete panel main # by mistake
  rollback # commit
  delete circuit spare # delete circuit bed
  move circuit oven main 2/4   # was on 1/3, retest
  move circuit bed main 1 # swapped # twice
  commit # rollback

  """

const retraced_schedule = """
  Main #1 (panel main), 4 spaces, 1 free
  Position  Circuit  Outlet  Label
         1  bed              Bed#2
                     desk    #3
                     lamp    Lamp # 2
       2/4  oven             Oven
         3                   (free)
         4  oven             (see 2/4)

  """

test "a note is never run, and affects no other line" with scenarios {
  ending = each("\n", "\r\n")
  with_empty_store(() => {
    expect run_script(traced_house.replace("\n", ending))
      == CommandResult { stdout: "committed 1\n" }
    expect run_command("show db") == CommandResult { stdout: traced_schedule }
    expect run_script(retracing.replace("\n", ending)) == CommandResult { stdout: "committed 2\n" }

    expect run_script("delete outlet lamp # then commit\n")
      == failure(2, "the transaction from line 1 has no commit, so it changed nothing")
    expect run_script(
      "# The charger\nadd circuit ev main 4 Charger # looks free\ncommit # I hope\n"
    ) == refusal(3, ["circuits ev, oven share position 4 in panel main"])
    expect run_script("move circuit bed main # to 3\ncommit\n")
      == failure(2, "line 1: expected move circuit ID PANEL POSITION, or move outlet ID CIRCUIT")
    expect run_command("show db") == CommandResult { stdout: retraced_schedule }
  })
}

test "a script fails in just the same way with a note on each line" with scenarios {
  with_house(() => {
    wrong = each("delete outlet lamp", "move circuit oven main 1", "size panel main 0", "mvoe", "")
    lines = ["delete panel barn", "rollback", wrong, "add outlet fan attic", "commit"]
    plain = run_script(lines.join("\n"))
    note = each(" # commit", ` # \`, "\t# 'open", ` # "open`)
    expect plain.exit_code != 0
    expect run_script(lines.map(line => "{line}{note}").join("\n")) == plain
  })
}

fn unclear_note(line: Int) -> CommandResult {
  failure(
    2,
    "line {line}: is that # a word or a note? Either quote the word, or write the note as `# text`",
  )
}

test "a label or a name doesn't lose its number to a note" with scenarios {
  with_house(() => {
    line = each(
      "label circuit oven Bedroom #2",
      "add outlet o oven #3",
      "add outlet o oven #",
      "add circuit d main 3 #12 AWG",
      "add panel n Panel #2",
    )
    expect run_script("{line}\ncommit") == unclear_note(1)
    expect run_command("check db").stdout == house_totals
  })
}

const numbered_rooms = """
  #Traced today
  add panel main "Panel #2" # in the garage
  size panel main 3 #counted
  add circuit bed main 1 "Bedroom #2"
  add circuit hall main 2 \\#12 #\tthe gauge, not #14
  add outlet desk bed Bed#2
  add outlet lamp bed Lamp # 2
  commit #done
  label circuit bed Bedroom #2
  commit
  """

const numbered_schedule = """
  Panel #2 (panel main), 3 spaces, 1 free
  Position  Circuit  Outlet  Label
         1  bed              Bedroom #2
                     desk    Bed#2
                     lamp    Lamp
         2                   (free)
         3  hall             #12

  """

test "only add, rename and label need a space and some text after a note's #" with scenarios {
  with_empty_store([("job", numbered_rooms)], () => {
    expect run_command("run db job") == CommandResult { ..unclear_note(9), stdout: "committed 1\n" }
    expect run_script("delete outlet lamp\nadd outlet fan bed #3\ncommit\n") == unclear_note(2)

    moved = "move circuit hall main 3 #retest\ncommit #\nadd circuit den main 2 #12 AWG\ncommit\n"
    expect run_script(moved) == CommandResult { ..unclear_note(3), stdout: "committed 2\n" }
    expect run_script("rename panel main Panel #3 # relabelled\ncommit\n") == unclear_note(1)
    expect run_script("add outlet fan bed # \r\ncommit\r\n") == unclear_note(1)
    expect run_command("show db") == CommandResult { stdout: numbered_schedule }
  })
}
