// Positions and sizes, on the real main and a simulated machine.
import server/scenarios { CommandResult, read_file_bytes, run_command }
import ./helpers { padding_lines }
import ./machine { failure, refusal, run_script, with_empty_store }

const mixed_breakers = """
  add panel main "Main house"
  size panel main 6
  add circuit range main 1/3 Range
  add outlet stove range "Behind the stove"
  add circuit lights main 2 Lights
  add circuit bath main 05a Bath
  add panel shop Shop
  add circuit lathe shop 1/2/3 Lathe
  add circuit pump shop 9B/11a Pump
  add circuit saw shop 9A
  add circuit fan shop 10 Fan
  commit
  add circuit ev main 3 Charger
  commit
  """

const mixed_schedule = """
  Main house (panel main), 6 spaces, 2 free
  Position  Circuit  Outlet  Label
       1/3  range            Range
                     stove   Behind the stove
         2  lights           Lights
         3  range            (see 1/3)
         4                   (free)
        5A  bath             Bath
        5B                   (free)
         6                   (free)

  Shop (panel shop)
  Position  Circuit  Outlet  Label
     1/2/3  lathe            Lathe
         2  lathe            (see 1/2/3)
         3  lathe            (see 1/2/3)
        9A  saw
    9B/11A  pump             Pump
        10  fan              Fan
       11A  pump             (see 9B/11A)

  """

const enlargement = """
  add circuit ev main 6/8 Charger
  move circuit range main 2/4
  move circuit lights main 1B
  size panel main 8
  rename panel main House
  commit
  add circuit hall main 5 Hall
  commit
  """

const outbuildings = """
  size panel shop 11
  commit
  delete panel shop
  add panel shop Shop
  add circuit far shop 420
  add panel shed Shed
  size panel shed 1
  add panel barn Barn
  size panel barn 4
  size panel barn none
  commit
  """

const last_schedule = """
  Barn (panel barn)
  No circuits

  House (panel main), 8 spaces, 2 free
  Position  Circuit  Outlet  Label
        1A                   (free)
        1B  lights           Lights
       2/4  range            Range
                     stove   Behind the stove
         3                   (free)
         4  range            (see 2/4)
        5A  bath             Bath
        5B                   (free)
       6/8  ev               Charger
         7                   (free)
         8  ev               (see 6/8)

  Shed (panel shed), 1 space, 1 free
  Position  Circuit  Outlet  Label
         1                   (free)

  Shop (panel shop)
  Position  Circuit  Outlet  Label
       420  far

  """

test "breakers are recorded as they sit in their panels" with scenarios {
  with_empty_store(() => {
    on_range = refusal(14, ["circuits ev, range share position 3 in panel main"])
    expect run_script(mixed_breakers) == CommandResult { ..on_range, stdout: "committed 1\n" }
    expect run_command("show db") == CommandResult { stdout: mixed_schedule }

    expect run_script("size panel shop 10\ncommit")
      == refusal(2, ["circuit pump at 9B/11A is outside panel shop, which has 10 spaces"])

    on_bath = refusal(8, ["circuits bath, hall share position 5A in panel main"])
    expect run_script(enlargement) == CommandResult { ..on_bath, stdout: "committed 2\n" }
    expect run_script(outbuildings) == CommandResult { stdout: "committed 3\ncommitted 4\n" }
    expect run_script("move circuit range main 1/4\ncommit")
      == failure(2, "line 1: expected a position such as 7, 1/3, 1/2/3, 9A or 9B/11A, not 1/4")
    expect run_script("size panel main 1000\ncommit")
      == failure(2, "line 1: a size is from 1 to 999 spaces, or none, not 1000")
    expect run_command("show db") == CommandResult { stdout: last_schedule }

    expect run_script(padding_lines("rename panel barn Barn") + "commit").exit_code == 0
    expect read_file_bytes("db/log.0") is none and run_command("show db").stdout == last_schedule
  })
}
