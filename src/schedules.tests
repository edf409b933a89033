import ./helpers { house_database, steps_of }

test "panels are in order of name, circuits of position, and outlets of id" {
  expect for_all_panels(house_database()) == """
    barn (panel outside)
    No circuits

    Main house (panel main)
    Position  Circuit  Outlet  Label
           9  kitchen          Kitchen counters
                       k1      Left of the sink
                       k2
          10  oven

    """
}

test "a panel is found by its name before its id" {
  expect find_panel(house_database(), each("main HOUSE", "main")) == "main"
  expect find_panel(house_database(), "shed") is none
  expect find_panel(house_database().transact(steps_of("rename panel outside main")), "main")
    == "outside"
}

test "a word that's no panel's name or id is tidied, and tried as a name" {
  expect find_panel(house_database(), each("main   HOUSE\u{200b}", "Main\u{a0}house")) == "main"
  expect find_panel(house_database(), each("outside\u{200b}", "Main\u{200b}house", "\u{200b}", ""))
    is none

  with_untidy_id = house_database().transact(steps_of("add panel 'Main  house' Shed"))
  expect find_panel(with_untidy_id, "Main  house") == "Main  house"
}

test "each later pole has a row that points back, and A comes before B" {
  text = """
    add circuit pump outside 9B/11a Pump
    add outlet well pump
    add circuit saw outside 9A
    add circuit fan outside 10 Fan
    add circuit lathe outside 1/2/3 Lathe
    add circuit drill outside 11b
    """
  expect for_panel(house_database().transact(steps_of(text)), "outside") == """
    barn (panel outside)
    Position  Circuit  Outlet  Label
       1/2/3  lathe            Lathe
           2  lathe            (see 1/2/3)
           3  lathe            (see 1/2/3)
          9A  saw
      9B/11A  pump             Pump
                       well
          10  fan              Fan
         11A  pump             (see 9B/11A)
         11B  drill

    """
}

test "a panel with a size shows where there's room, even if it has no circuits" {
  text = """
    add panel shed Shed
    size panel shed 1
    size panel outside 4
    add circuit pump outside 1B/3A
    add circuit fan outside 3B
    add circuit saw outside 4A
    delete panel main
    """
  expect for_all_panels(house_database().transact(steps_of(text))) == """
    barn (panel outside), 4 spaces, 1 free
    Position  Circuit  Outlet  Label
          1A                   (free)
       1B/3A  pump
           2                   (free)
          3A  pump             (see 1B/3A)
          3B  fan
          4A  saw
          4B                   (free)

    Shed (panel shed), 1 space, 1 free
    Position  Circuit  Outlet  Label
           1                   (free)

    """
}
