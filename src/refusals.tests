import ./helpers { house_database, steps_of }

// The steps are numbered from line 11.
fn reasons_for(text: Str) -> List<Text> {
  steps = steps_of(text)
  lines = List.filled_by(steps.size, i => 11 + i)
  _ = house_database().transact(steps) catch Refusal(refusal) { return reasons(refusal, lines) }
  []
}

test "a refusal names each record at fault" {
  text = """
    add panel 'new one' Barn
    move circuit oven main 9
    add circuit hob main 9
    add circuit pump well 1
    move outlet k1 attic
    """
  expect reasons_for(text) == [
    "panels 'new one', outside share the name Barn",
    "circuits hob, kitchen, oven share position 9 in panel main",
    "circuit pump refers to panel well, which doesn't exist",
    "outlet k1 refers to circuit attic, which doesn't exist",
  ]
}

test "each name that panels share gets its own line" {
  text = """
    add panel z BARN
    add panel annex 'main house '
    add panel shed Shed
    add panel e1 Café
    add panel e2 Cafe\u{301}
    """
  expect reasons_for(text) == [
    "panels annex, main share the name 'main house'",
    "panels e1, e2 share the name 'Café'",
    "panels outside, z share the name barn",
  ]
}

test "each position that circuits share gets its own line, in each panel" {
  text = """
    add circuit hob main 9
    add circuit dryer main 10
    add circuit saw outside 9
    add circuit lathe outside 9
    add circuit lights outside 10
    """
  expect reasons_for(text) == [
    "circuits dryer, oven share position 10 in panel main",
    "circuits hob, kitchen share position 9 in panel main",
    "circuits lathe, saw share position 9 in panel outside",
  ]
}

test "each dangling reference gets its own line, even if it's to the same record" {
  text = """
    add outlet lamp attic
    add outlet fan attic
    move outlet k2 'back porch'
    add circuit pump well 1
    add circuit heater well 1
    move circuit oven 'old one' 1
    """
  expect reasons_for(text) == [
    "circuits heater, pump share position 1 in panel well",
    "circuit heater refers to panel well, which doesn't exist",
    "circuit oven refers to panel 'old one', which doesn't exist",
    "circuit pump refers to panel well, which doesn't exist",
    "outlet fan refers to circuit attic, which doesn't exist",
    "outlet k2 refers to circuit 'back porch', which doesn't exist",
    "outlet lamp refers to circuit attic, which doesn't exist",
  ]
}

test "a step that's refused over its id is given by its line" {
  expect reasons_for("add outlet k1 oven") == ["outlet k1 already exists (line 11)"]
  expect reasons_for("delete panel main\ndelete outlet k1") == ["outlet k1 doesn't exist (line 12)"]
}

// Puts circuits a, b, c and so on at these positions, and returns what they're said to share.
fn shared_by(positions: Str) -> List<Text> {
  var text = ""
  for index, word in positions.words().list() {
    text.add("add circuit {"abcd"[index..index + 1]} outside {word}\n")
  }

  reasons_for(text).map(line => "{line.trim_prefix("circuits ").trim_suffix(" in panel outside")}")
}

test shared_by {
  "9A 9B"           => []
  "1/3 2/4"         => []
  "1A/3B 1B/3A"     => []
  "9 9A"            => ["a, b share position 9A"]
  "1/3 3"           => ["a, b share position 3"]
  "1/3/5 4B/5B"     => ["a, b share position 5B"]
  "9/11 9/11"       => ["a, b share position 9", "a, b share position 11"]
  "9 9B 9A"         => ["a, c share position 9A", "a, b share position 9B"]
  "9 9 9A"          => ["a, b, c share position 9A", "a, b share position 9B"]
  "9B 9B 9A 9A"     => ["a, b share position 9B", "c, d share position 9A"]
  "1A/3A 1B 1B 3/4" => ["a, d share position 3A", "b, c share position 1B"]
}

test "a move gives up all of a circuit's poles, and so does a delete" {
  start = "add circuit range main 1/3/5\n"
  leave =
    each("move circuit range main 2", "move circuit range outside 1/3/5", "delete circuit range")
  expect reasons_for("{start}add circuit ev main 1/3/5\n{leave}") == []
}

test "each circuit that's outside its panel gets a line, after the other faults" {
  text = """
    size panel main 9
    size panel outside 1
    add circuit 'e v' main 8/10
    add circuit fan outside 2B
    add outlet lamp attic
    """
  expect reasons_for(text) == [
    "circuits 'e v', oven share position 10 in panel main",
    "outlet lamp refers to circuit attic, which doesn't exist",
    "circuit 'e v' at 8/10 is outside panel main, which has 9 spaces",
    "circuit fan at 2B is outside panel outside, which has 1 space",
    "circuit oven at 10 is outside panel main, which has 9 spaces",
  ]
}

test "only the size that a panel ends with is judged" {
  start = "size panel main 10\nadd circuit far main 420\n"
  ending = each(
    "size panel main 420",
    "size panel main none",
    "move circuit far main 1",
    "delete panel main\nadd panel main New\nadd circuit far main 420",
  )
  expect reasons_for(start + ending) == []
  expect reasons_for(start + "rename panel main New")
    == ["circuit far at 420 is outside panel main, which has 10 spaces"]
}

test "a panel can't be sized ahead of being added" {
  expect reasons_for("size panel shed {each("6", "none")}\nadd panel shed Shed")
    == ["panel shed doesn't exist (line 11)"]
}
