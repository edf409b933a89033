fn step_of(line: Str) -> Step? fails SyntaxError {
  if parse(line) is some(:step(step)) { step } else { none }
}

const slot = Slot { panel: "p", position: 12 }

test step_of {
  `add panel p "Main house"`    => :add_panel("p", "Main house")
  "add circuit c p 12"          => :add_circuit("c", Circuit { slot, label: "" })
  "add circuit c p 12 #2"       => :add_circuit("c", Circuit { slot, label: "#2" })
  "add outlet o c"              => :add_outlet("o", Outlet { circuit: "c", label: "" })
  `add outlet o c "Zoë's desk"` => :add_outlet("o", Outlet { circuit: "c", label: "Zoë's desk" })
  "rename panel p Barn"         => :rename_panel("p", "Barn")
  "\tmove  circuit c p 12 "     => :move_circuit("c", slot)
  "move outlet o c"             => :move_outlet("o", "c")
  "label circuit c ''"          => :label_circuit("c", "")
  "label outlet o Sink"         => :label_outlet("o", "Sink")
  "delete circuit c"            => :delete(:circuit, "c")
}

test "lines that aren't steps" {
  expect parse("commit") == :commit and parse("rollback") == :rollback
  expect parse(each("", " \t", "  # don't")) is none
}

test "malformed lines are refused" {
  expect parse([0xff]) fails :not_utf8
  expect parse("add outlet o c\rcommit") fails :carriage_return
  expect parse("label outlet o Zoë's") fails :open_quote
  expect parse(each("add panel p 'a\tb'", `add panel p $'a\nb'`)) fails :control_character
  expect parse(each("add panel '' A", "move outlet o ' '")) fails :blank_id
  expect parse("rename panel p ' '") fails :blank_name
  expect parse("add panel p Panel #2") fails :bad_form("add")
  expect parse("delete breaker b") fails :bad_form("delete")
  expect parse("commit now") fails :bad_form("commit")
}

test "a position is a whole number from 1 up" {
  word = each("0", "-1", "1.5", "1a", "99999999999999999999")
  expect parse("move circuit c p {word}") fails :bad_position(_)
}

test "a malformed statement is shown the forms of its verb" {
  expect SyntaxError.bad_form("move").message()
    == "expected move circuit ID PANEL POSITION, or move outlet ID CIRCUIT"
  expect SyntaxError.bad_form("mvoe").message().starts_with("expected add panel ID NAME, or ")
}

table Line | text: Str {
  blank    | ""
  comment  | "# A note"
  outlet   | "add outlet o c"
  half     | "delete panel"
  commit   | "commit"
}

// An editor shows these as several lines, but they reach `parse` as one.
test "lines that bare carriage returns divide are refused, or else mean what they would apart" (
  lines: List<Line>,
) {
  together = parse(lines.map(line => line.text).join("\r")) catch _ { return }
  apart = lines.filter_map(line => parse(line.text))
  expect apart == if together is some(statement) { [statement] } else { [] }
}
