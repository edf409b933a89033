import unicode
import ./helpers { step_of }

const slot = Slot { panel: "p", position: position.whole_space(12) }

test step_of {
  `add panel p "Main house"`    => :add_panel("p", "Main house")
  "add circuit c p 12"          => :add_circuit("c", Circuit { slot, label: "" })
  "add circuit c p 12 # 2"      => :add_circuit("c", Circuit { slot, label: "" })
  `add circuit c p 12 \#2`      => :add_circuit("c", Circuit { slot, label: "#2" })
  "add outlet o c"              => :add_outlet("o", Outlet { circuit: "c", label: "" })
  `add outlet o c "Zoë's desk"` => :add_outlet("o", Outlet { circuit: "c", label: "Zoë's desk" })
  "rename panel p Barn"         => :rename_panel("p", "Barn")
  "\tmove  circuit c p 12 "     => :move_circuit("c", slot)
  "move outlet o c"             => :move_outlet("o", "c")
  "label circuit c ''"          => :label_circuit("c", "")
  "label outlet o Sink"         => :label_outlet("o", "Sink")
  "delete circuit c"            => :delete(:circuit, "c")
}

test "lines that aren't steps" {
  expect parse("commit") == :commit and parse("rollback") == :rollback
  expect parse(each("", " \t", "  # don't")) is none
}

test "what counts as blank depends on where it's typed" {
  (text, is_space, is_skipped) =
    each(("\u{a0}", true, true), ("\u{200b}", false, true), ("\u{ad}", false, false))
  expect (outcome_of("delete outlet {text}") == :wrong(:blank_id)) == is_space
  expect (outcome_of("label outlet o Lamp # {text}") == :wrong(:unclear_note)) == is_space
  expect outcome_of(text) == if is_skipped { :read(none) } else { :wrong(:bad_form(text)) }
  expect parse("add outlet {text} c") fails :blank_id
  expect parse("add panel p {text}") fails :blank_name
}

test "a quote mark within a word is part of it" {
  label = each("Men's/Women's", `4"/6"`, "Kid's", "$'5'")
  expect step_of("label outlet o {label}") == :label_outlet("o", label)
}

test "a statement may be followed by a note, which may hold whatever a comment may" {
  text = each("\t2", " commit", " Bob's", ` 4" "`, ` C:\`, " # twice", " \t\u{1b}\u{202e}", " 2\r")
  note = "{each(" ", "\t", " \t ")}#{text}"
  expect parse(note) is none
  expect parse("commit{note}") == :commit and parse("rollback{note}") == :rollback
  expect step_of("add panel p Panel{note}") == :add_panel("p", "Panel")
  expect step_of("add outlet o c{note}") == :add_outlet("o", Outlet { circuit: "c", label: "" })
  expect step_of("label outlet o ''{note}") == :label_outlet("o", "")
}

test "a # with no space and text after it is refused in add, rename and label, and only there" {
  note =
    "{each(" ", "\t", " \t ")}#{each("", "2", "12 AWG", "# 2", "\u{a0}2", " \t", " \r", " \u{a0}")}"
  for line in [
    "add panel p Panel",
    "add outlet o c",
    "rename panel p A",
    "'label' outlet o ''",
    "label outlet o",
  ] {
    expect parse("{line}{note}") fails :unclear_note
  }

  for line in ["", "commit", "rollback", "size panel p 4", "move outlet o c", "delete outlet add"] {
    expect parse("{line}{note}") == parse(line)
  }
}

test "a note may hold nothing that a comment may not" {
  start = each("# ", "commit # ")
  expect parse(concat([start, [0xff]])) fails :not_utf8
  expect parse("{start}done\rdelete panel p") fails :carriage_return
}

test "a # in a quotation, after a backslash or within a word starts no note" {
  (word, label) = each(
    (`"Lamp # 2"`, "Lamp # 2"),
    ("'Lamp #2'", "Lamp #2"),
    (`"4\" #2"`, `4" #2`),
    (`\#3`, "#3"),
    ("Bed#2", "Bed#2"),
    ("''#2", "#2"),
    (`Lamp\ #2`, "Lamp #2"),
    ("Lamp\u{a0}#2", "Lamp\u{a0}#2"),
  )
  expect step_of("label outlet o {word}{each("", " # it's a note")}") == :label_outlet("o", label)
  expect parse("commit#done") fails :bad_form("commit#done")
  expect parse("label outlet o 'Lamp # a note") fails :open_quote
}

test "between double quotes, a backslash escapes only what it does in a shell" {
  expect step_of("label outlet o \"\\\" \\\\ \\$ \\` \\' \\n\"")
    == :label_outlet("o", "\" \\ $ ` \\' \\n")
}

test "malformed lines are refused" {
  expect parse([0xff]) fails :not_utf8
  expect parse("add outlet o c\rcommit") fails :carriage_return
  expect parse(
    "label outlet o {each("'Zoë", `"Zoë\"`, `'Zoë''s`, `Zo\ë's`, `Zoë\`)}"
  ) fails :open_quote
  expect parse(each("add panel p 'a\tb'", "add panel p a\\\tb")) fails :control_character
  expect parse(each("add panel '' A", "move outlet o ' '")) fails :blank_id
  expect parse("rename panel p ' '") fails :blank_name
  expect parse("add panel p Panel 2") fails :bad_form("add")
  expect parse("delete breaker b") fails :bad_form("delete")
  expect parse("commit now") fails :bad_form("commit")
}

test "a word that's no position is refused" {
  word = each("0", "-1", "1.5", "99999999999999999999", "3/1", "1/4", "1/2/4", "1/3A", "9C")
  expect parse("{each("add", "move")} circuit c p {word}") fails :bad_position(_)
}

test "a size is from 1 to 999 spaces, or none" {
  (word, size) = each(("1", 1), ("042", 42), ("999", 999))
  expect step_of("size panel p {word}") == :size_panel("p", size)
  expect step_of("size panel p none") == :size_panel("p", none)

  wrong = each("0", "1000", "-1", "+6", "6A", "1.5", "''", "None", "99999999999999999999")
  expect parse("size panel p {wrong}") fails :bad_size(_)
  expect parse(each("size panel p", "size circuit c 6")) fails :bad_form("size")
}

test "a malformed statement is shown the forms of its verb" {
  expect SyntaxError.bad_form("move").message()
    == "expected move circuit ID PANEL POSITION, or move outlet ID CIRCUIT"
  expect SyntaxError.bad_form("mvoe").message().starts_with("expected add panel ID NAME, or ")
}

table Line | text: Str {
  blank    | ""
  comment  | "# A note"
  outlet   | "add outlet o c"
  half     | "delete panel"
  commit   | "commit"
  noted    | "commit # A note"
}

// An editor shows these as several lines, but they reach `parse` as one.
test "lines that bare carriage returns divide are refused, or else mean what they would apart" (
  lines: List<Line>,
) {
  together = parse(lines.map(line => line.text).join("\r")) catch _ { return }
  apart = lines.filter_map(line => parse(line.text))
  expect apart == if together is some(statement) { [statement] } else { [] }
}

// The name that `add panel` and `rename panel` save when they're given this one.
fn saved_name(typed: Str) -> Text fails SyntaxError {
  :add_panel(_, name) = step_of("add panel p {shlex.quote(typed)}") else panic("no panel")
  expect step_of("rename panel p {shlex.quote(typed)}") == :rename_panel("p", name)
  name
}

const invisibles = "\u{ad}\u{200b}\u{200c}\u{200d}\u{2060}\u{feff}"

table Mark   | text: Str {
  letter     | "a"
  capital    | "É"
  accent     | "\u{301}"
  space      | " "
  no_break   | "\u{a0}"
  wide       | "\u{3000}"
  hyphen     | "\u{ad}"
  zero_width | "\u{200b}"
}

test "a name is saved as its visible words, with one space between them" (marks: List<Mark>) {
  var typed = "", expected = "", has_gap = false
  for mark in marks {
    typed.add(mark.text)
    match mark {
      :letter | :capital | :accent => {
        if has_gap and not expected.is_empty() { expected.add(" ") }
        expected.add(mark.text)
        has_gap = false
      }
      :space | :no_break | :wide => has_gap = true
      :hyphen | :zero_width => {}
    }
  }

  if expected.is_empty() {
    expect saved_name(typed) fails :blank_name
  } else {
    expect saved_name(typed) == expected
  }
}

// Every space, control character and listed invisible one is below U+10000.
test "each character in a name is refused, dropped, made a space or kept" {
  for code in 0..0x10000 {
    c = Char.of(u32(code)) else continue
    typed = "{c}a{c}{c}b{c}"
    if c.is_unsafe_to_print() {
      expect saved_name(typed) fails :control_character | :carriage_return
    } else if invisibles.contains("{c}") {
      expect saved_name(typed) == "ab"
    } else {
      expect saved_name(typed) == if unicode.category(c).label == "Zs" { "a b" } else { typed }
    }
  }
}

test "ids and labels aren't tidied" {
  word = " a\u{a0} b\u{200b}"
  expect step_of("add panel '{word}' A") == :add_panel(word, "A")
  expect step_of("add outlet '{word}' '{word}' '{word}'")
    == :add_outlet(word, Outlet { circuit: word, label: word })
}

// Expects each kind of record to be added with just this id, or else refused if it's blank.
fn expect_new_id(id: Str, is_blank: Bool) {
  for (kind, rest) in [("panel", "A"), ("circuit", "p 1"), ("outlet", "c Lamp")] {
    line = "add {kind} {shlex.quote(id)} {rest}"
    if is_blank {
      expect parse(line) fails :blank_id
    } else {
      expect step_of(line).target().id == id
    }
  }
}

test "a new id is saved as typed if any of it shows, and is refused if none does" (
  marks: List<Mark>,
) {
  id = marks.map(mark => mark.text).join("")
  expect_new_id(id, not marks.any(mark => mark is :letter | :capital | :accent))
}

test "a character is blank in a new id only if it's a space or is dropped from names" {
  for code in 0..0x10000 {
    c = Char.of(u32(code)) else continue
    if c.is_unsafe_to_print() { continue }
    expect_new_id("{c}", invisibles.contains("{c}") or unicode.category(c).label == "Zs")
  }
}

table Key   | text: Str {
  letter    | "a"
  accented  | "é"
  single    | "'"
  double    | "\""
  dollar    | "$"
  backtick  | "`"
  hash      | "#"
  no_break  | "\u{a0}"
  space     | " "
  backslash | "\\"
}

fn typed(keys: [Key]) -> Text { keys.map(key => key.text).join("") }

// Expects the word to be refused as an id, a name or a label, and even as one word too many.
fn expect_refused(word: Str) {
  for start in [
    "add panel p", "add circuit c p 1", "add outlet o c", "rename panel p", "label outlet o",
  ] {
    expect parse("{start} {word}") fails _
    expect parse("{start} Bedroom {word}") fails _
  }

  expect parse("add outlet {word} c") fails _
  expect parse("add outlet o {word} Lamp") fails _
}

// Expects the word to stand for this text, as each kind of id and as a label. One that could be
// taken for a note has to be refused instead.
fn expect_means(word: Str, text: Str) {
  if word.starts_with("#") { return expect_refused(word) }

  expect step_of("label outlet o {word}") == :label_outlet("o", text)
  if unicode.trim(text).is_empty() { return }

  expect step_of("add panel {word} A") == :add_panel(text, "A")
  expect step_of("add circuit {word} {word} 1 {word}") == :add_circuit(text, Circuit {
    slot: Slot { panel: text, position: position.whole_space(1) },
    label: text,
  })

  expect step_of("add outlet {word} {word} {word}")
    == :add_outlet(text, Outlet { circuit: text, label: text })
}

test "a word with no backslash, and no quote mark at its start, is saved as typed or refused" (
  keys: List<Key>,
) {
  bare = typed(keys.filter(key => key is not :space | :backslash))
  word = bare.trim_start_chars(ascii_set(`'"`))
  if not word.is_empty() { expect_means(word, word) }
}

test "a word that's quoted as refusals print it means what was quoted" (keys: List<Key>) {
  expect_means(shlex.quote(typed(keys)), typed(keys))
}

// Any of these may follow any other in a word.
type Piece = bare(List<Key>) | escaped(Key) | single_quoted(List<Key>) | double_quoted(List<Key>)

test "a quotation starts at the start of a word, or after a quotation or an escape" (
  pieces: List<Piece>,
) {
  var word = "", text = "", may_quote = true
  for piece in pieces {
    match piece {
      :bare(keys) => for key in keys {
        if key is :space | :backslash or (may_quote and key is :single | :double) { continue }
        (word, text, may_quote) = (word + key.text, text + key.text, false)
      }
      :escaped(key) => (word, text, may_quote) = ("{word}\\{key.text}", text + key.text, true)
      :single_quoted(keys) => if may_quote {
        inside = typed(keys.filter(key => key != :single))
        (word, text) = ("{word}'{inside}'", text + inside)
      }
      :double_quoted(keys) => if may_quote {
        inside = typed(keys).replace("\\", "\\\\").replace("\"", "\\\"")
        (word, text) = ("{word}\"{inside}\"", text + typed(keys))
      }
    }
  }

  if not word.is_empty() { expect_means(word, text) }
}

table Opening | text: Str {
  nothing     | ""
  commit      | "commit"
  rollback    | "rollback"
  panel       | "add panel p "
  circuit     | "add circuit c p 1"
  outlet      | "add outlet o c "
  size        | "size panel p 4"
  delete      | "delete outlet "
  control     | "label outlet o \u{1b}"
}

type Outcome = read(Statement?) | wrong(SyntaxError)

fn outcome_of(line: Str) -> Outcome {
  statement = parse(line) catch e { return :wrong(e) }
  :read(statement)
}

test "a note changes neither what a line means nor what's wrong with it, unless it's unclear" (
  opening: Opening,
  keys: List<Key>,
  note: List<Key>,
) {
  // What follows an open quotation or escape is part of a word, and a blank line has no statement.
  line = opening.text + typed(keys)
  (_, first_note) = quoting.split(line) else return
  if line.is_blank() { return }

  // If the line has a note already, that one runs on over this one.
  noted = "{line}{each(" ", "\t")}#{typed(note)}"
  statement = if first_note is some(text) { line[..line.size - text.size - 1] } else { line[..] }
  after = noted[statement.size..].trim_start()[1..]
  is_clear =
    after.get(0) is some(' ' | '\t') and after.chars.any(c => c is not ' ' | '\t' | '\u{a0}')
  is_refused = opening is :panel | :circuit | :outlet and not is_clear
  expect outcome_of(noted) == if is_refused { :wrong(:unclear_note) } else { outcome_of(statement) }
}
