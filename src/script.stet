// The language of transactions, which has one statement on each line.
import shlex
import ./blank
import ./index { Id }
import ./names
import ./position
import ./quoting
import ./steps { Kind, Step }
import ./tables { Circuit, Outlet, PanelSize, Slot }

pub type Statement = step(Step) | commit | rollback

pub type SyntaxError =
  | not_utf8
  | carriage_return
  | open_quote
  | control_character
  | unclear_note
  | blank_id
  | blank_name
  | bad_position(Text)
  | bad_size(Text)
  | bad_form(verb: Text)

const forms: List<Text> = [
  "add panel ID NAME",
  "add circuit ID PANEL POSITION [LABEL]",
  "add outlet ID CIRCUIT [LABEL]",
  "rename panel ID NAME",
  "size panel ID SPACES|none",
  "move circuit ID PANEL POSITION",
  "move outlet ID CIRCUIT",
  "label circuit|outlet ID LABEL",
  "delete panel|circuit|outlet ID",
  "commit",
  "rollback",
]

pub fn SyntaxError.message(self) -> Text {
  match self {
    :not_utf8 => "the line isn't UTF-8"
    :carriage_return => "a line has to end with LF or CR LF, and not with CR alone"
    :open_quote => "a quote or an escape isn't finished"
    :control_character => "a word has a control character in it"
    :unclear_note =>
      "is that # a word or a note? Either quote the word, or write the note as `# text`"
    :blank_id => "an id can't be blank"
    :blank_name => "a panel's name can't be blank"
    :bad_position(word) =>
      "expected a position such as 7, 1/3, 1/2/3, 9A or 9B/11A, not {shlex.quote(word)}"
    :bad_size(word) => "a size is from 1 to 999 spaces, or none, not {shlex.quote(word)}"
    :bad_form(verb) => {
      similar = forms.filter(form => form.cut(' ').0 == verb)
      "expected {(if similar.is_empty() { forms } else { similar }).join(", or ")}"
    }
  }
}

// Returns none for a blank line or a comment. A note after a statement is ignored.
pub fn parse(line: [u8]) -> Statement? fails SyntaxError {
  text = line.utf8() else fail SyntaxError.not_utf8
  if text.trim().has('\r') { fail SyntaxError.carriage_return }
  if blank.is_empty_line(text) or text.trim_start().starts_with("#") { return none }

  (words, note) = quoting.split(text) else fail SyntaxError.open_quote
  if words.any(word => word.chars.any(c => c.is_unsafe_to_print())) {
    fail SyntaxError.control_character
  }

  // These statements end with a name or a label, which a note such as #2 may be meant as part of.
  if words is ["add" | "rename" | "label", ..]
      and note is some(after)
      and not is_clear_note(after) {
    fail SyntaxError.unclear_note
  }

  match words {
    ["commit"] => :commit
    ["rollback"] => :rollback
    else => :step(parse_step(words))
  }
}

// What follows the # is a space or a tab, and then some text.
fn is_clear_note(note: Str) -> Bool {
  note.get(0) is some(' ' | '\t') and not blank.is_only_spaces(note)
}

fn parse_step(words: [Text]) -> Step fails SyntaxError {
  match words {
    ["add", "panel", id, name] => :add_panel(parse_new_id(id), parse_name(name))
    ["add", "circuit", id, panel, poles] => add_circuit(id, panel, poles, "")
    ["add", "circuit", id, panel, poles, label] => add_circuit(id, panel, poles, label)
    ["add", "outlet", id, circuit] => add_outlet(id, circuit, "")
    ["add", "outlet", id, circuit, label] => add_outlet(id, circuit, label)
    ["rename", "panel", id, name] => :rename_panel(parse_id(id), parse_name(name))
    ["size", "panel", id, size] => :size_panel(parse_id(id), parse_size(size))
    ["move", "circuit", id, panel, poles] => :move_circuit(parse_id(id), parse_slot(panel, poles))
    ["move", "outlet", id, circuit] => :move_outlet(parse_id(id), parse_id(circuit))
    ["label", "circuit", id, label] => :label_circuit(parse_id(id), label)
    ["label", "outlet", id, label] => :label_outlet(parse_id(id), label)
    ["delete", word, id] if Kind.from_name(word) is some(kind) => :delete(kind, parse_id(id))
    [verb, ..] => fail SyntaxError.bad_form(verb)
    [] => fail SyntaxError.bad_form("")
  }
}

fn add_circuit(id: Str, panel: Str, poles: Str, label: Str) -> Step fails SyntaxError {
  :add_circuit(parse_new_id(id), Circuit { slot: parse_slot(panel, poles), label })
}

fn add_outlet(id: Str, circuit: Str, label: Str) -> Step fails SyntaxError {
  :add_outlet(parse_new_id(id), Outlet { circuit: parse_id(circuit), label })
}

fn parse_new_id(word: Str) -> Id fails SyntaxError {
  if blank.shows_nothing(word) { fail SyntaxError.blank_id }
  word
}

fn parse_id(word: Str) -> Id fails SyntaxError {
  if blank.is_only_spaces(word) { fail SyntaxError.blank_id }
  word
}

fn parse_name(word: Str) -> Text fails SyntaxError {
  if blank.shows_nothing(word) { fail SyntaxError.blank_name }
  names.tidy(word)
}

fn parse_size(word: Str) -> PanelSize? fails SyntaxError {
  if word == "none" { return none }
  number = word.parse_digits(10) else fail SyntaxError.bad_size(word)
  size = PanelSize.of(number) else fail SyntaxError.bad_size(word)
  size
}

fn parse_slot(panel: Str, poles: Str) -> Slot fails SyntaxError {
  parsed = position.parse(poles) else fail SyntaxError.bad_position(poles)
  Slot { panel: parse_id(panel), position: parsed }
}
