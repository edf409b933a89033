// When typed text counts as blank. There are three rules, each wider than the one before, so using
// one in another's place would change which scripts are accepted.
import unicode

// This is for a note's text, and for an id that refers to a record. A saved record may have an id
// that's invisible, and it has to be possible to name it.
pub fn is_only_spaces(text: Str) -> Bool { unicode.trim(text).is_empty() }

// This is for a line that's skipped. It may have zero-width characters too, but no soft hyphen.
pub fn is_empty_line(line: Str) -> Bool { line.is_blank() }

// This is for a new record's id, and for a panel's name.
pub fn shows_nothing(text: Str) -> Bool { text.chars.all(c => c.is_space() or is_invisible(c)) }

// The soft hyphen, and the zero-width spaces and joiners.
pub fn is_invisible(c: Char) -> Bool {
  c is '\u{ad}' | '\u{200b}'..='\u{200d}' | '\u{2060}' | '\u{feff}'
}
