// Makes a panel's name what it reads as.
//
// This is for names as they're typed, and never for saved ones. A store may hold names that would
// tidy to the same name, and it couldn't be loaded if those were judged to clash.
import unicode

// Drops invisible characters, and then leaves one ordinary space between each word and the next.
pub fn tidy(typed: Str) -> Text {
  visible = Text.from_chars(typed.char_list().filter(c => not is_invisible(c)))
  unicode.words(visible).join(" ")
}

// Nothing would be left of this if it were tidied.
pub fn is_blank(typed: Str) -> Bool { typed.chars.all(c => c.is_space() or is_invisible(c)) }

// The soft hyphen, and the zero-width spaces and joiners.
fn is_invisible(c: Char) -> Bool {
  c is '\u{ad}' | '\u{200b}'..='\u{200d}' | '\u{2060}' | '\u{feff}'
}
