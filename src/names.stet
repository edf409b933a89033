// Makes a panel's name what it reads as.
//
// This is for names as they're typed, and never for saved ones. A store may hold names that would
// tidy to the same name, and it couldn't be loaded if those were judged to clash.
import unicode
import ./blank

// Drops invisible characters, and then leaves one ordinary space between each word and the next.
pub fn tidy(typed: Str) -> Text {
  visible = Text.from_chars(typed.char_list().filter(c => not blank.is_invisible(c)))
  unicode.words(visible).join(" ")
}
