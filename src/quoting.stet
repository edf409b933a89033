// Splits a line of a script into words. Quotations and backslashes are those of a shell, except
// that a quote mark which follows ordinary characters is one of them, as in Kid's or 4"/6".

const separators = ascii_set(" \t\r\n")
const bare_text_ends = ascii_set(" \t\r\n\\")
const escapes_in_double_quotes = ascii_set("\"\\$`")

// Returns the words, and then what follows the # of any note, which begins where a word would.
// Returns none if a word has a quotation or an escape that isn't finished.
pub fn split(line: Str) -> (List<Text>, Str?)? {
  var words = List<Text>(), rest = line.trim_start_chars(separators)
  while rest.get(0) is some(first) and first != '#' {
    (word, after) = try first_word(rest)
    words.push(word)
    rest = after.trim_start_chars(separators)
  }

  (words, rest.strip_prefix("#"))
}

// The text starts with a word of this size, which has no backslash and no quote mark at its start.
spec fn starts_with_bare_word(text: [u8], size: Int) -> Bool {
  0 < size <= text.size
    and text[0] is not '\'' | '"'
    and (every at in 0..size { text[at] is not ' ' | '\t' | '\r' | '\n' | '\\' })
    and (size == text.size or text[size] is ' ' | '\t' | '\r' | '\n')
}

// Returns the word that the text starts with, and the text that follows it.
fn first_word(text: Str) -> (Text, Str)? {
  // Such a word is taken exactly as it's typed, whatever quote marks it has.
  claim every size: Int {
    if starts_with_bare_word(text, size) {
      result is some((word, after)) and word == text.bytes[..size] and after == text.bytes[size..]
    }
  }

  var word = "", rest = text
  while rest.get(0) is some(first) and not separators.has(first) {
    invariant every size: Int {
      if starts_with_bare_word(text, size) {
        (word == "" and rest == text) or (word == text.bytes[..size] and rest == text.bytes[size..])
      }
    }

    match first {
      '\'' => {
        (inside, after) = rest[1..].cut('\'')
        word.add(inside)
        rest = try after
      }
      '"' => rest = try add_double_quoted(edit word, rest[1..])
      '\\' => {
        rest = rest[1..]
        word.push_char(try rest.next_char())
      }
      else => {
        // This runs on past any quote marks, so they start no quotation.
        end = rest.find_in(bare_text_ends) else rest.size
        word.add(rest[..end])
        rest = rest[end..]
      }
    }
  }

  (word, rest)
}

// The text is what follows an opening quote mark. Returns what follows the closing one.
fn add_double_quoted(edit word: Text, text: Str) -> Str? {
  var rest = text
  loop {
    match try rest.next_char() {
      '"' => return rest
      '\\' if rest.get(0) is some(next) and escapes_in_double_quotes.has(next) =>
        word.push_char(try rest.next_char())
      c => word.push_char(c)
    }
  }
}
