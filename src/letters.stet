// Text that knows where its lines may break.
import unicode

pub type Letter =
  | fixed(Char)  // A line never breaks here. The spaces inside a price are fixed too.
  | space        // A line may break here.
  | line_break   // The copywriter asked for a new line here.

pub fn Letter.char(self) -> Char {
  if self is :fixed(char) { char } else { ' ' }
}

pub fn Letter.is_gap(self) -> Bool { self is :space | :line_break }

pub fn text_of(letters: [Letter]) -> Text {
  claim result.chars.remaining() == letters.map(letter => letter.char())

  Text.from_chars(letters.map(letter => letter.char()))
}

// The three no-break spaces can be inside a word.
fn separates_words(char: Char) -> Bool {
  char.is_space() and char is not '\u{a0}' | '\u{2007}' | '\u{202f}'
}

// Returns the same words on one line, with one space between each two.
pub fn single_spaced(text: Str) -> Text {
  words = unicode.split_where(text, separates_words).map(word => unicode.trim(word))
  words.filter(word => not word.is_empty()).join(" ")
}

pub fn letters_of(text: Str) -> List<Letter> {
  text.char_list().map(char => match char {
    ' ' => Letter.space
    '\n' => Letter.line_break
    else => Letter.fixed(char)
  })
}

expect single_spaced("  Sale \t now\r\non\u{2003}here\u{2028}") == "Sale now on here"
expect single_spaced("5\u{a0}kr") == "5\u{a0}kr"
expect letters_of("é a\n") == [:fixed('é'), :space, :fixed('a'), :line_break]
expect text_of(letters_of("é a\nb")) == "é a b"
