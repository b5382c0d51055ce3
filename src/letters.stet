// Text that knows where its lines may break.

// The no-break space with which the copywriter holds two words together.
pub const tie: Char = '\u{a0}'

pub type Letter =
  | fixed(Char)   // A line never breaks here. The spaces inside a price are fixed too.
  | priced(Char)  // Nor here, in a price column's cell.
  | space         // A line may break here.
  | line_break    // The copywriter asked for a new line here.

pub fn Letter.of(char: Char) -> Letter {
  claim result.char() == if char == '\n' { ' ' } else { char }

  match char {
    ' ' => :space
    '\n' => :line_break
    else => :fixed(char)
  }
}

pub fn Letter.char(self) -> Char {
  if self is :fixed(char) | :priced(char) { char } else { ' ' }
}

pub fn Letter.is_gap(self) -> Bool { self is :space | :line_break }

pub fn text_from(chars: [Char]) -> Text {
  claim result.chars.remaining() == chars

  Text.from_chars(chars)
}

pub fn text_of(letters: [Letter]) -> Text {
  claim result.chars.remaining() == letters.map(letter => letter.char())

  text_from(letters.map(letter => letter.char()))
}

pub fn letters_of(text: Str) -> List<Letter> { text.char_list().map(Letter.of) }

expect letters_of("é a\n") == [:fixed('é'), :space, :fixed('a'), :line_break]
expect text_of(letters_of("é a\nb")) == "é a b"
