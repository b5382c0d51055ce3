// Text that knows where its lines may break.

// The no-break space with which the copywriter holds two words together.
pub const tie: Char = '\u{a0}'

pub type Letter =
  | fixed(Char)         // A line never breaks here. The spaces inside a price are fixed too.
  | priced(Char)        // Nor here, in a price column's cell.
  | after_hyphen(Char)  // A line may start here, in a word that's too wide for its box.
  | space               // A line may break here.
  | cell_space          // Or here, but it would split a blank's cell.
  | line_break          // The copywriter asked for a new line here.

pub fn Letter.of(char: Char) -> Letter {
  claim result.char() == if char == '\n' { ' ' } else { char }

  match char {
    ' ' => :space
    '\n' => :line_break
    else => :fixed(char)
  }
}

pub fn Letter.char(self) -> Char {
  if self is :fixed(char) | :priced(char) | :after_hyphen(char) { char } else { ' ' }
}

pub fn Letter.is_gap(self) -> Bool { self is :space | :cell_space | :line_break }

// Unlike a gap, this includes a tie and a space inside a price.
pub fn Letter.is_white(self) -> Bool { @char().is_space() }

pub fn text_from(chars: [Char]) -> Text {
  claim result.chars.remaining() == chars

  Text.from_chars(chars)
}

pub fn text_of(letters: [Letter]) -> Text {
  claim result.chars.remaining() == letters.map(letter => letter.char())

  text_from(letters.map(letter => letter.char()))
}

pub fn letters_of(text: Str) -> List<Letter> { text.char_list().map(Letter.of) }

expect letters_of("é a\n") == [:fixed('é'), :space, :fixed('a'), :line_break]
expect text_of(letters_of("é a\nb")) == "é a b"
