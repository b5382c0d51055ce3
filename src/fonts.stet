// A table of letter widths.
import ./letters { Letter, tie }

// In thousandths of the type size, as font metrics usually are.
pub type Width = u16

// `widths` is indexed by code point, since every letter of every version is looked up in it.
pub type Font { pub readonly name: Text, widths: List<Width?> }

pub data NoWidth { char: Char }

pub fn Font.new(name: Str) -> Font { Font { name, widths: [] } }

pub fn Font.listed_width(self, char: Char) -> Width? { try @widths.get(Int(char)) }

// A tie is as wide as a space, unless it has a width of its own.
pub fn Font.width(self, char: Char) -> Width? {
  @listed_width(char) else if char == tie { @listed_width(' ') } else { none }
}

pub fn Font.set_width(edit self, char: Char, width: Width) {
  claim @listed_width(char) == width and @width(char) == width
  claim every other: Char {
    other == char or @listed_width(other) == (old self).listed_width(other)
  }

  @widths.grow_to(Int(char) + 1, none)
  @widths[Int(char)] = width
}

// Returns each letter's width. A width that the table lacks is never guessed.
pub fn Font.measure(self, text: [Letter]) -> List<Width> {
  claim fails == text.any(letter => @width(letter.char()) is none)
  claim if succeeds {
    result.size == text.size and every at, letter in text { @width(letter.char()) == result[at] }
  }

  text.map(letter => @width(letter.char()) else fail NoWidth { char: letter.char() })
}

test "a text is measured only if every letter has a width" {
  var font = Font.new("Sans")
  font.set_width('€', 556)
  font.set_width(' ', 278)
  expect font.measure(letters.letters_of("€ €")) == [556, 278, 556]
  expect font.measure(letters.letters_of("€5")) fails NoWidth { char: '5' }
  expect font.measure(letters.letters_of("😀")) fails NoWidth { char: '😀' }
}

test "a tie is as wide as a space, until it's given a width" {
  var font = Font.new("Sans")
  expect font.width(tie) is none
  font.set_width(' ', 278)
  expect font.width(tie) == 278 and font.width('\u{202f}') is none
  font.set_width(tie, 0)
  expect font.width(tie) == 0 and font.width(' ') == 278
}
