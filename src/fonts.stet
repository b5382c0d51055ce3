// A table of letter widths.
import ./letters { Letter }

// In thousandths of the type size, as font metrics usually are.
pub type Width = u16

// `widths` is indexed by code point, since every letter of every version is looked up in it.
pub type Font { pub readonly name: Text, widths: List<Width?> }

pub data NoWidth { char: Char }

pub fn Font.new(name: Str) -> Font { Font { name, widths: [] } }

pub fn Font.width(self, char: Char) -> Width? { try @widths.get(Int(char)) }

pub fn Font.set_width(edit self, char: Char, width: Width) {
  claim @width(char) == width
  claim every other: Char { other == char or @width(other) == (old self).width(other) }

  @widths.grow_to(Int(char) + 1, none)
  @widths[Int(char)] = width
}

// Returns each letter's width. A width that the table lacks is never guessed.
pub fn Font.measure(self, text: [Letter]) -> List<Width> {
  claim fails == text.any(letter => @width(letter.char()) is none)
  claim if succeeds {
    result.size == text.size and every at, letter in text { @width(letter.char()) == result[at] }
  }

  text.map(letter => @width(letter.char()) else fail NoWidth { char: letter.char() })
}

test "a text is measured only if every letter has a width" {
  var font = Font.new("Sans")
  font.set_width('€', 556)
  font.set_width(' ', 278)
  expect font.measure(letters.letters_of("€ €")) == [556, 278, 556]
  expect font.measure(letters.letters_of("€5")) fails NoWidth { char: '5' }
  expect font.measure(letters.letters_of("😀")) fails NoWidth { char: '😀' }
}
