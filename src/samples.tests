// Small campaigns for tests.
import ./boxes { Draft, Length, TextBox }
import ./fonts { Font }
import ./wording { Row }

// At a type size of 1, every letter of ASCII is 1 wide, and so are £ and €.
pub fn box_of(width: Length, max_lines: Size, type_size: Length = 1) -> TextBox {
  var font = Font.new("Mono")
  for code in 32..127 { font.set_width(Char(u8(code)), 1000) }
  for char in "£€".chars { font.set_width(char, 1000) }
  TextBox { font: Frozen.of(font), type_size, width, max_lines }
}

pub fn draft_of(source: Str) -> Draft { Draft.of(source, [], Row { cells: [] }) }
