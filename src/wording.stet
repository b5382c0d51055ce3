// A wording such as "{product} in {town} for {price}", and how a row of data fills its blanks.
import unicode
import ./letters { Letter, letters_of }
import ./prices
import ./spacing { single_spaced, tidy }

// One cell for each of the data's columns, with single spaces.
pub data Row { cells: List<Text> }

pub data Blank { name: Text, column: Size, is_price: Bool }
pub type Piece = typed(List<Letter>) | blank(Blank)
pub data Wording { pieces: List<Piece> }

// Why nobody can tell whether a wording fits.
pub type Mistake = stray_brace | unknown_blank(Text) | empty_cell(Text) | no_width(Char)

pub fn Mistake.message(self) -> Text {
  match self {
    :stray_brace => "a blank needs both braces, as in \{town}"
    :unknown_blank(name) => "the data has no column for \{{name}}"
    :empty_cell(name) => "the row has nothing for \{{name}}"
    :no_width(char) => {
      shown = if unicode.is_printable(char) { "“{char}” " } else { "" }
      "the font has no width for {shown}(U+{Int(char).hex(4).upper_ascii()})"
    }
  }
}

// A blank finds its column whatever their case and spacing.
pub fn column_name(written: Str) -> Text { unicode.lower(single_spaced(written)) }

fn typed(text: Str) -> Piece {
  if text.has('}') { fail Mistake.stray_brace }
  :typed(letters_of(text))
}

fn blank(written: Str, columns: [Text]) -> Piece {
  name = column_name(written)
  column = columns.find(name) else fail Mistake.unknown_blank(name)
  :blank(Blank { name, column, is_price: name.contains("price") })
}

pub fn Wording.parse(source: Str, columns: [Text]) -> Wording {
  text = Text.from_chars(tidy(source))
  parts = text.split('{').list()
  var pieces: List<Piece> = [typed(parts[0])]
  for opened in parts[1..] {
    (name, some(rest)) = opened.cut('}') else fail Mistake.stray_brace
    pieces.push(blank(name, columns))
    pieces.push(typed(rest))
  }

  Wording { pieces }
}

// A blank stands for its whole cell, and a price's has nowhere to break.
pub spec fn meaning(piece: Piece, row: Row) -> [Letter] {
  match piece {
    :typed(text) => text
    :blank(it) => {
      cell = row.cells.get(it.column) else return []
      cell.chars.remaining().map(char => {
        if it.is_price or char != ' ' { Letter.fixed(char) } else { Letter.space }
      })
    }
  }
}

// The text is all of the wording's pieces in order, with its prices kept together.
pub spec fn is_filling(text: [Letter], source: Wording, row: Row) -> Bool {
  prices.is_kept_together(source.pieces.flat_map(piece => meaning(piece, row)), text)
}

fn Piece.fill(self, row: Row) -> List<Letter> {
  claim if succeeds { result == meaning(self, row) }

  match self {
    :typed(text) => text
    :blank(it) => {
      cell = row.cells[it.column]
      if cell.is_empty() { fail Mistake.empty_cell(it.name) }
      cell.char_list().map(char => {
        if char == ' ' and not it.is_price { Letter.space } else { Letter.fixed(char) }
      })
    }
  }
}

pub fn Wording.fill(self, row: Row) -> List<Letter> {
  claim if succeeds { is_filling(result, self, row) }

  var text = List<Letter>()
  for piece in @pieces { text.append(piece.fill(row)) }
  prices.keep_together(text)
}
