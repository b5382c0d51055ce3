// A wording such as "{product} in {town} for {price}", and how a row of data fills its blanks.
part proofs/wording

import unicode
import ./letters { Letter }
import ./prices
import ./spacing { single_spaced, tidy }

// One cell for each of the data's columns, with single spaces.
pub data Row { cells: List<Text> }

pub data Blank { name: Text, column: Size, is_price: Bool }
pub type Piece = typed(List<Letter>) | blank(Blank)
pub data Wording { pieces: List<Piece> }

// Why nobody can tell whether a wording fits.
pub type Mistake = stray_brace | unknown_blank(Text) | empty_cell(Text) | no_width(Char)

pub fn Mistake.message(self) -> Text {
  match self {
    :stray_brace => "a blank needs both braces, as in \{town}"
    :unknown_blank(name) => "the data has no column for \{{name}}"
    :empty_cell(name) => "the row has nothing for \{{name}}"
    :no_width(char) => {
      shown = if unicode.is_printable(char) { "“{char}” " } else { "" }
      "the font has no width for {shown}(U+{Int(char).hex(4).upper_ascii()})"
    }
  }
}

// A blank finds its column whatever their case, spacing and encoding of accents.
// `unicode.name_key` would also make one column of "Maße" and "Masse".
pub fn column_name(written: Str) -> Text { unicode.nfc(unicode.lower(single_spaced(written))) }

fn blank_name(written: [Char]) -> Text { column_name(Text.from_chars(written)) }

// What a tidied wording says, read one character at a time. It's none if there's a mistake.
pub spec fn filled(text: [Char], columns: [Text], row: Row) -> List<Letter>? {
  claim if result is some(all) { (all.size == 0) == (text.size == 0) }
  decreases text.size

  first = text.first() else return []
  if first == '{' {
    close = try text.find('}')
    cell = try filled_blank(text[1..close], columns, row)
    return cell + try filled(text[close + 1..], columns, row)
  }

  rest = try filled(text[1..], columns, row)
  match first {
    '}' => none
    ' ' => [Letter.space] + rest
    '\n' => [Letter.line_break] + rest
    else => [Letter.fixed(first)] + rest
  }
}

spec fn filled_blank(written: [Char], columns: [Text], row: Row) -> List<Letter>? {
  claim if result is some(all) { all.size > 0 }

  if written.has('{') { return none }
  name = blank_name(written)
  if name.is_empty() { return none }
  column = try columns.find(name)
  if has_cell(row, column) { cell_letters(row, column, name.contains("price")) } else { none }
}

spec fn has_cell(row: Row, column: Int) -> Bool {
  row.cells.get(column) is some(cell) and cell.chars.remaining().size > 0
}

// A blank stands for its whole cell, and a price's has nowhere to break.
spec fn cell_letters(row: Row, column: Int, is_price: Bool) -> List<Letter> {
  cell = row.cells.get(column) else return []
  if is_price {
    return cell.chars.remaining().map(char => Letter.priced(char))
  }

  cell.chars.remaining()
    .map(char => if char != ' ' { Letter.fixed(char) } else { Letter.cell_space })
}

// The text is all of the wording with its blanks filled, and its prices are joined.
pub spec fn is_filling(text: [Letter], source: Str, columns: [Text], row: Row) -> Bool {
  filled(tidy(source), columns, row) is some(whole) and prices.are_joined(whole, text)
}

spec fn meaning(piece: Piece, row: Row) -> [Letter] {
  match piece {
    :typed(text) => text
    :blank(it) => cell_letters(row, it.column, it.is_price)
  }
}

spec fn can_fill(piece: Piece, row: Row) -> Bool {
  if piece is :blank(it) { has_cell(row, it.column) } else { true }
}

pub spec fn filled_pieces(pieces: [Piece], row: Row) -> List<Letter>? {
  if not pieces.all(piece => can_fill(piece, row)) { return none }
  pieces.flat_map(piece => meaning(piece, row))
}

fn typed(text: [Char]) -> Piece {
  if text.has('}') { fail Mistake.stray_brace }
  :typed(text.map(Letter.of))
}

fn blank(written: [Char], columns: [Text]) -> Piece {
  claim every row: Row {
    filled_blank(written, columns, row)
      == if succeeds and can_fill(result, row) { meaning(result, row) } else { none }
  }

  if written.has('{') { fail Mistake.stray_brace }
  name = blank_name(written)
  if name.is_empty() { fail Mistake.unknown_blank(name) }
  column = columns.find(name) else fail Mistake.unknown_blank(name)
  :blank(Blank { name, column, is_price: name.contains("price") })
}

pub fn Wording.parse(source: Str, columns: [Text]) -> Wording {
  // The pieces say just what the source does, and it's refused only if no row could fill it.
  claim every row: Row {
    filled(tidy(source), columns, row)
      == if succeeds { filled_pieces(result.pieces, row) } else { none }
  }

  text = tidy(source)
  var pieces = List<Piece>(), rest = text[..]
  while not rest.is_empty() {
    invariant every row: Row {
      filled(text, columns, row) == joined(filled_pieces(pieces, row), filled(rest, columns, row))
    }

    (piece, size) = first_piece(rest, columns)
    prove every row: Row {
      filled_pieces(pieces + [piece], row)
        == joined(filled_pieces(pieces, row), filled_piece(piece, row))
    }

    pieces.push(piece)
    rest = rest[size..]
  }

  Wording { pieces }
}

// Also returns how many characters the piece takes up.
fn first_piece(text: [Char], columns: [Text]) -> (Piece, Size) {
  require not text.is_empty()
  claim if succeeds { 0 < result.1 <= text.size }
  claim every row: Row {
    filled(text, columns, row)
      == if succeeds {
        joined(filled_piece(result.0, row), filled(text[result.1..], columns, row))
      } else {
        none
      }
  }

  if text[0] == '{' {
    close = text.find('}') else fail Mistake.stray_brace
    return (blank(text[1..close], columns), close + 1)
  }

  end = text.find('{') else text.size
  prove every row: Row {
    filled(text, columns, row)
      == if text[..end].has('}') {
        none
      } else {
        joined(text[..end].map(Letter.of), filled(text[end..], columns, row))
      }
  } by {
    typed_text_is_kept(text, end, columns, row)
  }

  (typed(text[..end]), end)
}

fn Piece.fill(self, row: Row) -> List<Letter> {
  claim succeeds == can_fill(self, row)
  claim if succeeds { result == meaning(self, row) }

  match self {
    :typed(text) => text
    :blank(it) => {
      cell = row.cells[it.column].char_list()
      if cell.is_empty() { fail Mistake.empty_cell(it.name) }
      if it.is_price { return cell.map(char => Letter.priced(char)) }
      cell.map(char => if char == ' ' { Letter.cell_space } else { Letter.fixed(char) })
    }
  }
}

pub fn Wording.fill(self, row: Row) -> List<Letter> {
  claim fails == (filled_pieces(@pieces, row) is none)
  claim if succeeds {
    filled_pieces(@pieces, row) is some(whole) and prices.are_joined(whole, result)
  }

  var text = List<Letter>()
  for piece in @pieces { text.append(piece.fill(row)) }
  prices.join_gaps(text)
}
