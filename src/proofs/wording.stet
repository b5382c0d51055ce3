// A wording can be read a piece at a time.
part of wording

spec fn joined(left: [Letter]?, right: [Letter]?) -> List<Letter>? { (try left) + (try right) }

spec fn filled_piece(piece: Piece, row: Row) -> List<Letter>? {
  if can_fill(piece, row) { meaning(piece, row) } else { none }
}

proof fn typed_text_is_kept(text: [Char], end: Int, columns: [Text], row: Row) {
  require 0 <= end <= text.size <= 1 << 48, not text[..end].has('{')
  claim filled(text, columns, row)
    == if text[..end].has('}') {
      none
    } else {
      joined(text[..end].map(Letter.of), filled(text[end..], columns, row))
    }

  decreases end

  if end > 0 { typed_text_is_kept(text[1..], end - 1, columns, row) }
}
