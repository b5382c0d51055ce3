// How many versions the form can try between two keys. That depends on how long their texts are.
import ./campaign { Campaign }
import ./deck { Deck }
import ./wording { Wording }

const max_versions = 1000

// The bytes of filled-in text in a slice. Nothing is typed in the review, and it has to break its
// versions' lines again after each slice, so it takes fewer and longer ones.
pub const bytes_in_form = 200_000
pub const bytes_in_review = 2_000_000

// The size of the slice that starts at version `first`. It goes round from the last to the first.
pub fn size(supplied: Campaign, written: Deck, first: Size, max_bytes: Size) -> Size {
  require max_bytes > 0
  claim 0 < result <= max_versions

  sources = written.fields().map(field => written.text(field))
  typed = sources.sum(source => source.size)
  blanks = sources.flat_map(source => blank_columns(source, supplied.columns))
  var count = 0, bytes = 0
  while count < max_versions and bytes < max_bytes {
    row = supplied.rows[supplied.row_of(supplied.version_after(first, count))]
    bytes += typed + blanks.sum(column => row.cells[column].size)
    count += 1
  }

  count
}

// The column of each of a wording's blanks. One with a mistake is never filled.
fn blank_columns(source: Str, columns: [Text]) -> List<Size> {
  parsed = Wording.parse(source, columns) catch _ { return [] }
  parsed.pieces.filter_map(piece => if piece is :blank(it) { it.column } else { none })
}
