// A column such as `short town` has each row's short form of `town`, or an empty cell.
import ./wording { Row }

// The row has a cell at `short`, and that column is named for the one at `full`.
spec fn is_short_form(columns: [Text], row: Row, short: Int, full: Int) -> Bool {
  columns.get(short) is some(name)
    and name.starts_with("short ")
    and columns.find(name[6..]) == full
    and row.cells.get(short) is some(cell)
    and cell.size > 0
}

// Of the columns before `end`, one has a short form for the cell at `full`.
spec fn has_short_form(columns: [Text], row: Row, end: Int, full: Int) -> Bool {
  any short in 0..end { is_short_form(columns, row, short, full) }
}

// Each cell is its short form if the columns before `end` have one, and is otherwise as it was.
spec fn is_shortened(made: Row?, columns: [Text], row: Row, end: Int) -> Bool {
  cells = (made else row).cells
  (made is not none) == any full in 0..columns.size { has_short_form(columns, row, end, full) }
    and cells.size == row.cells.size
    and every full, cell in cells {
      if has_short_form(columns, row, end, full) {
        any short in 0..end {
          is_short_form(columns, row, short, full) and row.cells.get(short) == cell
        }
      } else {
        cell == row.cells[full]
      }
    }
}

// Returns the row with each short form in its full cell's place, or none if it has no short form.
pub fn shortened(columns: [Text], row: Row) -> Row? {
  claim is_shortened(result, columns, row, columns.size)

  var made: Row? = none
  for short, name in columns {
    invariant is_shortened(made, columns, row, short)

    full = columns.find(name.strip_prefix("short ") else continue) else continue
    if row.cells[short].is_empty() { continue }
    var next = made.take() else copy row
    next.cells[full] = row.cells[short]
    made = next
  }

  made
}
