// A column such as `short town` has each row's short form of `town`, or an empty cell.
import ./wording { Row }

// The row has a cell at `short`, and that column is named for the one at `full`.
pub spec fn is_short_form(columns: [Text], row: Row, short: Int, full: Int) -> Bool {
  columns.get(short) is some(name)
    and name.starts_with("short ")
    and columns.find(name[6..]) == full
    and row.cells.get(short) is some(cell)
    and cell.size > 0
}

// Returns the row with each short form in its full cell's place, or none if it has no short form.
pub fn shortened(columns: [Text], row: Row) -> Row? {
  claim (result is none) == every short in 0..columns.size {
    every full in 0..columns.size { not is_short_form(columns, row, short, full) }
  }

  claim if result is some(made) {
    made.cells.size == row.cells.size and every full, cell in made.cells {
      if any short in 0..columns.size { is_short_form(columns, row, short, full) } {
        any short in 0..columns.size {
          is_short_form(columns, row, short, full) and cell == row.cells[short]
        }
      } else {
        cell == row.cells[full]
      }
    }
  }

  var made: Row? = none
  for short, name in columns {
    full = columns.find(name.strip_prefix("short ") else continue) else continue
    if row.cells[short].is_empty() { continue }
    var next = made.take() else copy row
    next.cells[full] = row.cells[short]
    made = next
  }

  made
}
