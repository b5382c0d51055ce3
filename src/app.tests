import ./campaign { Space }
import ./testing/fixtures { box_of }
import ./wording { Row }

// The built program counts the first in a fiftieth of a second, and searches the second in one.
const letters_in_form = 250_000
const letters_in_review = 2_500_000

// Where a version's letters come from.
type Bulk = small_print | fallbacks | one_cell | many_blanks | later_rows

const row_count = 1200

// Returns a form that has at least this many letters to try in each version after its first row.
fn bulky_app(bulk: Bulk, letters: Size, space_count: Size) -> App {
  long = "sofa ".repeat(letters / 5) + "sale"
  var rows = List.filled(row_count, Row { cells: ["Sale today"] })
  var written = Deck { headlines: ["Sale"], small_print: `{offer}` }
  match bulk {
    :small_print => written.small_print = long
    :fallbacks => written.headlines = List.filled(10, "{long[..letters / 10]}")
    :one_cell => rows = List.filled(row_count, Row { cells: [long] })
    :many_blanks => written.small_print = `{offer} `.repeat(letters / 10)
    :later_rows => for edit row in rows[1..] { row.cells[0] = long }
  }

  box = box_of(100_000, 1)
  spaces =
    List.filled(space_count, Space { name: "Wall", headline: box, body: none, small_print: box })
  App.new(Campaign { spaces, columns: ["offer"], rows }, written)
}

// Two rows are let off: the first may be short, and the last is finished however long it is.
fn expect_brief(rows: Int, letters_per_row: Int, limit: Int) {
  expect rows > 0 and (rows - 2) * letters_per_row <= limit
}

test "the work between two keys is brief, wherever a campaign's bulk is" {
  (letters, space_count) = each((500, 1), (3000, 8), (20_000, 1))
  var app = bulky_app(each(Bulk.all), letters, space_count)
  app.write(Field { part: :body }, "x")
  first = app.survey.rows_done
  expect_brief(first, letters * space_count, letters_in_form)

  app.continue_survey()
  expect_brief(app.survey.rows_done - first, letters * space_count, letters_in_form)

  app.is_reviewing = true
  app.selection.find_awkward(app.campaign, app.deck())
  :running(tried) = app.selection.search else panic("the search went through every row at once")
  expect_brief(tried.ceil_div(space_count), letters * space_count, letters_in_review)
}
