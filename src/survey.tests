import ./samples { sofa_campaign, sofa_deck }
import ./wording { Row }

fn surveyed(written: Deck, supplied: Campaign, slice: Size = 1) -> Survey {
  var found = Survey.new(written)
  while not found.is_done(supplied) { found.advance(supplied, slice) }
  found
}

test "each space's worst row is found, and the worst space comes first" {
  found =
    surveyed(Deck { headlines: [`Our big sofa sale is on in {town}`, "Sale"] }, sofa_campaign())
  expect found.of(:headline).wordings[0].worst_overflows() == [
    SpaceOverflows {
      rows: 3,
      worst: Overflow { space: 1, row: 2, excess: 29_000, tenths: 21, used: 1 },
    },
    SpaceOverflows {
      rows: 1,
      worst: Overflow { space: 0, row: 2, excess: 5000, tenths: 3, used: 1 },
    },
  ]
}

test "the longest name is the widest one, and not the one with the most letters" {
  var supplied = sofa_campaign(), box = samples.box_of(2, 1)
  box.font.edit_value(font => font.set_width('W', 3000))
  supplied.spaces[0].headline = box
  supplied.rows = ["iiiiiiii", "WWW", "iiii"].map(town => Row { cells: [town, "£1"] })
  found = surveyed(Deck { headlines: [`{town}`] }, supplied)
  expect found.of(:headline).wordings[0].worst_overflows().map(each => each.worst.row) == [1]
}

test "an overflow that no fallback rescues comes before a larger one that is rescued" {
  var supplied = sofa_campaign()
  supplied.rows[0].cells[1] = "3 for only £1,000"
  found = surveyed(Deck { headlines: [`Sofa sale in {town}`, `{price}`] }, supplied)
  expect found.of(:headline).wordings[0].worst_overflows()[0].worst
    is Overflow { row: 0, used: none, .. }
}

test "a mistake is found even in a fallback that nothing needs" {
  found = surveyed(Deck { ..sofa_deck(), headlines: ["Sale", "Café"] }, sofa_campaign())
  headline = found.of(:headline)
  expect headline.unfilled == 0 and headline.wordings[1].mistakes == 6
  expect headline.wordings[1].first_mistake?.mistake == :no_width('é')
}

table Source | text: Str {
  empty      | ""
  short      | "Sale"
  town       | `In {town}`
  price      | `Now {price} each`
  long       | `Our big sofa sale is on in {town}`
  mistaken   | `{twon}`
}

test "the form's counts are those of the export, however the work is sliced" (
  headlines: [Source; 3],
  body: Source,
  small_print: Source,
  slice: u8,
) {
  supplied = sofa_campaign()
  written = Deck {
    headlines: headlines.map(source => "{source.text}"),
    bodies: [body.text],
    small_print: small_print.text,
  }

  found = surveyed(written, supplied, Int(slice) + 1)

  by_row = supplied.rows.map(row => versions.of_row(supplied, written, row))
  reports = by_row.map(row => row.count(version => version is :reported(_)))
  expect found.reported == reports.sum()
  expect found.rows_with_reports == [0, 1, 2].filter(row => reports[row] > 0)
  expect by_row.all(row => not row.has(:reported([])))

  headline = found.of(:headline)
  expect headline.wordings.sum(tally => tally.used) + headline.unfilled == 6
}
