import ./lengths
import ./testing/fixtures { sofa_campaign, sofa_deck }
import ./versions
import ./wording { Row }

fn surveyed(written: Deck, supplied: Campaign, slice: Size = 1) -> Survey {
  var found = Survey.new(written)
  while not found.is_done(supplied) { found.advance(supplied, slice) }
  found
}

fn share_of(count: Int, across: Int) -> Share {
  Share { part: count * 100_000, whole: across * 100_000 }
}

test "each space's worst row is found, and the worst space comes first" {
  found =
    surveyed(Deck { headlines: [`Our big sofa sale is on in {town}`, "Sale"] }, sofa_campaign())
  expect found.of(:headline).wordings[0].worst_overflows() == [
    SpaceOverflows {
      rows: 3,
      worst: Overflow { space: 1, row: 2, share: share_of(29, 14), tenths: 21, used: 1 },
    },
    SpaceOverflows {
      rows: 1,
      worst: Overflow { space: 0, row: 2, share: share_of(5, 20), tenths: 3, used: 1 },
    },
  ]
}

test "the longest name is the widest one, and not the one with the most letters" {
  var supplied = sofa_campaign(), box = fixtures.box_of(2, 1)
  box.font.edit_value(font => font.set_width('W', 3000))
  supplied.spaces[0].headline = box
  supplied.rows = ["iiiiiiii", "WWW", "iiii"].map(town => Row { cells: [town, "£1"] })
  found = surveyed(Deck { headlines: [`{town}`] }, supplied)
  expect found.of(:headline).wordings[0].worst_overflows().map(each => each.worst.row) == [1]
}

test "an overflow that no fallback rescues comes before a larger one that is rescued" {
  var supplied = sofa_campaign()
  supplied.rows[0].cells[1] = "3 for only £1,000"
  found = surveyed(Deck { headlines: [`Sofa sale in {town}`, `{price}`] }, supplied)
  expect found.of(:headline).wordings[0].worst_overflows()[0].worst
    is Overflow { row: 0, used: none, .. }
}

test "a mistake is found even in a fallback that nothing needs" {
  found = surveyed(Deck { ..sofa_deck(), headlines: ["Sale", "Café"] }, sofa_campaign())
  headline = found.of(:headline)
  expect headline.unfilled == 0 and headline.wordings[1].mistakes == 6
  expect headline.wordings[1].first_mistake?.mistake == :no_width('é')
}

table Source | text: Str {
  empty      | ""
  short      | "Sale"
  town       | `In {town}`
  price      | `Now {price} each`
  long       | `Our big sofa sale is on in {town}`
  mistaken   | `{twon}`
}

test "the form's counts are those of the export, however the work is sliced" (
  headlines: [Source; 3],
  body: Source,
  small_print: Source,
  slice: u8,
) {
  supplied = sofa_campaign()
  written = Deck {
    headlines: headlines.map(source => "{source.text}"),
    bodies: [body.text],
    small_print: small_print.text,
  }

  found = surveyed(written, supplied, Int(slice) + 1)

  by_row = supplied.rows.map(row => versions.of_row(supplied, written, row))
  reports = by_row.map(row => row.count(version => version is :reported(_)))
  expect found.reported == reports.sum()
  expect found.rows_with_reports == [0, 1, 2].filter(row => reports[row] > 0)
  expect by_row.all(row => not row.has(:reported([])))

  headline = found.of(:headline)
  expect headline.wordings.sum(tally => tally.used) + headline.unfilled == 6
}

test "overflows that round to the same tenth of a line are still in order" {
  var supplied = sofa_campaign()
  supplied.spaces[0].headline = fixtures.box_of(27, 1)  // 3 letters are left, or 0.11 of a line.
  supplied.spaces[1].headline = fixtures.box_of(5, 9)   // 1 letter sticks out, or 0.2 of a line.
  found = surveyed(Deck { headlines: ["Winter sale on all our big fun"] }, supplied)
  worst = found.of(:headline).wordings[0]
    .worst_overflows()
    .map(each => (each.worst.space, each.worst.tenths))
  expect worst == [(1, 2), (0, 2)]
}

// The model below is written from NOTES.md, and calls none of the program's code. All letters are
// as wide as the type's size, so it only needs the lengths of words.
type WordLength = Int where 1 <= it <= 9
type Words = List<WordLength> where 1 <= it.size <= 3
type Several = List<Words> where 1 <= it.size <= 5
type Across = Int where 4 <= it <= 30
type Few = Int where 1 <= it <= 3
data Shape { letters_across: Across, type_size: Few, lines: Few }
data ModelOverflow { space: Int, row: Int, letters: Int, across: Int, used: Int? }

fn letters_outside(words: [WordLength], shape: Shape) -> Int {
  var lines = List<Int>()
  for word in words {
    if edit lines.last() is some(line) and line + 1 + word <= shape.letters_across {
      line += 1 + word
    } else {
      lines.push(word)
    }
  }

  inside = lines.first_items(shape.lines).sum(line => min(line, shape.letters_across))
  lines.sum() - inside
}

// The worst comes first, and the earlier of two that tie.
fn model_order(found: ModelOverflow) -> (Bool, F64) {
  (found.used is not none, -F64(found.letters) / F64(found.across))
}

data Town { full: Words, short: Words? }
type Towns = List<Town> where 1 <= it.size <= 5

// Each wording ends with the town. One that's too long is measured again with the short form.
fn letters_over(words: Words, town: Town, shape: Shape) -> Int {
  in_full = letters_outside(words + town.full, shape)
  if in_full > 0 and town.short is some(short) {
    letters_outside(words + short, shape)
  } else {
    in_full
  }
}

// A wording's overflows in one space, with the worst first.
fn model_overflows(
  wordings: [Words],
  rank: Int,
  towns: [Town],
  space: Int,
  shape: Shape,
) -> List<ModelOverflow> {
  var found = List<ModelOverflow>()
  for row, town in towns {
    outside = wordings.map(words => letters_over(words, town, shape))
    if outside[rank] == 0 { continue }
    found.push(ModelOverflow {
      space,
      row,
      letters: outside[rank],
      across: shape.letters_across,
      used: outside.find(0),
    })
  }

  found.sorted_by(model_order)
}

fn spelled(words: [WordLength]) -> Text { words.map(length => "x".repeat(length)).join(" ") }

fn campaign_of(shapes: [Shape?], towns: [Town]) -> Campaign {
  spaces = shapes.map(headline => campaign.Space {
    ..sofa_campaign().spaces[0],
    headline: headline.map(
      shape => fixtures.box_of(
        lengths.Hundredths.units(shape.letters_across * shape.type_size * 100),
        shape.lines,
        lengths.Hundredths.units(shape.type_size * 100),
      )
    ),
  })

  rows = towns.map(town => Row {
    cells: [spelled(town.full), town.short.map(words => spelled(words)) else ""],
  })

  Campaign { spaces, columns: ["town", "short town"], rows }
}

test "the worst overflows match a model that measures and sorts them all" (
  wordings: Several,
  towns: Towns,
  shapes: [Shape?; 8],
  slice: Across,
) {
  written = Deck { headlines: wordings.map(words => spelled(words) + ` {town}`) }
  found = surveyed(written, campaign_of(shapes, towns), slice)
  for rank, tally in found.of(:headline).wordings {
    var by_space = List<List<ModelOverflow>>()
    for space, headline in shapes {
      if headline is some(shape) {
        by_space.push(model_overflows(wordings, rank, towns, space, shape))
      }
    }

    expected = by_space.filter(all => not all.is_empty()).sorted_by(all => model_order(all[0]))
    shown = tally.worst_overflows()
    expect shown.size == expected.size and tally.overflows == expected.sum(all => all.size)
    for at, all in expected {
      (worst, model) = (shown[at].worst, all[0])
      expect (worst.space, worst.row, worst.used) == (model.space, model.row, model.used)
      expect worst.tenths == (model.letters * 10).ceil_div(model.across)
      expect shown[at].rows == all.size
    }
  }
}

test "spaces that tie are in the campaign's order, whichever overflowed first" {
  shapes: List<Shape?> = [
    Shape { letters_across: 4, type_size: 1, lines: 3 },
    Shape { letters_across: 4, type_size: 1, lines: 2 },
  ]
  towns = [Town { full: [2, 2], short: none }, Town { full: [6], short: none }]
  found = surveyed(Deck { headlines: [`xx {town}`] }, campaign_of(shapes, towns))
  expect found.of(:headline).wordings[0].worst_overflows().map(each => each.worst.space) == [0, 1]
}
