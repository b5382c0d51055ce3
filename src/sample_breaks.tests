// The owner's examples of the best breaks and of awkward ones, on the campaign in sample/.
import ./app { App }
import ./campaign { Part }
import ./drafts
import ./overflow
import ./testing/keys { down }
import ./testing/sample { Sample, spaces_csv }
import ./testing/screens { has_in_order }
import ./versions

test "a headline keeps its cells whole, even with another line, and then is even" {
  sample = Sample()
  expect sample.exported("Bus shelter", 3).headline
    == "Headline / Leeds, your new / dining chair is here"
  expect sample.exported("Bus shelter", 7).headline
    == "Headline / Royal Tunbridge Wells, / your new / memory foam mattress is here"
  expect sample.exported("Skyscraper", 3).headline
    == "Headline / Leeds, / your new / dining chair / is here"
}

test "a body or small print keeps its cells whole and has no lone word, if that takes no more lines" {
  sample = Sample()
  expect sample.exported("Skyscraper", 1).body
    == "Body / Take the sofa home / for just £499, with free / delivery anywhere / in Ely."
  expect sample.exported("Skyscraper", 1).small_print
    == "Small print / Offer ends 28 February. £499 at / our Ely store only, while / stocks last."
  expect sample.exported("Skyscraper", 4).body
    == "Body / Take the corner sofa / bed home for just / £1,299, with free / delivery anywhere / in Wolverhampton."
  expect sample.preferring(:body, `Free delivery to {town} today`).exported("Skyscraper", 8).body
    == "Body / Free delivery to / St Ives today"
}

test "of headlines that are as even, the one with the longest first line is taken" {
  sample = Sample().preferring(:headline, "Sale Sale Sale Sale Sale")
  expect sample.exported("Skyscraper", 1).headline == "Headline / Sale Sale Sale / Sale Sale"
}

test "a headline is evened out around its forced breaks and its prices" {
  forced = Sample().preferring(:headline, "Sale!\n\{town}, your new \{product} is here")
  expect forced.exported("Bus shelter", 3).headline
    == "Headline / Sale! / Leeds, your new / dining chair is here"

  priced = Sample().preferring(:headline, "Your new armchair is now only 1 299 €")
  expect priced.exported("Bus shelter", 1).headline
    == "Headline / Your new armchair / is now only 1 299 €"
}

test "Ashby-de-la-Zouch gets a better headline by breaking at a hyphen" {
  sample = Sample()
  expect sample.exported("Skyscraper", 6).headline
    == "Headline fallback 1 / New in Ashby- / de-la-Zouch: / the extending / dining table"
  expect sample.preferring(:headline, `{town}`).exported("Skyscraper", 6).headline
    == "Headline / Ashby-de- / la-Zouch"

  shown = App.new(sample.supplied, sample.written)
  expect shown.survey.of(:headline).wordings.map(tally => tally.used) == [20, 4, 8, 0]

  skyscraper = sample.supplied.spaces[2]
  box = skyscraper.headline else panic("the sample has it")
  candidates =
    drafts.candidates_of(sample.written.headlines, sample.supplied.columns, sample.supplied.rows[5])
  expect overflow.objection(box, box.try_draft(:headline, candidates[0].full))
    == "needs 5 lines and has 4, so there's no room for “here”"
}

fn fits_skyscraper(take sample: Sample, headline: Str) -> Bool {
  sample.preferring(:headline, headline).exported("Skyscraper", 1).headline is some(text)
    and text.starts_with("Headline / ")
}

test "a word that fits a line, a number and a price don't break at their hyphens" {
  two_lines = Sample(spaces: spaces_csv.replace("20,140,4", "20,140,2"))
  expect not fits_skyscraper(two_lines, "Buy our well-made sofa")
  expect not fits_skyscraper(Sample(), "0800-123-456-789")

  var sample = Sample()
  sample.supplied.rows[0].cells = ["Ely", "two-for-one-today", "two-for-one-today"]
  expect not fits_skyscraper(sample, `{price}`)
  expect sample.preferring(:headline, `{product}`).exported("Skyscraper", 1).headline
    == "Headline / two-for- / one-today"
}

test "small print doesn't break at its hyphens" {
  sample = Sample().preferring(:small_print, "Use code SAVE-MORE-ON-EVERY-SOFA-TODAY")
  expect sample.exported("Skyscraper", each(1..9)).small_print is none
}

test "the review marks two versions as awkward, and gives each reason beside its part" {
  var screen = Sample().review()
  list = screen.press("")
  expect list.contains("△ Skyscraper · Row 5") and list.contains("△ Skyscraper · Row 6")
  expect list.count("△") == 2
    and list.count("✓") == 28
    and list.contains("2 of 32 versions not ready")

  newcastle = screen.press(down.repeat(18))
  expect has_in_order(newcastle, ["Headline", "△ splits a cell", "Body"])
    and newcastle.count("△") == 3

  ashby = screen.press(down.repeat(4))
  expect has_in_order(ashby, ["Headline", "at a hyphen", "△ splits a cell", "Body"])
    and ashby.count("△") == 4
}

test "a lone last word is awkward, unless I forced the break above it" {
  (gap, is_awkward) = each((" ", true), ("\n", false))
  sample = Sample(spaces: spaces_csv.replace("14,140,6", "14,110,6"))
    .preferring(:body, "Visit{gap}\{town}")
  expect sample.exported("Skyscraper", 4).body == "Body / Visit / Wolverhampton"

  var screen = sample.review()
  shown = screen.press(down.repeat(14))
  expect shown.contains("△ Skyscraper · Row 4") == is_awkward
  expect has_in_order(shown, ["Body", "△ has a lone last word", "Small print"]) == is_awkward
}

test "the review's lines are those that are exported" {
  sample = Sample()
  var screen = sample.review()
  for row in sample.supplied.rows {
    for version in versions.of_row(sample.supplied, sample.written, row) {
      shown = screen.press("")
        .lines()
        .filter_map(line => some("{(try line.cut_text("% │ ").1).trim_suffix("│").trim()}"))
      if version is :ready(ad) {
        expect shown
          == Part.all.filter_map(part => ad.placed(part)).flat_map(placed => placed.lines)
      }

      _ = screen.press(down)
    }
  }
}

test "a goes round the awkward versions, and n skips them" {
  var screen = Sample().review()
  for (key, expected) in [("a", 18), ("a", 22), ("a", 18), ("n", 19), ("n", 27), ("a", 18)] {
    _ = screen.press(key)
    expect screen.app.selection.version == expected
  }
}
