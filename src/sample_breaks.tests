// The owner's examples of line breaks, on the campaign in sample/.
import json
import ./app { App }
import ./campaign { Campaign, Part }
import ./deck { Deck, Field }
import ./drafts
import ./overflow
import ./tables
import ./testing/keys { ctrl_r, down }
import ./testing/screens { Screen }
import ./versions

const widths_csv: Str = embed "../sample/widths.csv"
const spaces_csv: Str = embed "../sample/spaces.csv"
const data_csv: Str = embed "../sample/data.csv"
const copy_json: Str = embed "../sample/copy.json"

const bus_shelter = 0
const leaderboard = 1
const skyscraper = 2

pub data Sample { supplied: Campaign, written: Deck }

// `old_box` is replaced with `new_box` in spaces.csv.
pub fn Sample.new(old_box: Str = "\n", new_box: Str = "\n", data: Str = data_csv) -> Sample {
  Sample {
    supplied: tables.read_campaign(widths_csv, spaces_csv.replace(old_box, new_box), data),
    written: json.decode_saved<Deck>(copy_json),
  }
}

pub fn Sample.preferring(take self, part: Part, source: Str) -> Sample {
  @written.write(Field { part }, source)
  self
}

// The final lines with a / between each two, if the version is ready with the wording at `rank`.
fn Sample.lines(self, space: Size, row_number: Size, part: Part, rank: Size = 0) -> Text? {
  made = versions.of_row(@supplied, @written, @supplied.rows[row_number - 1])
  :ready(ad) = made[space] else return none
  placed = try ad.placed(part)
  if placed.rank == rank { placed.lines.join(" / ") } else { none }
}

fn Sample.headline(take self, space: Size, source: Str, row_number: Size = 1) -> Text? {
  @preferring(:headline, source).lines(space, row_number, :headline)
}

test "a headline keeps its cells whole, even with another line, and then is even" {
  sample = Sample()
  expect sample.lines(bus_shelter, 3, :headline) == "Leeds, your new / dining chair is here"
  expect sample.lines(bus_shelter, 7, :headline)
    == "Royal Tunbridge Wells, / your new / memory foam mattress is here"
  expect sample.lines(skyscraper, 3, :headline) == "Leeds, / your new / dining chair / is here"
}

test "a body or small print keeps its cells whole and has no lone word, if that takes no more lines" {
  sample = Sample()
  expect sample.lines(skyscraper, 1, :body)
    == "Take the sofa home / for just £499, with free / delivery anywhere / in Ely."
  expect sample.lines(skyscraper, 1, :small_print)
    == "Offer ends 28 February. £499 at / our Ely store only, while / stocks last."
  expect sample.lines(skyscraper, 4, :body)
    == "Take the corner sofa / bed home for just / £1,299, with free / delivery anywhere / in Wolverhampton."
  expect sample.preferring(:body, `Free delivery to {town} today`).lines(skyscraper, 8, :body)
    == "Free delivery to / St Ives today"
}

test "of headlines that are as even, the one with the longest first line is taken" {
  expect Sample().headline(skyscraper, "Sale Sale Sale Sale Sale") == "Sale Sale Sale / Sale Sale"
}

test "a headline is evened out around its forced breaks and its prices" {
  expect Sample().headline(bus_shelter, "Sale!\n\{town}, your new \{product} is here", 3)
    == "Sale! / Leeds, your new / dining chair is here"
  expect Sample().headline(bus_shelter, "Your new armchair is now only 1 299 €")
    == "Your new armchair / is now only 1 299 €"
}

test "Ashby-de-la-Zouch gets a better headline by breaking at a hyphen" {
  sample = Sample()
  expect sample.lines(skyscraper, 6, :headline, 1)
    == "New in Ashby- / de-la-Zouch: / the extending / dining table"
  expect sample.headline(skyscraper, `{town}`, 6) == "Ashby-de- / la-Zouch"

  shown = App.new(sample.supplied, sample.written)
  expect shown.survey.of(:headline).wordings.map(tally => tally.used) == [20, 4, 8, 0]

  box = sample.supplied.spaces[skyscraper].headline else panic("the sample has it")
  candidates =
    drafts.candidates_of(sample.written.headlines, sample.supplied.columns, sample.supplied.rows[5])
  expect overflow.objection(box, box.try_draft(:headline, candidates[0].full))
    == "needs 5 lines and has 4, so there's no room for “here”"
}

test "a word that fits a line, a number and a price don't break at their hyphens" {
  expect Sample("20,140,4", "20,140,2").headline(skyscraper, "Buy our well-made sofa") is none
  expect Sample().headline(skyscraper, "0800-123-456-789") is none

  var sample = Sample()
  sample.supplied.rows[0].cells = ["Ely", "two-for-one-today", "two-for-one-today"]
  expect sample.headline(skyscraper, `{price}`) is none
  expect sample.headline(skyscraper, `{product}`) == "two-for- / one-today"
}

test "small print doesn't break at its hyphens" {
  sample = Sample().preferring(:small_print, "Use code SAVE-MORE-ON-EVERY-SOFA-TODAY")
  expect sample.lines(skyscraper, each(1..9), :small_print) is none
}

// The review, on a screen that has room for every version and every line.
pub fn Sample.review(self) -> Screen {
  var screen = Screen.of(@supplied, @written)
  screen.session.resize((240, 40))
  _ = screen.press(ctrl_r)
  screen
}

pub fn has_in_order(shown: Str, texts: [Str]) -> Bool {
  first = texts.first() else return true
  shown.cut_text(first).1 is some(rest) and has_in_order(rest, texts[1..])
}

test "the review marks two versions as awkward, and gives each reason beside its part" {
  var screen = Sample().review()
  list = screen.press("")
  expect list.contains("△ Skyscraper · Row 5") and list.contains("△ Skyscraper · Row 6")
  expect list.count("△") == 2
    and list.count("✓") == 28
    and list.contains("2 of 32 versions not ready")

  newcastle = screen.press(down.repeat(18))
  expect has_in_order(newcastle, ["Headline", "△ splits a cell", "Body"])
    and newcastle.count("△") == 3

  ashby = screen.press(down.repeat(4))
  expect has_in_order(ashby, ["Headline", "at a hyphen", "△ splits a cell", "Body"])
    and ashby.count("△") == 4
}

test "a lone last word is awkward, unless I forced the break above it" {
  (gap, is_awkward) = each((" ", true), ("\n", false))
  sample = Sample("14,140,6", "14,110,6").preferring(:body, "Visit{gap}\{town}")
  expect sample.lines(skyscraper, 4, :body) == "Visit / Wolverhampton"

  var screen = sample.review()
  shown = screen.press(down.repeat(14))
  expect shown.contains("△ Skyscraper · Row 4") == is_awkward
  expect has_in_order(shown, ["Body", "△ has a lone last word", "Small print"]) == is_awkward
}

test "the review's lines are those that are exported" {
  sample = Sample()
  var screen = sample.review()
  for row in sample.supplied.rows {
    for version in versions.of_row(sample.supplied, sample.written, row) {
      shown = screen.press("")
        .lines()
        .filter_map(line => some("{(try line.cut_text("% │ ").1).trim_suffix("│").trim()}"))
      if version is :ready(ad) {
        expect shown
          == Part.all.filter_map(part => ad.placed(part)).flat_map(placed => placed.lines)
      }

      _ = screen.press(down)
    }
  }
}

test "a goes round the awkward versions, and n skips them" {
  var screen = Sample().review()
  for (key, expected) in [("a", 18), ("a", 22), ("a", 18), ("n", 19), ("n", 27), ("a", 18)] {
    _ = screen.press(key)
    expect screen.app.selection.version == expected
  }
}

test "a forced break below a price is kept, though a multiple starts the next line" {
  sample = Sample().preferring(:headline, "Only \{price}\nMillions sold")
  expect sample.lines(each(bus_shelter, skyscraper), 1, :headline) == "Only £499 / Millions sold"
  expect sample.lines(leaderboard, 1, :headline, rank: 1) == "New in Ely: the sofa"
}

test "a town's name doesn't undo a forced break below a price" {
  sample = Sample(data: data_csv.replace("Ely", "Thousand Oaks"))
  source = "Only \{price}\n\{town}"
  expect sample.headline(bus_shelter, source) == "Only £499 / Thousand Oaks"
  expect sample.headline(skyscraper, source) == "Only £499 / Thousand / Oaks"
}

test "a forced break below a whole price or a percentage is kept" {
  source = each(
    "Sofas from \{price}\nP&P included",
    "\{price}\nTRY IT TODAY",
    "Save 20%\nPound Lane store",
    "Only 499 €\nPS5 included",
    "Now 499 €\n-20% today",
    "Now 499 €\n(24 months)",
    "£5\nMILLION",
  )
  expect Sample().headline(bus_shelter, source)
    == source.replace(`{price}`, "£499").replace("\n", " / ")
}

test "a forced break is still dropped inside a price, or what's taken for one" {
  source = each(
    "£5\nmillion prize",
    "5 million\neuros",
    "Only 5\nEUR",
    "Only 5\n€",
    "Only £\n5",
    "Top 10\nEuro-style sofas",
  )
  expect Sample().headline(bus_shelter, source) == source.replace("\n", " ")
}
