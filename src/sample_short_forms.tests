// The owner's examples of short forms, on the campaign in sample/ with other data.
import ./handoff
import ./sample_breaks { Sample, has_in_order }
import ./testing/keys { down }
import ./testing/screens { Screen }

const space_names: List<Text> = ["Bus shelter", "Leaderboard", "Skyscraper", "Phone banner"]

fn with_short_town(short_town: Str = "Ashby") -> Sample {
  Sample(data: """
    town,product,price,short town,Short Product
    Wolverhampton,corner sofa bed,"£1,299",,sofa bed
    Ashby-de-la-Zouch,extending dining table,£649,{short_town},dining table
    Ely,sofa,£499,,
    """)
}

// A version's texts in final.txt, each with its heading, and with a / between each two lines.
fn exported(sample: Sample, space: Str, row_number: Size) -> List<Text> {
  var text = ""
  _ = handoff.write(sample.supplied, sample.written, piece => text.add(piece))
  entry = text.split_text("\n\n")
      .first_where(entry => entry.starts_with("=== {space} · Row {row_number}:"))
    else panic("every version is in the file")
  entry.lines()[1..].join(" / ").split_text(" / --- ").map(part => "{part.trim_prefix("--- ")}")
}

const full_headline = "Headline / Ashby-de-la-Zouch, your new / extending dining table is here"

test "a box gets the short forms only if it needs them" {
  sample = with_short_town()
  expect exported(sample, "Bus shelter", 2)[0] == full_headline
  expect exported(sample, each("Leaderboard", "Phone banner"), 2)[0]
    == "Headline, short / Ashby, your new dining table is here"
  expect exported(sample, "Leaderboard", 2)[1]
    == "Body, short / Take the dining table home for just £649, with free delivery anywhere in Ashby."
}

test "short forms come before a fallback, and each box decides for itself" {
  texts = exported(with_short_town(), "Skyscraper", 2)
  expect texts[0] == "Headline, short / Ashby, / your new / dining table / is here"
  expect texts[1]
    == "Body / Take the extending / dining table home for / just £649, with free / delivery anywhere / in Ashby-de-la-Zouch."
}

test "the review has the same headings and lines, and a short form isn't awkward" {
  var screen = with_short_town().review()
  shown = screen.press(down.repeat(6))
  expect has_in_order(shown, [
    "Headline, short · room",
    "│ Ashby, ",
    "│ your new ",
    "│ dining table ",
    "│ is here ",
    "Body · room",
    "│ Take the extending ",
    "│ dining table home for ",
    "│ just £649, with free ",
    "│ delivery anywhere ",
    "│ in Ashby-de-la-Zouch. ",
  ])
  expect shown.contains("✓ Skyscraper · Row 2") and not shown.contains("△")
}

test "a blank with no short form stays in full, and each fallback is tried both ways" {
  sample = with_short_town()
  expect exported(sample, "Leaderboard", 1)[..2] == [
    "Headline, short / Wolverhampton, your new sofa bed is here",
    "Body fallback 1 / The corner sofa bed, just £1,299 with free delivery.",
  ]
  expect exported(sample, "Phone banner", 1)[0]
    == "Headline fallback 1, short / New in Wolverhampton: the sofa bed"
  expect exported(sample, "Skyscraper", 1)[0] == "Headline fallback 2 / Winter sale / now on"
  expect not exported(sample, each(space_names), 3).any(text => text.contains("short"))
}

test "a wording is over only if it's too long both ways, and is then measured short" {
  sample = with_short_town()
  var screen = Screen.of(sample.supplied, sample.written)
  screen.session.resize((240, 40))
  shown = screen.press("")
  tallies = screen.app.survey.of(:headline).wordings
  expect tallies.map(tally => (tally.used, tally.overflows)) == [(10, 2), (1, 1), (1, 0), (0, 0)]
  expect has_in_order(shown, ["Preferred", "10 used  2 over", "Fallback 1", "1 used  1 over"])
  expect shown.contains("Skyscraper") and not shown.contains("Leaderboard")
  expect has_in_order(shown, ["Phone banner", "0.2 lines over", "Row 1", "no room for “here”"])
}

test "the last resort is reported and reviewed with its short forms, under its plain heading" {
  var sample = with_short_town()
  sample.written.headlines.truncate(1)
  reason = "needs 2 lines and has 1, so there's no room for “here”"
  expect exported(sample, "Phone banner", 1) == ["!!! NOT READY. Headline: {reason}"]

  var screen = sample.review()
  expect has_in_order(screen.press(down.repeat(3)), [
    "Headline · room",
    "│ Wolverhampton, your new sofa bed is ",
    "│ here ",
    "✗ {reason}",
  ])
}

test "a short form's missing width is counted only where the full wording is too long" {
  sample = with_short_town("Åshby")
  survey = Screen.of(sample.supplied, sample.written).app.survey
  expect survey.of(:headline).wordings.map(tally => tally.mistakes) == [3, 2, 0, 0]
  expect survey.of(:small_print).wordings[0].mistakes == 0 and survey.reported == 3
}

test "a short form is a cell like any other" {
  sample = with_short_town("Ashby Town Centre")
  expect exported(sample, "Skyscraper", 2)[0]
    == "Headline, short / Ashby Town / Centre, your / new dining / table is here"
  expect exported(sample, "Leaderboard", 2)[0]
    == "Headline fallback 1, short / New in Ashby Town Centre: the dining table"

  var screen = sample.review()
  shown = screen.press(down.repeat(6))
  expect shown.contains("△ Skyscraper · Row 2")
  expect has_in_order(shown, ["Headline, short", "△ splits a cell", "Body"])
}

test "a short form's missing width holds back only the versions that try it" {
  sample = with_short_town("Åshby")
  reason = "the font has no width for “Å” (U+00C5)"
  expect exported(sample, "Bus shelter", 2)[0] == full_headline

  space = each(1..4)
  expect exported(sample, space_names[space], 2)[0].starts_with("!!! NOT READY. Headline: {reason}")
  var screen = sample.review()
  expect has_in_order(screen.press(down.repeat(4 + space)), ["Headline · room", "✗ {reason}"])
}

test "a short column is still a blank of its own" {
  (sample, space) =
    (with_short_town().preferring(:headline, `{short town} sale`), each(space_names))
  expect exported(sample, space, 2)[0] == "Headline / Ashby sale"
  expect exported(sample, space, each(1, 3))
    == [`!!! NOT READY. Headline: the row has nothing for {short town}`]
}

test "a short price is kept whole" {
  sample = Sample(data: "town,product,price,short price\nEly,sofa,now only £499 each,£499 each")
    .preferring(:headline, `Sofas {price}`)
  expect exported(sample, "Skyscraper", 1)[0] == "Headline, short / Sofas / £499 each"
  expect exported(sample, each("Bus shelter", "Leaderboard", "Phone banner"), 1)[0]
    == "Headline / Sofas now only £499 each"
}

test "small print that would fit only with a short form is reported, unless I write that blank" {
  sample =
    Sample(data: "town,product,price,short town\nNewcastle upon Tyne,bookcase,£89.99,Newcastle")
  expect exported(sample, "Phone banner", 1)
    == ["!!! NOT READY. Small print: needs 2 lines and has 1, so there's no room for “last.”"]

  reworded =
    sample.preferring(:small_print, sample.written.small_print.replace(`{town}`, `{short town}`))
  expect exported(reworded, "Phone banner", 1)[1]
    == "Small print / Offer ends 28 February. £89.99 at our Newcastle store only, while stocks last."
}
