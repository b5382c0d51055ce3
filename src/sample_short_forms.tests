// The owner's examples of short forms, on the campaign in sample/ with other data.
import ./testing/final_text { Exported }
import ./testing/keys { down }
import ./testing/sample { Sample }
import ./testing/screens { Screen, has_in_order }

const space_names: List<Text> = ["Bus shelter", "Leaderboard", "Skyscraper", "Phone banner"]

fn with_short_town(short_town: Str = "Ashby") -> Sample {
  Sample(data: """
    town,product,price,short town,Short Product
    Wolverhampton,corner sofa bed,"£1,299",,sofa bed
    Ashby-de-la-Zouch,extending dining table,£649,{short_town},dining table
    Ely,sofa,£499,,
    """)
}

const full_headline = "Headline / Ashby-de-la-Zouch, your new / extending dining table is here"

test "a box gets the short forms only if it needs them" {
  sample = with_short_town()
  expect sample.exported("Bus shelter", 2).headline == full_headline
  expect sample.exported(each("Leaderboard", "Phone banner"), 2).headline
    == "Headline, short / Ashby, your new dining table is here"
  expect sample.exported("Leaderboard", 2).body
    == "Body, short / Take the dining table home for just £649, with free delivery anywhere in Ashby."
}

test "short forms come before a fallback, and each box decides for itself" {
  version = with_short_town().exported("Skyscraper", 2)
  expect version.headline == "Headline, short / Ashby, / your new / dining table / is here"
  expect version.body
    == "Body / Take the extending / dining table home for / just £649, with free / delivery anywhere / in Ashby-de-la-Zouch."
}

test "the review has the same headings and lines, and a short form isn't awkward" {
  var screen = with_short_town().review()
  shown = screen.press(down.repeat(6))
  expect has_in_order(shown, [
    "Headline, short · room",
    "│ Ashby, ",
    "│ your new ",
    "│ dining table ",
    "│ is here ",
    "Body · room",
    "│ Take the extending ",
    "│ dining table home for ",
    "│ just £649, with free ",
    "│ delivery anywhere ",
    "│ in Ashby-de-la-Zouch. ",
  ])
  expect shown.contains("✓ Skyscraper · Row 2") and not shown.contains("△")
}

test "a blank with no short form stays in full, and each fallback is tried both ways" {
  sample = with_short_town()
  expect sample.exported("Leaderboard", 1).headline
    == "Headline, short / Wolverhampton, your new sofa bed is here"
  expect sample.exported("Leaderboard", 1).body
    == "Body fallback 1 / The corner sofa bed, just £1,299 with free delivery."
  expect sample.exported("Phone banner", 1).headline
    == "Headline fallback 1, short / New in Wolverhampton: the sofa bed"
  expect sample.exported("Skyscraper", 1).headline == "Headline fallback 2 / Winter sale / now on"

  ely = sample.exported(each(space_names), 3)
  expect ely.reasons.is_empty()
  expect not [ely.headline, ely.body, ely.small_print].any(
    part => part is some(text) and text.contains("short")
  )
}

test "a wording is over only if it's too long both ways, and is then measured short" {
  sample = with_short_town()
  var screen = Screen.of(sample.supplied, sample.written)
  screen.session.resize((240, 40))
  shown = screen.press("")
  tallies = screen.app.survey.of(:headline).wordings
  expect tallies.map(tally => (tally.used, tally.overflows)) == [(10, 2), (1, 1), (1, 0), (0, 0)]
  expect has_in_order(shown, ["Preferred", "10 used  2 over", "Fallback 1", "1 used  1 over"])
  expect shown.contains("Skyscraper") and not shown.contains("Leaderboard")
  expect has_in_order(shown, ["Phone banner", "0.2 lines over", "Row 1", "no room for “here”"])
}

test "the last resort is reported and reviewed with its short forms, under its plain heading" {
  var sample = with_short_town()
  sample.written.headlines.truncate(1)
  reason = "needs 2 lines and has 1, so there's no room for “here”"
  expect sample.exported("Phone banner", 1) == Exported { reasons: ["Headline: {reason}"] }

  var screen = sample.review()
  expect has_in_order(screen.press(down.repeat(3)), [
    "Headline · room",
    "│ Wolverhampton, your new sofa bed is ",
    "│ here ",
    "✗ {reason}",
  ])
}

test "a short form's missing width is counted only where the full wording is too long" {
  sample = with_short_town("Åshby")
  survey = Screen.of(sample.supplied, sample.written).app.survey
  expect survey.of(:headline).wordings.map(tally => tally.mistakes) == [3, 2, 0, 0]
  expect survey.of(:small_print).wordings[0].mistakes == 0 and survey.reported == 3
}

test "a short form is a cell like any other" {
  sample = with_short_town("Ashby Town Centre")
  expect sample.exported("Skyscraper", 2).headline
    == "Headline, short / Ashby Town / Centre, your / new dining / table is here"
  expect sample.exported("Leaderboard", 2).headline
    == "Headline fallback 1, short / New in Ashby Town Centre: the dining table"

  var screen = sample.review()
  shown = screen.press(down.repeat(6))
  expect shown.contains("△ Skyscraper · Row 2")
  expect has_in_order(shown, ["Headline, short", "△ splits a cell", "Body"])
}

test "a short form's missing width holds back only the versions that try it" {
  sample = with_short_town("Åshby")
  reason = "the font has no width for “Å” (U+00C5)"
  expect sample.exported("Bus shelter", 2).headline == full_headline

  space = each(1..4)
  expect sample.exported(space_names[space], 2).reasons[0].starts_with("Headline: {reason}")
  var screen = sample.review()
  expect has_in_order(screen.press(down.repeat(4 + space)), ["Headline · room", "✗ {reason}"])
}

test "a short column is still a blank of its own" {
  (sample, space) =
    (with_short_town().preferring(:headline, `{short town} sale`), each(space_names))
  expect sample.exported(space, 2).headline == "Headline / Ashby sale"
  expect sample.exported(space, each(1, 3))
    == Exported { reasons: [`Headline: the row has nothing for {short town}`] }
}

test "a short price is kept whole" {
  sample = Sample(data: "town,product,price,short price\nEly,sofa,now only £499 each,£499 each")
    .preferring(:headline, `Sofas {price}`)
  expect sample.exported("Skyscraper", 1).headline == "Headline, short / Sofas / £499 each"
  expect sample.exported(each("Bus shelter", "Leaderboard", "Phone banner"), 1).headline
    == "Headline / Sofas now only £499 each"
}

test "small print that would fit only with a short form is reported, unless I write that blank" {
  sample =
    Sample(data: "town,product,price,short town\nNewcastle upon Tyne,bookcase,£89.99,Newcastle")
  expect sample.exported("Phone banner", 1) == Exported {
    reasons: ["Small print: needs 2 lines and has 1, so there's no room for “last.”"],
  }

  reworded =
    sample.preferring(:small_print, sample.written.small_print.replace(`{town}`, `{short town}`))
  expect reworded.exported("Phone banner", 1).small_print
    == "Small print / Offer ends 28 February. £89.99 at our Newcastle store only, while stocks last."
}
