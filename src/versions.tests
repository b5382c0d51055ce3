import ./testing/fixtures { sofa_campaign, sofa_deck }

fn versions_of(row: Size, written: Deck) -> List<Version> {
  supplied = sofa_campaign()
  of_row(supplied, written, supplied.rows[row])
}

test "each space gets its own wording and breaks" {
  small_print = Placed { rank: 0, lines: ["Wolverhampton only."] }
  expect versions_of(1, sofa_deck()) == [
    :ready(Ad {
      headline: Placed { rank: 0, lines: ["Sofas in", "Wolverhampton"] },
      body: Placed { rank: 0, lines: ["Take one home for", "2 for £150"] },
      small_print,
    }),
    :ready(Ad { headline: Placed { rank: 1, lines: ["Sofa sale"] }, body: none, small_print }),
  ]
}

test "small print that doesn't fit holds back its version, and no other" {
  expect versions_of(2, sofa_deck()) is [
    :ready(_),
    :reported(["Small print: needs 2 lines and has 1, so there's no room for “only.”"]),
  ]
}

test "nothing is ready without small print" {
  for version in versions_of(0, Deck { ..sofa_deck(), small_print: each("", " \n ") }) {
    expect version == :reported(["Small print: nothing is written yet"])
  }
}

test "a report has every part that's wrong, among those that the space has" {
  headline = `Headline: the data has no column for {twon}`
  expect versions_of(0, Deck { headlines: [`{twon}`, "Sale"], small_print: "Terms apply." })
    == [:reported([headline, "Body: nothing is written yet"]), :reported([headline])]
}
