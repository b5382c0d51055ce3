// Each _ in `marked` is a space that has to be kept together, and no other may be.
fn expect_kept(marked: Str) {
  kept = keep_together(letters.letters_of(marked.replace("_", " ")))
  expect Text.from_chars(kept.map(letter => if letter == :fixed(' ') {
    '_'
  } else {
    letter.char()
  })) == marked
}

test "a currency stays with its amount, on either side" {
  expect_kept(
    each(
      "only £_5 today",
      "only 19,99_€ today",
      "was (EUR_20) then",
      "from/US$_20 now",
      "kun kr._49 nu",
      "nur 5,-_€/Monat mehr",
      "just 50_pence.",
      "JUST 5_POUNDS!",
      "за 500_руб. сегодня",
    )
  )
}

test "a large amount stays in one piece" {
  expect_kept(each("nu 1_299_000,00_kr. hos oss", "win £5_million now", "win 5_million_euros now"))
}

test "the words around a price are free to break" {
  expect_kept(
    each(
      "try 3 sofas for £5 each",
      "get 2 £5 vouchers",
      "for 5_€. 3 days only",
      "since 1999 500 stores",
      "ends May 5. Euros welcome",
      "",
      " ",
    )
  )
}

test "a price isn't split even by the copywriter's own line break" {
  expect keep_together(letters.letters_of("5\n€")) == [:fixed('5'), :fixed(' '), :fixed('€')]
}
