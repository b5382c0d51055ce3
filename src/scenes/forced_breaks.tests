// The owner's examples of forced breaks, from the wording to final.txt.
import server/scenarios { write_file }
import ../testing/keys { ctrl_j, ctrl_u, ctrl_x, paste, shift_tab }
import ../testing/machine {
  correct_sample, count_in_export, export_headline, exported, open_sample, press, with_sample,
}

test "a line break that's typed or pasted reaches the designers" with scenarios {
  with_sample(() => {
    process = open_sample()
    typed = each("Terms{ctrl_j}apply.", paste("Terms\rapply."))
    press(process, "{shift_tab}{ctrl_u}{typed}{ctrl_x}", "Wrote final.txt")
    expect count_in_export("--- Small print\nTerms\napply.\n") == 16
    expect count_in_export("!!! NOT READY. Small print: needs 2 lines and has 1") == 16
  })
}

test "a line break above a number reaches the designers" with scenarios {
  with_sample(
    () => for headline in [
      "Now £5\n100 stores", "TRY\n3 MONTHS", "Mo-Fr\n9-18", "Phone 15\n€ 799",
    ] {
      export_headline(headline)
      expect exported("Bus shelter", 1).headline == "Headline / {headline.replace("\n", " / ")}"
      expect exported("Leaderboard", 1).headline == "Headline fallback 1 / New in Ely: the sofa"
    }
  )
}

test "an old price stays above the new one" with scenarios {
  with_sample(() => {
    write_file("sale/data.csv", "town,product,old price,price\nEly,sofa,499,429\n")
    export_headline("\{old price} €\n\{price} €")
    expect exported("Bus shelter", 1).headline == "Headline / 499 € / 429 €"
  })
}

test "a forced break below a price is kept, though a multiple starts the next line" with scenarios {
  with_sample(() => {
    export_headline("Only \{price}\nMillions sold")
    for space in ["Bus shelter", "Skyscraper"] {
      expect exported(space, 1).headline == "Headline / Only £499 / Millions sold"
    }

    expect exported("Leaderboard", 1).headline == "Headline fallback 1 / New in Ely: the sofa"
  })
}

test "a town's name doesn't undo a forced break below a price" with scenarios {
  with_sample(() => {
    correct_sample("data.csv", "Ely", "Thousand Oaks")
    export_headline("Only \{price}\n\{town}")
    expect exported("Bus shelter", 1).headline == "Headline / Only £499 / Thousand Oaks"
    expect exported("Skyscraper", 1).headline == "Headline / Only £499 / Thousand / Oaks"
  })
}

test "a forced break below a whole price or a percentage is kept" with scenarios {
  with_sample(() => {
    headline = each(
      "Sofas from \{price}\nP&P included",
      "\{price}\nTRY IT TODAY",
      "Save 20%\nPound Lane store",
      "Only 499 €\nPS5 included",
      "Now 499 €\n-20% today",
      "Now 499 €\n(24 months)",
      "£5\nMILLION",
    )
    export_headline(headline)
    expect exported("Bus shelter", 1).headline
      == "Headline / " + headline.replace(`{price}`, "£499").replace("\n", " / ")
  })
}

test "a forced break is joined inside a price, or what's taken for one" with scenarios {
  with_sample(() => {
    headline = each(
      "Only £\n5",
      "Only 5\n€",
      "Only 5\nEUR",
      "5\neuros",
      "£5\nmillion",
      "£5\nmillion prize",
      "5 million\neuros",
      "Top 10\nEuro-style sofas",
    )
    export_headline(headline)
    for space in ["Bus shelter", "Leaderboard"] {
      expect exported(space, 1).headline == "Headline / " + headline.replace("\n", " ")
    }
  })
}
