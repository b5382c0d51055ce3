const columns: List<Text> = ["town", "sale price", "amount", "old price"]

// Shows a space where no line may break as _, and a line break as /.
fn filled(source: Str, take cells: List<Text> = ["St Ives", "2 for £5", "19,99", "£9"]) -> Text {
  text = Wording.parse(source, columns).fill(Row { cells })
  Text.from_chars(text.map(letter => match letter {
    :fixed(' ') | :priced(' ') => '_'
    :line_break => '/'
    else => letter.char()
  }))
}

test "blanks are filled by name, in any case, and as often as they're used" {
  expect filled(`{town}, { TOWN }!`) == "St Ives, St Ives!"
}

test "blanks may touch each other, and the text around them" {
  expect filled(`({amount}{town})x{amount}`) == "(19,99St Ives)x19,99"
}

test "a price's cell is kept whole" {
  expect filled(`now {sale price}* in {town}`) == "now 2_for_£5* in St Ives"
}

test "a price that's partly typed and partly filled in is kept whole" {
  expect filled(`nur {amount} € heute`) == "nur 19,99_€ heute"
}

test "a number beside a price's cell isn't part of the price" {
  expect filled("\{town}\n\{sale price}", ["Phone 15", "799 €", ""]) == "Phone 15/799_€"
  expect filled("\{sale price}\n100 night trial", ["", "£499", ""]) == "£499/100 night trial"
  expect filled(`{sale price} {sale price}`, ["", "599 €", ""]) == "599_€ 599_€"
}

const price_cells: List<Text> = [
  "799", "£499", "€ 799", "499 €", "49€", "1 299 kr", "EUR 20", "2 for £150", "from 19,99 €",
]

test "a price's cell keeps its gap from any other amount, typed or in a cell" {
  (gap, shown) = each((" ", " "), ("\n", "/"))
  for cell in price_cells {
    whole = cell.replace(" ", "_")
    for number in ["3", "30", "100", "2027", "24/7", "1.5"] {
      expect filled("{number}{gap}\{sale price}{gap}\{amount}", ["", cell, number])
        == [number, whole, number].join(shown)
    }

    for other in price_cells {
      expect filled("\{old price}{gap}\{sale price}", ["", cell, "", other])
        == "{other.replace(" ", "_")}{shown}{whole}"
    }
  }
}

test "a price's cell stays with a currency or a multiple that's outside it" {
  marked = each(
    `€_{price}`,
    `{price}_kr.`,
    `{price}_€/m2`,
    `€_{price}–€_{price}`,
    `£{price}_million`,
    `{price}_{currency}`,
    `5_{currency}`,
  )
  source = marked
    .replace("_", each(" ", "\n"))
    .replace("price", "sale price")
    .replace("currency", "old price")
  expect filled(source, ["", "799", "", "EUR"])
    == marked.replace(`{price}`, "799").replace(`{currency}`, "EUR")
}

test "a currency's cell stays with the amount after it, but only a symbol does across a break" {
  amount = each(`{sale price}`, `{amount}`, "799")
  (currency, gap, shown) =
    each(("EUR", " ", "_"), ("EUR", "\n", "/"), ("€", " ", "_"), ("€", "\n", "_"))
  expect filled("\{old price}{gap}{amount}", ["", "799", "799", currency]) == "{currency}{shown}799"
}

test "a line break above a number is judged once the blanks are filled" {
  cells: List<Text> = ["CHF 799", "499", "429", "€"]
  expect filled("Phone 15\n\{town}", cells) == "Phone 15/CHF_799"
  expect filled("Phone 15\n\{old price} \{sale price}", cells) == "Phone 15/€_499"
  expect filled("\{sale price} \{old price}\n\{amount}€", cells) == "499_€/429€"
}

test "a line break below a price's cell is kept if the price has its currency" {
  for below in ["Millions sold", "P&P included", "PS5 included", "€ prices too"] {
    for cell in price_cells[1..] + ["£499 for 2"] {
      expect filled("\{sale price}\n\{town}", [below, cell, ""]).contains("/")
    }

    for above in [`£{sale price}`, `{sale price} €`, `{old price} {amount}`, `{amount}%`] {
      expect filled("{above}\n\{town}", [below, "499", "20", "EUR"]).contains("/")
    }
  }
}

test "a stray no-break space neither hides a price nor counts as text" {
  expect filled("5\u{a0} €") == "5_€"
  expect filled("\u{a0}") == ""
}

test "spare spaces and empty lines are dropped" {
  expect filled("  Big   sale \n\n now\n") == "Big sale/now"
}

test "braces in a cell are just text" {
  expect filled(`{town}`, [`{amount}`, "1", "2"]) == `{amount}`
}

test "mistakes are named" {
  expect filled(
    each(`{town`, `town}`, `{{town}}`, `{town}}`, `{a{town}`, `}town{`)
  ) fails :stray_brace
  expect filled(`{twon}`) fails :unknown_blank("twon")
  expect filled(`{town}`, ["", "1", "2"]) fails :empty_cell("town")
  expect Mistake.no_width('é').message() == "the font has no width for “é” (U+00E9)"
  expect Mistake.no_width('\u{7}').message() == "the font has no width for (U+0007)"
  expect Mistake.empty_cell("town").message() == `the row has nothing for {town}`
}

test "a column with no name isn't a blank" {
  expect Wording.parse(each(`Sale {}`, `Sale { }`), ["town", ""]) fails :unknown_blank("")
}

test "a blank finds its column however their accents are encoded" {
  spellings = ["caf\u{e9}", "cafe\u{301}", "CAF\u{c9}", "CAFE\u{301}"]
  (typed_name, header) = (each(spellings), each(spellings))
  expect Wording.parse("\{{typed_name}}", [column_name(header)]).pieces is [:blank(_)]
}

test "an empty cell matters only to a wording that uses it" {
  expect filled(`{amount}`, ["", "", "2"]) == "2"
}
