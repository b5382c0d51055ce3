// The rules for a forced break, tried with every kind of price in prices.tests. An example of a
// whole wording, and what's exported for it, belongs in scenes/forced_breaks.tests.

import sim

fn keeps_break(above: Str, below: Str) -> Bool {
  text = letters.letters_of("{above}\n{below}".replace("_", " "))
  join_gaps(text)[above.char_count()] is :line_break
}

// Below a whole price or a percentage.

// Each of these would continue some price, if it came after a space.
const lookalikes: List<Text> = [
  "Millions sold", "Thousand Oaks", "MILLION", "P&P included", "TRY IT TODAY", "Pound Lane",
  "euros welcome", "£ savers", "円から", "PS5 included", "-20% today", "(24 months)",
]

// The rest of the known prices end in a word such as "million", and have no currency yet.
const multiple_words =
  "thousand million billion bn Mio. Mrd. lakh crore trillion millions Millionen lakhs crores"

fn lacks_currency(price: Str) -> Bool {
  multiple_words.words().any(word => price.ends_with("_{word}"))
    and not on_either_side.words().any(currency => price.starts_with("{currency}_"))
}

const other_prices: List<Text> = [
  "£499", "499€", "50p", "EUR499", "kr.49", "500円", "£5m", "£1_299", "£5_million", "US_$5",
  "5_US_$", "$5_CAD", "5_$_CAD", "CAD_$5", "19_€99", "19_€_99", "5_pounds_50", "£5–10", "5–10_€",
  "2/£5", "£499/month", "499_€/m2", "499_kr/m2", "15_€_799",
]

const whole_prices: List<Text> =
  known_prices.filter(price => not lacks_currency(price)) + other_prices

test "a line break below any whole price is kept, whatever the next line starts with" {
  space = each(" ", "\u{a0}")
  for price in whole_prices {
    for below in lookalikes { expect keeps_break("now {price.replace("_", space)}", below) }
  }
}

test "no punctuation hides a price or a percentage above a break" (before: Marks, after: Marks) {
  percentages = ["20%", "19.9%", "20_%", "10–20%", "%20", "20％"]
  for below in lookalikes {
    for last in [sim.one_of(whole_prices)[..], sim.one_of(other_prices), sim.one_of(percentages)] {
      expect keeps_break("buy now{punctuation(before)}{last}{punctuation(after)}", below)
    }
  }
}

test "a price is joined to a multiple below it only in lower case, and a percentage never is" {
  for word in multiple_words.words() {
    lower = word.lower_ascii()
    for price in ["£5", "5€", "EUR 5", "£1 299", "£5 thousand"] {
      expect not keeps_break(price, "{lower} prize")
      expect keeps_break(price, lower.upper_ascii())
      expect keeps_break(price, lower[..1].upper_ascii() + lower[1..])
    }

    expect keeps_break("Save 20%", lower) and not keeps_break("Only 5", lower.upper_ascii())
  }
}

test "a price that's joined across one break is whole above the next" {
  for price in ["£\n5", "5\n€", "5\nEUR", "£5\nmillion", "5\nmillion\n€"] {
    for below in lookalikes { expect keeps_break(price, below) }
  }
}

test "no price runs across a break below a whole one" {
  expect keeps_break("£ 499", "£\n429") and not keeps_break("£ 499\n£", "429")
}

// Above a number.

test "a line break between any price and a number is kept" {
  space = each(" ", "\u{a0}", "")
  for price in known_prices {
    for below in ["100 stores", "9-18", "429 €"] {
      expect keeps_break("now {price.replace("_", space)}", below)
    }
  }
}

test "a line break above any price is kept, whatever ends the line before it" {
  space = each(" ", "\u{a0}", "")
  for price in known_prices {
    if price.starts_with(".") { continue }  // It begins with neither a digit nor a currency.
    for above in ["Phone 15", "499 €", "TRY", "win a million"] {
      expect keeps_break(above, "{price.replace("_", space)} today")
    }
  }
}

test "a line break is kept beside a price that has a country or a code too" {
  expect keeps_break(each("15", "499 €"), each("CAD $5", "CAD $ 5", "US $5", "U.S.$5"))
  expect keeps_break(each("5 US $", "5 U.S.$", "5 million US $"), "100 stores")
}

test "a line break shows that a country or two digits aren't part of the price" {
  text = letters.letters_of(
    each("Made in the US\n$49", "$49\nUS only", "May 31\n€20 off", "5\u{a0}euros\n30 days")
  )
  expect join_gaps(text) == text
}

test "the last price of a range has its own amount" {
  expect keeps_break(each("5–10 €", "5 €–10 €", "5€-10€", "499 €/429 €"), "100 stores")
}

// Inside a price.

test "a price isn't split even by the copywriter's own line break" {
  expect join_gaps(letters.letters_of("5\n€")) == [:fixed('5'), :fixed(' '), :fixed('€')]
}

test "a symbol with no amount of its own is joined to the digits below it" {
  leads = ["", "Only ", "2 for ", "May 5. ", "15 (", "just...", "Save 20% ", "Sale\n", "2/"]
  prices = ["£9 ", "£9\n", "9€ ", "9 € ", "£5–", "£ 5-", "5 €/"]
  for lead in leads[..] + prices {
    for symbol in ["£", "€", "US$", "US $", "U.S.$"] { expect not keeps_break(lead + symbol, "5") }
  }
}

test "a symbol has the amount on the line above it, if the two are joined" {
  expect not keeps_break("499", "€\n429") and keeps_break("499\n€", "429")
  expect keeps_break("15", "US $\n799") and not keeps_break("15\nUS $", "799")
}

test "a currency with no number after it is joined to the amount above it" {
  for currency in "{on_either_side} {only_after}".words() {
    for rest in ["", " for 2", "/m2", ", 3 days only"] {
      expect not keeps_break("only 5", "{currency}{rest}")
    }
  }

  expect not keeps_break("only 5", each("€. 3 days only", "pounds 50"))
}

test "an amount with no currency yet is joined to one below it, whatever comes earlier" {
  for lead in ["", "was £599, now ", "£599\n", "599 €\n", "EUR\n", "20% off: ", "c."] {
    for amount in amounts.words().filter(amount => amount != ".99") {
      for below in ["€", "EUR", "euros", "Euro-style", "Million"] {
        expect not keeps_break(lead + amount, below)
      }
    }
  }
}

test "a second amount is joined to the currency that the first one has too" {
  (above, below) = each(("1 499 € 1 429", "€"), ("5€–10", "€ each"), ("499 EUR 429", "EUR"))
  expect not keeps_break(above, below)
}
