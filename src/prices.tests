import sim

// Each _ in `marked` is a space that has to be joined, and no other may be.
fn expect_joined(marked: Str) {
  joined = join_gaps(letters.letters_of(marked.replace("_", " ")))
  expect Text.from_chars(joined.map(letter => if letter == :fixed(' ') {
    '_'
  } else {
    letter.char()
  })) == marked
}

test "a currency stays with its amount, on either side" {
  expect_joined(
    each(
      "only £_5 today",
      "only 19,99_€ today",
      "was (EUR_20) then",
      "from/US$_20 now",
      "kun kr._49 nu",
      "nur 5,-_€/Monat mehr",
      "just 50_pence.",
      "JUST 5_POUNDS!",
      "за 500_руб. сегодня",
    )
  )
}

test "a large amount stays in one piece" {
  expect_joined(
    each("nu 1_299_000,00_kr. hos oss", "win £5_million now", "win 5_million_euros now")
  )
}

test "the words around a price are free to break" {
  expect_joined(
    each(
      "try 3 sofas for £5 each",
      "get 2 £5 vouchers",
      "for 5_€. 3 days only",
      "since 1999 500 stores",
      "ends May 5. Euros welcome",
      "",
      " ",
    )
  )
}

test "a price isn't split even by the copywriter's own line break" {
  expect join_gaps(letters.letters_of("5\n€")) == [:fixed('5'), :fixed(' '), :fixed('€')]
}

test "a number that might belong to a price stays with it" {
  expect_joined(each("nur 5_€_3 Tage", "only £5_100 stores"))
}

test "a price that starts with its symbol doesn't take another currency" {
  expect_joined(each("tree, 6_ft £49", "499_€ £429"))
}

test "a price keeps its country, its cents and its less common words" {
  expect_joined(each("only US_$5", "5_US_dollars", "19_€99", "5_pounds_50", "KWD_5", "Rs_5_lakhs"))
}

test "a full stop before a currency doesn't hide it" {
  expect_joined(each("just...£_5", "now.£_5", "U.S.$_5", "just...EUR_5", "nu.kr._49"))
}

test "an abbreviation is known with or without its full stop" {
  expect_joined(each("nur Fr_5", "hanya Rp._5000", "nur 5_Mio_€", "nur 5_Mio._€", "nur 1,5Mio._€"))
}

test "a currency is known beside a script that puts no space there" {
  expect_joined(each("5,000_원부터", "500_円から", "5_USD부터", "仅售CNY_5"))
}

// These are written out again, so that a currency can't leave the program's lists unnoticed.
const on_either_side = """
  £ € $ ¥ ₹ ₩ ₪ ₺ ₽ ¢ US$ R$ $US
  AED ARS AUD BGN BRL CAD CHF CLP CNY COP CZK DKK EGP EUR GBP HKD HUF IDR ILS INR ISK JPY KES KRW
  MAD MXN MYR NGN NOK NZD PEN PHP PKR PLN QAR RON RSD RUB SAR SEK SGD THB TRY TWD UAH USD VND ZAR
  AFN ANG AOA AWG AZN BBD BDT BHD BIF BMD BND BSD BTN BWP BYN BZD CDF CRC CVE DJF DOP DZD ERN ETB
  FJD FKP GHS GIP GMD GNF GTQ GYD HNL HTG IQD IRR JMD JOD KGS KHR KMF KPW KWD KYD KZT LAK LBP LKR
  LRD LSL LYD MDL MGA MKD MMK MNT MRU MUR MVR MWK MZN NAD NIO NPR OMR PAB PGK PYG RWF SBD SCR SDG
  SHP SLE SRD SSP STN SVC SYP SZL TJS TMT TND TTD TZS UGX UYU UZS VES VUV WST XAF XCD XOF XPF YER
  ZMW ZWL
  R RM TL chf Eur gbp usd kr Kr. Fr Fr. Rs Rs. Rp Rp. zł Kč Ft lei лв лв. грн руб руб.
  """

const only_after = """
  p pence pound POUNDS c ct cent cents dollar Dollars euro euros franc francs krona kronor krone
  kroner peso pesos rand rupee rupees yen yuan 円 元 원 thousand million billion bn Mio. Mrd. lakh crore
  trillion millions Millionen lakhs crores
  """

const amounts = "5 19,99 .99 5,- 5.– ٥ 1_299 12_500_000,00 5_million 2_Mio. 2_Mrd 3_crore"

// Each amount with each currency, on each side where it can stand.
fn all_prices() -> List<Text> {
  amounts.words().list().flat_map(amount => {
    on_either_side.words().map(currency => "{currency}_{amount}")
      + "{on_either_side} {only_after}".words().map(currency => "{amount}_{currency}")
  })
}

const known_prices: List<Text> = all_prices()

test "every kind of price is joined, and the words beside it aren't" {
  for price in known_prices {
    for (before, after) in [("only ", " today"), ("", ""), ("it's just...", "...and more")] {
      expect_joined("{before}{price}{after}")
    }
  }
}

// A code is different, since "CAD $5" is one price.
test "any price without a code is free of a second one that starts with a symbol" {
  for price in known_prices {
    if price.split('_').any(word => currency_codes.has(word.upper_ascii())) { continue }
    for next in ["£49", "$1_299", "€4.99"] { expect_joined("{price} {next}") }
  }
}

test "a code stays with a price that has a symbol too" {
  expect_joined(each("CAD_$5", "usd_$5", "R_$5", "$5_CAD"))
}

test "a price stays with the country of its currency, wherever that's written" {
  for country in "US U.S. CA CAN AU NZ HK SG MX NT".words() {
    for shape in ["#_$5", "#_$_5", "5_#_$", "5_$_#", "$5_#", "5_#_dollars", "5_million_#_dollars"] {
      price = shape.replace("#", country)
      expect_joined("only {price} today, or...{price}, or ({price})")
    }
  }

  names =
    "American Australian British Canadian Danish Indian Japanese MEXICAN Norwegian Swedish Swiss"
  for country in names.words() { expect_joined("only 1_299_{country}_francs today") }
  for price in ["5_$_CAD", "5_dollars_US"] { expect_joined("only {price} today") }
}

test "a price stays with its cents" {
  for cents in 0..100 {
    for start in ["19_€", "1_299_€", "19_€_", "19€_", "19_euros_", "5_pounds_"] {
      expect_joined("only {start}{cents.zero_pad(2)}* today")
    }
  }
}

test "a country or a number that's no part of the price is free to break" {
  expect_joined(
    each(
      "in 50 US states",
      "CALL US 24 hours",
      "give us $5",
      "for $5. US only",
      "€59 €49",
      "2 €100 vouchers",
      "see p 12",
    )
  )
}

test "a line break shows that a country or two digits aren't part of the price" {
  text = letters.letters_of(
    each("Made in the US\n$49", "$49\nUS only", "May 31\n€20 off", "5\u{a0}euros\n30 days")
  )
  expect join_gaps(text) == text
}

fn keeps_break(above: Str, below: Str) -> Bool {
  text = letters.letters_of("{above}\n{below}".replace("_", " "))
  join_gaps(text)[above.char_count()] is :line_break
}

test "a line break between any price and a number is kept" {
  space = each(" ", "\u{a0}", "")
  for price in known_prices {
    for below in ["100 stores", "9-18", "429 €"] {
      expect keeps_break("now {price.replace("_", space)}", below)
    }
  }
}

test "a line break above any price is kept, whatever ends the line before it" {
  space = each(" ", "\u{a0}", "")
  for price in known_prices {
    if price.starts_with(".") { continue }  // It begins with neither a digit nor a currency.
    for above in ["Phone 15", "499 €", "TRY", "win a million"] {
      expect keeps_break(above, "{price.replace("_", space)} today")
    }
  }
}

test "a line break is kept beside a price that has a country or a code too" {
  expect keeps_break(each("15", "499 €"), each("CAD $5", "CAD $ 5", "US $5", "U.S.$5"))
  expect keeps_break(each("5 US $", "5 U.S.$", "5 million US $"), "100 stores")
}

test "the last price of a range has its own amount" {
  expect keeps_break(each("5–10 €", "5 €–10 €", "5€-10€", "499 €/429 €"), "100 stores")
}

test "a symbol with no amount of its own is joined to the digits below it" {
  leads = ["", "Only ", "2 for ", "May 5. ", "15 (", "just...", "Save 20% ", "Sale\n", "2/"]
  prices = ["£9 ", "£9\n", "9€ ", "9 € ", "£5–", "£ 5-", "5 €/"]
  for lead in leads[..] + prices {
    for symbol in ["£", "€", "US$", "US $", "U.S.$"] { expect not keeps_break(lead + symbol, "5") }
  }
}

test "a symbol has the amount on the line above it, if the two are joined" {
  expect not keeps_break("499", "€\n429") and keeps_break("499\n€", "429")
  expect keeps_break("15", "US $\n799") and not keeps_break("15\nUS $", "799")
}

test "a currency with no number after it is joined to the amount above it" {
  for currency in "{on_either_side} {only_after}".words() {
    for rest in ["", " for 2", "/m2", ", 3 days only"] {
      expect not keeps_break("only 5", "{currency}{rest}")
    }
  }

  expect not keeps_break("only 5", each("€. 3 days only", "pounds 50"))
}

const marks: List<Char> = `.,:;!?-–—…/\()[]*†"'“”«»¿¡~+=&#•`.char_list()
type Marks = List<u8> where 1 <= it.size <= 3

fn punctuation(choices: Marks) -> Text {
  Text.from_chars(choices.map(choice => marks[choice % marks.size]))
}

test "no punctuation around a price hides it" (before: Marks, after: Marks) {
  for _ in 0..20 {
    price = known_prices[Sim.below(known_prices.size)]
    expect_joined("buy now{punctuation(before)}{price}{punctuation(after)}this week")
  }
}

// Each of these would continue some price, if it came after a space.
const lookalikes: List<Text> = [
  "Millions sold", "Thousand Oaks", "MILLION", "P&P included", "TRY IT TODAY", "Pound Lane",
  "euros welcome", "£ savers", "円から", "PS5 included", "-20% today", "(24 months)",
]

// The rest of the known prices end in a word such as "million", and have no currency yet.
const multiple_words =
  "thousand million billion bn Mio. Mrd. lakh crore trillion millions Millionen lakhs crores"

fn lacks_currency(price: Str) -> Bool {
  multiple_words.words().any(word => price.ends_with("_{word}"))
    and not on_either_side.words().any(currency => price.starts_with("{currency}_"))
}

const other_prices: List<Text> = [
  "£499", "499€", "50p", "EUR499", "kr.49", "500円", "£5m", "£1_299", "£5_million", "US_$5",
  "5_US_$", "$5_CAD", "5_$_CAD", "CAD_$5", "19_€99", "19_€_99", "5_pounds_50", "£5–10", "5–10_€",
  "2/£5", "£499/month", "499_€/m2", "499_kr/m2", "15_€_799",
]

const whole_prices: List<Text> =
  known_prices.filter(price => not lacks_currency(price)) + other_prices

test "a line break below any whole price is kept, whatever the next line starts with" {
  space = each(" ", "\u{a0}")
  for price in whole_prices {
    for below in lookalikes { expect keeps_break("now {price.replace("_", space)}", below) }
  }
}

test "no punctuation hides a price or a percentage above a break" (before: Marks, after: Marks) {
  percentages = ["20%", "19.9%", "20_%", "10–20%", "%20", "20％"]
  for below in lookalikes {
    for last in [sim.one_of(whole_prices)[..], sim.one_of(other_prices), sim.one_of(percentages)] {
      expect keeps_break("buy now{punctuation(before)}{last}{punctuation(after)}", below)
    }
  }
}

test "a price is joined to a multiple below it only in lower case, and a percentage never is" {
  for word in multiple_words.words() {
    lower = word.lower_ascii()
    for price in ["£5", "5€", "EUR 5", "£1 299", "£5 thousand"] {
      expect not keeps_break(price, "{lower} prize")
      expect keeps_break(price, lower.upper_ascii())
      expect keeps_break(price, lower[..1].upper_ascii() + lower[1..])
    }

    expect keeps_break("Save 20%", lower) and not keeps_break("Only 5", lower.upper_ascii())
  }
}

test "an amount with no currency yet is joined to one below it, whatever comes earlier" {
  for lead in ["", "was £599, now ", "£599\n", "599 €\n", "EUR\n", "20% off: ", "c."] {
    for amount in amounts.words().filter(amount => amount != ".99") {
      for below in ["€", "EUR", "euros", "Euro-style", "Million"] {
        expect not keeps_break(lead + amount, below)
      }
    }
  }
}

test "a second amount is joined to the currency that the first one has too" {
  (above, below) = each(("1 499 € 1 429", "€"), ("5€–10", "€ each"), ("499 EUR 429", "EUR"))
  expect not keeps_break(above, below)
}

test "a price that's joined across one break is whole above the next" {
  for price in ["£\n5", "5\n€", "5\nEUR", "£5\nmillion", "5\nmillion\n€"] {
    for below in lookalikes { expect keeps_break(price, below) }
  }
}

test "no price runs across a break below a whole one" {
  expect keeps_break("£ 499", "£\n429") and not keeps_break("£ 499\n£", "429")
}
