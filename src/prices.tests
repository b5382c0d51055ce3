import sim

// Each _ in `marked` is a space that has to be joined, and no other may be.
fn expect_joined(marked: Str) {
  joined = join_gaps(letters.letters_of(marked.replace("_", " ")))
  expect Text.from_chars(joined.map(letter => if letter == :fixed(' ') {
    '_'
  } else {
    letter.char()
  })) == marked
}

test "a currency stays with its amount, on either side" {
  expect_joined(
    each(
      "only £_5 today",
      "only 19,99_€ today",
      "was (EUR_20) then",
      "from/US$_20 now",
      "kun kr._49 nu",
      "nur 5,-_€/Monat mehr",
      "just 50_pence.",
      "JUST 5_POUNDS!",
      "за 500_руб. сегодня",
    )
  )
}

test "a large amount stays in one piece" {
  expect_joined(
    each("nu 1_299_000,00_kr. hos oss", "win £5_million now", "win 5_million_euros now")
  )
}

test "the words around a price are free to break" {
  expect_joined(
    each(
      "try 3 sofas for £5 each",
      "get 2 £5 vouchers",
      "for 5_€. 3 days only",
      "since 1999 500 stores",
      "ends May 5. Euros welcome",
      "",
      " ",
    )
  )
}

test "a number that might belong to a price stays with it" {
  expect_joined(each("nur 5_€_3 Tage", "only £5_100 stores"))
}

test "a price that starts with its symbol doesn't take another currency" {
  expect_joined(each("tree, 6_ft £49", "499_€ £429"))
}

test "a price keeps its country, its cents and its less common words" {
  expect_joined(each("only US_$5", "5_US_dollars", "19_€99", "5_pounds_50", "KWD_5", "Rs_5_lakhs"))
}

test "a full stop before a currency doesn't hide it" {
  expect_joined(each("just...£_5", "now.£_5", "U.S.$_5", "just...EUR_5", "nu.kr._49"))
}

test "an abbreviation is known with or without its full stop" {
  expect_joined(each("nur Fr_5", "hanya Rp._5000", "nur 5_Mio_€", "nur 5_Mio._€", "nur 1,5Mio._€"))
}

test "a currency is known beside a script that puts no space there" {
  expect_joined(each("5,000_원부터", "500_円から", "5_USD부터", "仅售CNY_5"))
}

// These are written out again, so that a currency can't leave the program's lists unnoticed.
const on_either_side = """
  £ € $ ¥ ₹ ₩ ₪ ₺ ₽ ¢ US$ R$ $US
  AED ARS AUD BGN BRL CAD CHF CLP CNY COP CZK DKK EGP EUR GBP HKD HUF IDR ILS INR ISK JPY KES KRW
  MAD MXN MYR NGN NOK NZD PEN PHP PKR PLN QAR RON RSD RUB SAR SEK SGD THB TRY TWD UAH USD VND ZAR
  AFN ANG AOA AWG AZN BBD BDT BHD BIF BMD BND BSD BTN BWP BYN BZD CDF CRC CVE DJF DOP DZD ERN ETB
  FJD FKP GHS GIP GMD GNF GTQ GYD HNL HTG IQD IRR JMD JOD KGS KHR KMF KPW KWD KYD KZT LAK LBP LKR
  LRD LSL LYD MDL MGA MKD MMK MNT MRU MUR MVR MWK MZN NAD NIO NPR OMR PAB PGK PYG RWF SBD SCR SDG
  SHP SLE SRD SSP STN SVC SYP SZL TJS TMT TND TTD TZS UGX UYU UZS VES VUV WST XAF XCD XOF XPF YER
  ZMW ZWL
  R RM TL chf Eur gbp usd kr Kr. Fr Fr. Rs Rs. Rp Rp. zł Kč Ft lei лв лв. грн руб руб.
  """

const only_after = """
  p pence pound POUNDS c ct cent cents dollar Dollars euro euros franc francs krona kronor krone
  kroner peso pesos rand rupee rupees yen yuan 円 元 원 thousand million billion bn Mio. Mrd. lakh crore
  trillion millions Millionen lakhs crores
  """

const amounts = "5 19,99 .99 5,- 5.– ٥ 1_299 12_500_000,00 5_million 2_Mio. 2_Mrd 3_crore"

// Each amount with each currency, on each side where it can stand.
fn all_prices() -> List<Text> {
  amounts.words().list().flat_map(amount => {
    on_either_side.words().map(currency => "{currency}_{amount}")
      + "{on_either_side} {only_after}".words().map(currency => "{amount}_{currency}")
  })
}

const known_prices: List<Text> = all_prices()

test "every kind of price is joined, and the words beside it aren't" {
  for price in known_prices {
    for (before, after) in [("only ", " today"), ("", ""), ("it's just...", "...and more")] {
      expect_joined("{before}{price}{after}")
    }
  }
}

// A code is different, since "CAD $5" is one price.
test "any price without a code is free of a second one that starts with a symbol" {
  for price in known_prices {
    if price.split('_').any(word => currency_codes.has(word.upper_ascii())) { continue }
    for next in ["£49", "$1_299", "€4.99"] { expect_joined("{price} {next}") }
  }
}

test "a code stays with a price that has a symbol too" {
  expect_joined(each("CAD_$5", "usd_$5", "R_$5", "$5_CAD"))
}

test "a price stays with the country of its currency, wherever that's written" {
  for country in "US U.S. CA CAN AU NZ HK SG MX NT".words() {
    for shape in ["#_$5", "#_$_5", "5_#_$", "5_$_#", "$5_#", "5_#_dollars", "5_million_#_dollars"] {
      price = shape.replace("#", country)
      expect_joined("only {price} today, or...{price}, or ({price})")
    }
  }

  names =
    "American Australian British Canadian Danish Indian Japanese MEXICAN Norwegian Swedish Swiss"
  for country in names.words() { expect_joined("only 1_299_{country}_francs today") }
  for price in ["5_$_CAD", "5_dollars_US"] { expect_joined("only {price} today") }
}

test "a price stays with its cents" {
  for cents in 0..100 {
    for start in ["19_€", "1_299_€", "19_€_", "19€_", "19_euros_", "5_pounds_"] {
      expect_joined("only {start}{cents.zero_pad(2)}* today")
    }
  }
}

test "a country or a number that's no part of the price is free to break" {
  expect_joined(
    each(
      "in 50 US states",
      "CALL US 24 hours",
      "give us $5",
      "for $5. US only",
      "€59 €49",
      "2 €100 vouchers",
      "see p 12",
    )
  )
}

const marks: List<Char> = `.,:;!?-–—…/\()[]*†"'“”«»¿¡~+=&#•`.char_list()
type Marks = List<u8> where 1 <= it.size <= 3

fn punctuation(choices: Marks) -> Text {
  Text.from_chars(choices.map(choice => marks[choice % marks.size]))
}

test "no punctuation around a price hides it" (before: Marks, after: Marks) {
  for _ in 0..20 {
    price = known_prices[Sim.below(known_prices.size)]
    expect_joined("buy now{punctuation(before)}{price}{punctuation(after)}this week")
  }
}
