// Finds prices that are written with spaces, such as "1 299 kr", and puts each on one line. A gap
// inside a price is *joined*: it becomes a space at which no line breaks. A forced break that isn't
// joined is *kept*.
part forced_breaks, longer_prices, price_rules, proofs/prices

import unicode
import ./letters { Letter, text_of }

// These count only in capitals, since some of them are also words. A few more are left out, so that
// "TOP 10" and "ALL 5" aren't prices.
const currency_codes = set_of("""
  AED AFN ANG AOA ARS AUD AWG AZN BBD BDT BGN BHD BIF BMD BND BRL BSD BTN BWP BYN BZD CAD CDF CHF
  CLP CNY COP CRC CVE CZK DJF DKK DOP DZD EGP ERN ETB EUR FJD FKP GBP GHS GIP GMD GNF GTQ GYD HKD
  HNL HTG HUF IDR ILS INR IQD IRR ISK JMD JOD JPY KES KGS KHR KMF KPW KRW KWD KYD KZT LAK LBP LKR
  LRD LSL LYD MAD MDL MGA MKD MMK MNT MRU MUR MVR MWK MXN MYR MZN NAD NGN NIO NOK NPR NZD OMR PAB
  PEN PGK PHP PKR PLN PYG QAR RON RSD RUB RWF SAR SBD SCR SDG SEK SGD SHP SLE SRD SSP STN SVC SYP
  SZL THB TJS TMT TND TRY TTD TWD TZS UAH UGX USD UYU UZS VES VND VUV WST XAF XCD XOF XPF YER ZAR
  ZMW ZWL R RM TL
  """)

// A word that's listed with a full stop may also be written without it.
const abbreviations = set_of("chf eur gbp usd kr. fr. rs. rp. zł kč ft lei лв. грн руб.")

// These only follow an amount.
const units = set_of("""
  p pence pound pounds c ct cent cents dollar dollars euro euros franc francs krona kronor krone
  kroner peso pesos rand rupee rupees yen yuan
  """)

const multiples = set_of("""
  thousand million millions millionen billion trillion bn mio. mrd. lakh lakhs crore crores
  """)

fn set_of(words: Str) -> Set<Text> {
  Set.of("{words} {words.replace(".", "")}".words().map(word => "{word}"))
}

type Kind = space | digit | symbol | cased_letter | uncased_letter | end_of_clause | other

fn kind_of(letter: Letter) -> Kind {
  char = letter.char()
  if char.is_space() { return :space }
  if char is '.' | ',' | ';' | ':' | '!' | '?' { return :end_of_clause }

  match unicode.category(char) {
    :decimal_number => :digit
    :currency_symbol => :symbol
    :uppercase_letter | :lowercase_letter | :titlecase_letter => :cased_letter
    :modifier_letter | :other_letter => :uncased_letter
    else => :other
  }
}

fn is_visible(letter: Letter) -> Bool { kind_of(letter) is not :space }

fn is_digit(letter: Letter) -> Bool { kind_of(letter) is :digit }

fn is_symbol(letter: Letter) -> Bool { kind_of(letter) is :symbol }

fn is_in_word(letter: Letter) -> Bool {
  kind_of(letter) is :symbol | :cased_letter | :uncased_letter
}

// Every listed name has upper and lower case. A script that has none may touch it, as in "USD부터".
fn is_in_name(letter: Letter) -> Bool { kind_of(letter) is :cased_letter }

fn leading(text: [Letter], belongs: fn(Letter) -> Bool) -> [Letter] {
  text[..text.find_where(letter => not belongs(letter)) else text.size]
}

fn trailing(text: [Letter], belongs: fn(Letter) -> Bool) -> [Letter] {
  text[(text.find_last_where(letter => not belongs(letter)) else -1) + 1..]
}

// The name that a word ends with, and its full stop if it has one: the "kr." in "just...kr.".
fn final_name(word: [Letter]) -> [Letter] {
  end = if word.last()?.char() == '.' { word.size - 1 } else { word.size }
  word[end - trailing(word[..end], is_in_name).size..]
}

fn is_currency(name: [Letter]) -> Bool {
  if name.is_empty() { return false }

  written = text_of(name)
  currency_codes.has(written) or abbreviations.has(unicode.lower(written))
}

fn is_code(name: [Letter]) -> Bool {
  is_currency(name) and currency_codes.has(text_of(name).upper_ascii())
}

fn is_unit(name: [Letter]) -> Bool { units.has(text_of(name).lower_ascii()) }

// These signs run on into the next word, as in "500 円から".
fn is_unit_sign(letter: Letter) -> Bool { letter.char() is '円' | '元' | '원' }

fn starts_with_unit_sign(word: [Letter]) -> Bool {
  word.first() is some(first) and is_unit_sign(first)
}

fn is_multiple(name: [Letter]) -> Bool { multiples.has(text_of(name).lower_ascii()) }

// As in "£ 5" or "(EUR 5)".
fn is_currency_then_amount(first: [Letter], second: [Letter]) -> Bool {
  claim if result { not is_at(first, first.size - 1, is_digit) }

  if not second.any(is_digit) { return false }

  // An amount that has its own symbol can still take a code: "CAD $5", but not "6 ft £49".
  name = final_name(first)
  if is_symbol(second[0]) { return is_code(name) }
  trailing(first, is_in_word).any(is_symbol) or is_currency(name)
}

fn ends_clause(word: [Letter]) -> Bool {
  word.last() is some(last) and kind_of(last) is :end_of_clause
}

// The last word of an amount, such as "5", "5,-" or "million". In "May 5. Euros welcome", it ends
// the sentence instead.
fn ends_amount(word: [Letter]) -> Bool {
  (word.any(is_digit) and not ends_clause(word)) or is_multiple(final_name(word))
}

// As in "5 €", "5,- kr/month", "£5 million" or "million euros".
fn is_amount_then_currency(first: [Letter], second: [Letter]) -> Bool {
  claim if result { not is_at(second, 0, is_digit) }

  if not ends_amount(first) { return false }

  // In "2 £5 vouchers", the symbol belongs to the second number.
  word = leading(second, is_in_word)
  if second.get(word.size) is some(next) and is_digit(next) { return false }
  if word.any(is_symbol) or starts_with_unit_sign(second) { return true }

  name = leading(second, is_in_name)
  is_currency(name) or is_unit(name) or is_multiple(name)
}

// As in "1 299,00".
fn is_grouped_number(first: [Letter], second: [Letter]) -> Bool {
  1 <= trailing(first, is_digit).size <= 3 and leading(second, is_digit).size == 3
}

fn word_before(text: [Letter], gap: Size) -> [Letter] { trailing(text[..gap], is_visible) }

fn word_after(text: [Letter], gap: Size) -> [Letter] { leading(text[gap + 1..], is_visible) }

fn is_in_price_cell(letter: Letter) -> Bool { letter is :priced(_) }

// A price column's cell may have no amount, as in one called "price currency".
fn ends_with_cell_amount(text: [Letter]) -> Bool {
  claim result == any at, letter in text {
    is_digit(letter) and every later in at..text.size { text[later] is :priced(_) }
  }

  trailing(text, is_in_price_cell).any(is_digit)
}

fn starts_with_cell_amount(text: [Letter]) -> Bool {
  claim result == any at, letter in text {
    is_digit(letter) and every earlier in 0..=at { text[earlier] is :priced(_) }
  }

  leading(text, is_in_price_cell).any(is_digit)
}

fn is_inside_price(text: [Letter], gap: Size) -> Bool {
  // A price is never run into another number at a cell's edge or a break that must be kept, since
  // it would read as a different price.
  spec is_edge = is_between_amounts(text, gap) or must_keep_break(text, gap)
  claim if is_edge { not result }

  // A break above a number is kept, unless it parts a bare symbol from its amount.
  claim if is_above_number(text, gap) and result {
    is_after_symbol(text, gap) and not is_after_amount_and_symbol(text, gap)
  }

  // A break below a percentage is kept. So is one below a whole price, unless "million" follows.
  claim if is_below_percentage(text, gap) { not result }
  claim if is_below_symbol_price(text, gap) and not is_before_lower_case_multiple(text, gap) {
    not result
  }

  // Anywhere else, these are prices.
  claim if is_after_symbol(text, gap) { result or is_edge }
  claim if is_before_symbol(text, gap) { result or is_edge }
  claim if is_between_groups(text, gap) { result or is_edge }
  claim every start in 0..gap {
    if is_after_name(text, start, gap) { result or is_edge }
  }

  claim every end in gap + 2..=text.size {
    if is_before_name(text, gap, end) { result or is_edge }
  }

  // "£5" is joined to "million", even across a forced break.
  claim if is_between_price_and_multiple(text, gap) { result }

  // Ordinary words are free to break.
  claim if result {
    may_be_price(word_before(text, gap), word_after(text, gap))
      or (text[gap] is :space | :cell_space
        and may_be_in_longer_price(word_before(text, gap), word_after(text, gap)))
  }

  if must_keep_break(text, gap) { return false }

  proof name_ends_its_word(text, gap)
  proof multiple_starts_its_word(text, gap)
  sides = Sides.of(text, gap)
  Sides { first, second, .. } = sides
  is_space = text[gap] is :space | :cell_space
  leads = is_currency_then_amount(first, second) or (is_space and sides.leads_longer_price())
  continues =
    is_amount_then_currency(first, second) or (is_space and sides.continues_longer_price())
  match (ends_with_cell_amount(text[..gap]), starts_with_cell_amount(text[gap + 1..])) {
    (true, true) => false
    (true, false) => continues
    (false, true) => leads
    (false, false) => leads or continues or is_grouped_number(first, second)
  }
}

// The text reads the same. Each gap inside a price is joined, and no other is.
pub spec fn are_joined(before: [Letter], after: [Letter]) -> Bool {
  after.size == before.size and every at in 0..before.size { is_settled(before, after, at) }
}

// A gap is judged once those before it are settled, so that the line above a break is a final one.
spec fn is_settled(before: [Letter], after: [Letter], at: Int) -> Bool {
  require 0 <= at < before.size, after.size == before.size

  is_joined = before[at].is_gap() and is_inside_price(after[..at] + before[at..], at)
  after[at] == if is_joined { Letter.fixed(' ') } else { before[at] }
}

pub fn join_gaps(text: [Letter]) -> List<Letter> {
  claim are_joined(text, result)

  var settled = copy text[..]
  for at, letter in text {
    invariant settled.size == text.size and settled == settled[..at] + text[at..]
    invariant every done in 0..at { is_settled(text, settled, done) }

    if letter.is_gap() and is_inside_price(settled, at) { settled[at] = :fixed(' ') }
  }

  settled
}
