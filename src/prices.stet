// Finds prices that are written with spaces, such as "1 299 kr", and keeps each on one line.
import unicode
import ./letters { Letter, text_of }

// These count only in capitals, since some of them are also words.
const currency_codes = set_of("""
  AED ARS AUD BGN BRL CAD CHF CLP CNY COP CZK DKK EGP EUR GBP HKD HUF IDR ILS INR ISK JPY KES KRW
  MAD MXN MYR NGN NOK NZD PEN PHP PKR PLN QAR RON RSD RUB SAR SEK SGD THB TRY TWD UAH USD VND ZAR
  R RM
  """)

const abbreviations = set_of("chf eur gbp usd kr kr. fr. rs rs. rp zł kč ft lei лв. грн руб.")

// These only follow an amount.
const units = set_of("""
  p pence pound pounds c ct cent cents dollar dollars euro euros franc francs krona kronor krone
  kroner peso pesos rand rupee rupees yen yuan 円 元 원
  """)

const multiples = set_of("thousand million billion bn mio. mrd. lakh crore")

fn set_of(words: Str) -> Set<Text> { Set.of(words.words().map(word => "{word}")) }

fn has_digit(word: Str) -> Bool { word.chars.any(unicode.is_digit) }

fn is_symbol(char: Char) -> Bool { unicode.category(char) is :currency_symbol }

fn is_in_currency(char: Char) -> Bool { unicode.is_letter(char) or is_symbol(char) }

fn is_currency(word: Str) -> Bool {
  (word.chars.any(is_symbol) and word.chars.all(is_in_currency))
    or currency_codes.has(word)
    or abbreviations.has(unicode.lower(word))
}

// As in "£ 5" or "(EUR 5)".
fn is_currency_then_amount(first: Str, second: Str) -> Bool {
  has_digit(second)
    and is_currency(
      unicode.split_suffix_where(first, char => is_in_currency(char) or char == '.').1
    )
}

// As in "5 €", "5,- kr/month", "£5 million" or "million euros".
fn is_amount_then_currency(first: Str, second: Str) -> Bool {
  if not has_digit(first) and not multiples.has(first.lower_ascii()) { return false }
  if has_digit(first) and first.bytes.last() is some('.' | ',' | ';' | ':' | '!' | '?') {
    return false
  }

  // In "2 £5 vouchers", the symbol belongs to the second number.
  (word, rest) = unicode.split_prefix_where(second, is_in_currency)
  if has_digit(rest.first_chars(1)) { return false }

  name = unicode.lower(word)
  is_currency(word)
    or units.has(name)
    or multiples.has(name)
    or abbreviations.has("{name}.")
    or multiples.has("{name}.")
}

// As in "1 299,00".
fn is_grouped_number(first: Str, second: Str) -> Bool {
  1 <= unicode.split_suffix_where(first, unicode.is_digit).1.char_count() <= 3
    and unicode.split_prefix_where(second, unicode.is_digit).0.char_count() == 3
}

fn is_inside_price(text: [Letter], gap: Size) -> Bool {
  (before, after) = (text[..gap], text[gap + 1..])
  start = (before.find_last_where(letter => letter.char().is_space()) else -1) + 1
  end = after.find_where(letter => letter.char().is_space()) else after.size
  (first, second) = (text_of(before[start..]), text_of(after[..end]))

  is_grouped_number(first, second)
    or is_currency_then_amount(first, second)
    or is_amount_then_currency(first, second)
}

// The text reads the same, and no line may break where it couldn't before.
pub spec fn only_closes_gaps(before: [Letter], after: [Letter]) -> Bool {
  after.size == before.size and every at, letter in before {
    after[at] == letter or (letter.is_gap() and after[at] == :fixed(' '))
  }
}

pub fn keep_together(text: [Letter]) -> List<Letter> {
  claim only_closes_gaps(text, result)

  List.filled_by(text.size, at => {
    if text[at].is_gap() and is_inside_price(text, at) { Letter.fixed(' ') } else { text[at] }
  })
}
