// Finds prices that are written with spaces, such as "1 299 kr", and keeps each on one line.
import unicode
import ./letters { Letter, text_of }

// These count only in capitals, since some of them are also words.
const currency_codes = set_of("""
  AED ARS AUD BGN BRL CAD CHF CLP CNY COP CZK DKK EGP EUR GBP HKD HUF IDR ILS INR ISK JPY KES KRW
  MAD MXN MYR NGN NOK NZD PEN PHP PKR PLN QAR RON RSD RUB SAR SEK SGD THB TRY TWD UAH USD VND ZAR
  R RM
  """)

// A word that's listed with a full stop may also be written without it.
const abbreviations = set_of("chf eur gbp usd kr. fr. rs. rp. zł kč ft lei лв. грн руб.")

// These only follow an amount.
const units = set_of("""
  p pence pound pounds c ct cent cents dollar dollars euro euros franc francs krona kronor krone
  kroner peso pesos rand rupee rupees yen yuan
  """)

const multiples = set_of("thousand million billion bn mio. mrd. lakh crore")

fn set_of(words: Str) -> Set<Text> {
  Set.of("{words} {words.replace(".", "")}".words().map(word => "{word}"))
}

fn is_digit(letter: Letter) -> Bool { letter is :fixed(char) and unicode.is_digit(char) }

fn is_symbol(letter: Letter) -> Bool {
  letter is :fixed(char) and unicode.category(char) is :currency_symbol
}

fn is_in_word(letter: Letter) -> Bool { is_symbol(letter) or unicode.is_letter(letter.char()) }

// Every listed name has upper and lower case. A script that has none may touch it, as in "USD부터".
fn is_in_name(letter: Letter) -> Bool {
  unicode.is_upper(letter.char()) or unicode.is_lower(letter.char())
}

fn leading(text: [Letter], belongs: fn(Letter) -> Bool) -> [Letter] {
  text[..text.find_where(letter => not belongs(letter)) else text.size]
}

fn trailing(text: [Letter], belongs: fn(Letter) -> Bool) -> [Letter] {
  text[(text.find_last_where(letter => not belongs(letter)) else -1) + 1..]
}

// The name that a word ends with, and its full stop if it has one: the "kr." in "just...kr.".
fn last_name(word: [Letter]) -> Text {
  end = if word.last() is some(:fixed('.')) { word.size - 1 } else { word.size }
  text_of(word[end - trailing(word[..end], is_in_name).size..])
}

fn is_currency(name: Str) -> Bool {
  currency_codes.has(name) or abbreviations.has(unicode.lower(name))
}

// As in "£ 5" or "(EUR 5)".
fn is_currency_then_amount(first: [Letter], second: [Letter]) -> Bool {
  second.any(is_digit)
    and (trailing(first, is_in_word).any(is_symbol) or is_currency(last_name(first)))
}

// The last word of an amount, such as "5", "5,-" or "million". In "May 5. Euros welcome", it ends
// the sentence instead.
fn ends_amount(word: [Letter]) -> Bool {
  (word.any(is_digit) and word.last() is not some(:fixed('.' | ',' | ';' | ':' | '!' | '?')))
    or multiples.has(last_name(word).lower_ascii())
}

// As in "5 €", "5,- kr/month", "£5 million" or "million euros".
fn is_amount_then_currency(first: [Letter], second: [Letter]) -> Bool {
  if not ends_amount(first) { return false }

  // In "2 £5 vouchers", the symbol belongs to the second number.
  word = leading(second, is_in_word)
  if second.get(word.size) is some(next) and is_digit(next) { return false }
  if word.any(is_symbol) or word.first() is some(:fixed('円' | '元' | '원')) { return true }

  name = text_of(leading(word, is_in_name))
  is_currency(name) or units.has(name.lower_ascii()) or multiples.has(name.lower_ascii())
}

// As in "1 299,00".
fn is_grouped_number(first: [Letter], second: [Letter]) -> Bool {
  1 <= trailing(first, is_digit).size <= 3 and leading(second, is_digit).size == 3
}

fn is_visible(letter: Letter) -> Bool { not letter.char().is_space() }

fn is_inside_price(text: [Letter], gap: Size) -> Bool {
  (first, second) = (trailing(text[..gap], is_visible), leading(text[gap + 1..], is_visible))
  is_grouped_number(first, second)
    or is_currency_then_amount(first, second)
    or is_amount_then_currency(first, second)
}

// The text reads the same, and no line may break where it couldn't before.
pub spec fn only_closes_gaps(before: [Letter], after: [Letter]) -> Bool {
  after.size == before.size and every at, letter in before {
    after[at] == letter or (letter.is_gap() and after[at] == :fixed(' '))
  }
}

pub fn keep_together(text: [Letter]) -> List<Letter> {
  claim only_closes_gaps(text, result)

  List.filled_by(text.size, at => {
    if text[at].is_gap() and is_inside_price(text, at) { Letter.fixed(' ') } else { text[at] }
  })
}
