// Which forced breaks are kept where a space would be joined. "£5" above "100 stores", or "£499"
// above "Millions sold", would read as another price on one line.
part of prices

// Any other break is still kept, unless `is_inside_price` finds a price across it.
fn must_keep_break(text: [Letter], gap: Size) -> Bool {
  // A break below a percentage must be kept. So must one below a price, unless "million" follows.
  claim if is_below_percentage(text, gap) { result }
  claim if is_below_symbol_price(text, gap) and not is_before_lower_case_multiple(text, gap) {
    result
  }

  claim if is_between_price_and_multiple(text, gap) { not result }

  // So must one above a number, unless it parts a bare symbol from its amount.
  claim if is_above_number(text, gap) and not is_after_symbol(text, gap) { result }
  claim if is_above_number(text, gap) and is_after_amount_and_symbol(text, gap) { result }
  claim if is_after_symbol(text, gap) and is_after_bare_symbol(text, gap) { not result }

  // That leaves out every space, and a break between plain figures and a line that has no number.
  claim if result {
    text[gap] is :line_break
      and (has_number_on_first_line(text[gap + 1..]) or not is_after_figures(text, gap))
  }

  if text[gap] is not :line_break { return false }

  (above, below) = (text[..gap], text[gap + 1..])
  if ends_with_percentage(above) { return true }
  if not starts_with_lower_case_multiple(below) and ends_with_whole_price(above, below) {
    return true
  }

  if starts_with_digit(below) { not ends_with_bare_symbol(above) } else { starts_with_price(below) }
}

// How the text above a break ends.

// As in "20%" or "(10–20%)".
fn ends_with_percentage(text: [Letter]) -> Bool {
  claim if is_after_percentage(text, text.size) { result }
  claim if is_after_symbol_and_amount(text, text.size) { not result }

  figure = trailing(text, letter => is_visible(letter) and not is_in_word(letter))
  figure.any(is_digit) and figure.any(is_percent_sign)
}

fn is_percent_sign(letter: Letter) -> Bool { letter.char() is '%' | '％' | '٪' }

// As in "£499", "499 €" or "EUR 499". The price is all that's held together at the end of the line,
// so that it takes in a whole cell.
fn ends_with_whole_price(above: [Letter], below: [Letter]) -> Bool {
  spec end = above.size
  claim if is_after_symbol_and_amount(above, end) or is_after_amount_and_symbol(above, end) {
    result
  }

  claim if is_after_bare_symbol(above, end) or is_after_figures(above, end) { not result }

  if above.last_items(1).any(is_symbol) { return not ends_with_bare_symbol(above) }

  price = trailing(above, letter => not letter.is_gap())
  has_amount_and_currency(price) and not awaits_currency(price, below)
}

fn has_amount_and_currency(price: [Letter]) -> Bool {
  claim if price.any(is_digit) and price.any(is_symbol) { result }

  amount = price.find_where(is_digit) else return false
  price.any(is_in_word)
    and (price.any(letter => is_symbol(letter) or is_unit_sign(letter))
      or has_name(price, is_currency)
      or has_name(price[amount..], is_unit))
}

fn has_name(text: [Letter], is_listed: fn([Letter]) -> Bool) -> Bool {
  text.split_where(letter => not is_in_name(letter)).any(name => is_listed(name))
}

// In "499 € 429" or "5€–10" above "€", the second amount is still waiting for its currency.
fn awaits_currency(price: [Letter], below: [Letter]) -> Bool {
  first = leading(price, letter => not is_in_word(letter))
  currency = leading(price[first.size..], is_in_word)
  second = price[first.size + currency.size..]
  first.any(is_digit)
    and second.last_items(1).any(is_digit)
    and not (starts_with_digit(second) or second.any(is_in_word))
    and text_of(currency) == text_of(leading(below, is_in_word))
}

// As in "Only £", but not "499 €" or "5 US $".
fn ends_with_bare_symbol(text: [Letter]) -> Bool {
  spec end = text.size
  claim if result { is_at(text, end - 1, is_symbol) }
  claim if is_after_amount_and_symbol(text, end) { not result }
  claim if is_after_bare_symbol(text, end) { result }

  sign = trailing(text, is_in_word)
  if not sign.last_items(1).any(is_symbol) { return false }

  (earlier, word) = cut_last_word(text[..text.size - sign.size])
  prove if is_after_amount_and_symbol(text, end) or is_after_bare_symbol(text, end) {
    sign.size == 1
  }

  if takes_symbol(word) { return false }
  not ((is_country(word) or is_dotted_us(word)) and takes_symbol(cut_last_word(earlier).1))
}

// Whether a symbol after this word would be its currency. "£9" and "9€" have theirs already, and
// the numbers in "20% £5", "2/£5" and "5–£10" aren't the symbol's amount.
fn takes_symbol(word: [Letter]) -> Bool {
  claim if is_at(word, word.size - 1, is_digit) and not word.any(is_symbol) { result }
  claim if result { ends_amount(word) }

  prefix = leading(word, letter => not is_digit(letter))
  suffix = trailing(word, letter => not is_digit(letter))
  ends_amount(word)
    and not (prefix.last_items(1).any(is_symbol) or suffix.any(is_symbol))
    and suffix.first()?.char() is not some('%' | '/' | '-' | '–' | '—')
}

// Returns what comes before the last line's last word, and that word.
fn cut_last_word(text: [Letter]) -> ([Letter], [Letter]) {
  end = text.size - trailing(text, is_inline_space).size
  word = word_before(text, end)
  (text[..end - word.size], word)
}

fn is_inline_space(letter: Letter) -> Bool { not is_visible(letter) and letter is not :line_break }

// How the text below a break starts.

fn starts_with_lower_case_multiple(text: [Letter]) -> Bool {
  multiples.has(text_of(leading(text, is_in_name)))
}

fn starts_with_digit(text: [Letter]) -> Bool { text.first() is some(first) and is_digit(first) }

// As in "799" or ".99".
fn starts_with_number(text: [Letter]) -> Bool {
  starts_with_digit(text) or (text.first()?.char() == '.' and starts_with_digit(text[1..]))
}

// As in "€799", "CHF 799" or "CAD $5".
fn starts_with_price(text: [Letter]) -> Bool {
  claim if result { has_number_on_first_line(text) }

  (first, rest) = cut_first_word(text)
  if starts_with_number(rest) { return is_symbol_word(first) or is_currency(first) }

  (second, later) = cut_first_word(rest)
  starts_with_number(later) and is_symbol_word(second) and is_code(first)
}

// As in "€", "$US" or "U.S.$".
fn is_symbol_word(word: [Letter]) -> Bool {
  trailing(word, is_in_word).any(is_symbol)
    and word.all(letter => is_symbol(letter) or is_in_name(letter) or letter.char() == '.')
}

// Returns the first word, as far as any number in it, and what comes next on its line.
fn cut_first_word(text: [Letter]) -> ([Letter], [Letter]) {
  claim result.1.size <= text.size and result.1 == text[text.size - result.1.size..]
  claim every at in 0..text.size - result.1.size { text[at] is not :line_break }

  var end = leading(text, letter => is_visible(letter) and not is_digit(letter)).size
  if end > 0 and starts_with_number(text[end - 1..]) { end -= 1 }
  (text[..end], text[end + leading(text[end..], is_inline_space).size..])
}
