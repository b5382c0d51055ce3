// A forced break above a number. "£5" above "100 stores" would read as another price if they were
// joined, so such a break is believed, even where a space would be taken for part of a price.
part of prices

fn is_inline_space(letter: Letter) -> Bool { not is_visible(letter) and letter is not :line_break }

fn starts_with_digit(text: [Letter]) -> Bool { text.first() is some(first) and is_digit(first) }

// As in "799" or ".99".
fn starts_with_number(text: [Letter]) -> Bool {
  starts_with_digit(text) or (text.first()?.char() == '.' and starts_with_digit(text[1..]))
}

// Returns the first word, as far as any number in it, and what comes next on its line.
fn cut_first_word(text: [Letter]) -> ([Letter], [Letter]) {
  claim result.1.size <= text.size and result.1 == text[text.size - result.1.size..]
  claim every at in 0..text.size - result.1.size { text[at] is not :line_break }

  var end = leading(text, letter => is_visible(letter) and not is_digit(letter)).size
  if end > 0 and starts_with_number(text[end - 1..]) { end -= 1 }
  (text[..end], text[end + leading(text[end..], is_inline_space).size..])
}

// Returns what comes before the last line's last word, and that word.
fn cut_last_word(text: [Letter]) -> ([Letter], [Letter]) {
  end = text.size - trailing(text, is_inline_space).size
  word = word_before(text, end)
  (text[..end - word.size], word)
}

// As in "€", "$US" or "U.S.$".
fn is_symbol_word(word: [Letter]) -> Bool {
  trailing(word, is_in_word).any(is_symbol)
    and word.all(letter => is_symbol(letter) or is_in_name(letter) or letter.char() == '.')
}

// As in "€799", "CHF 799" or "CAD $5".
fn starts_with_price(text: [Letter]) -> Bool {
  claim if result { has_number_on_first_line(text) }

  (first, rest) = cut_first_word(text)
  if starts_with_number(rest) { return is_symbol_word(first) or is_currency(first) }

  (second, later) = cut_first_word(rest)
  starts_with_number(later) and is_symbol_word(second) and is_code(first)
}

// Whether a symbol after this word would be its currency. "£9" and "9€" have theirs already, and
// the numbers in "20% £5", "2/£5" and "5–£10" aren't the symbol's amount.
fn takes_symbol(word: [Letter]) -> Bool {
  claim if is_at(word, word.size - 1, is_digit) and not word.any(is_symbol) { result }
  claim if result { ends_amount(word) }

  prefix = leading(word, letter => not is_digit(letter))
  suffix = trailing(word, letter => not is_digit(letter))
  ends_amount(word)
    and not (prefix.last_items(1).any(is_symbol) or suffix.any(is_symbol))
    and suffix.first()?.char() is not some('%' | '/' | '-' | '–' | '—')
}

// As in "Only £", but not "499 €" or "5 US $".
fn is_after_bare_symbol(text: [Letter], gap: Size) -> Bool {
  claim if result { is_at(text, gap - 1, is_symbol) }
  claim if is_after_whole_price(text, gap) { not result }
  claim if is_after_lone_symbol(text, gap) { result }

  sign = trailing(text[..gap], is_in_word)
  if not sign.last_items(1).any(is_symbol) { return false }

  (earlier, word) = cut_last_word(text[..gap - sign.size])
  prove if is_after_whole_price(text, gap) or is_after_lone_symbol(text, gap) { sign.size == 1 }

  if takes_symbol(word) { return false }
  not ((is_country(word) or is_dotted_us(word)) and takes_symbol(cut_last_word(earlier).1))
}

fn is_believed_break(text: [Letter], gap: Size) -> Bool {
  // A break above a number is believed, unless it parts a bare symbol from its amount.
  claim if is_above_number(text, gap) and not is_after_symbol(text, gap) { result }
  claim if is_above_number(text, gap) and is_after_whole_price(text, gap) { result }
  claim if is_after_symbol(text, gap) and is_after_lone_symbol(text, gap) { not result }

  // So is one below a percentage, or below a whole price unless "million" follows.
  claim if is_break_to_keep(text, gap) { result }

  // No space is, and nor is a break between plain figures and a line that has no number.
  claim if result {
    text[gap] is :line_break
      and (has_number_on_first_line(text[gap + 1..]) or not is_after_figures(text, gap))
  }

  if text[gap] is not :line_break { return false }
  if is_break_after_price(text, gap) { return true }

  below = text[gap + 1..]
  if starts_with_digit(below) {
    not is_after_bare_symbol(text, gap)
  } else {
    starts_with_price(below)
  }
}
