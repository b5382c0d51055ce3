// What the claims about prices and forced breaks mean. Each rule is about the gap at index `gap`.
// Any gap can be "before" or "after" something, but only a forced break is "above" or "below" it.
part of prices

spec fn is_at(text: [Letter], at: Int, kind: fn(Letter) -> Bool) -> Bool {
  text.get(at) is some(letter) and kind(letter)
}

// "£ 5"
spec fn is_after_symbol(text: [Letter], gap: Int) -> Bool {
  is_at(text, gap - 1, is_symbol) and is_at(text, gap + 1, is_digit)
}

spec fn ends_word(text: [Letter], at: Int) -> Bool {
  not (is_at(text, at, is_in_word) or is_at(text, at, is_digit))
}

// "5 €", unless the symbol runs on into a word or another number.
spec fn is_before_symbol(text: [Letter], gap: Int) -> Bool {
  is_at(text, gap - 1, is_digit) and is_at(text, gap + 1, is_symbol) and ends_word(text, gap + 2)
}

// "1 299", with one to three digits before the gap and three after it.
spec fn is_between_groups(text: [Letter], gap: Int) -> Bool {
  is_at(text, gap - 1, is_digit)
    and any at in gap - 4..gap { not is_at(text, at, is_digit) }
    and every at in gap + 1..gap + 4 { is_at(text, at, is_digit) }
    and not is_at(text, gap + 4, is_digit)
}

spec fn is_name(text: [Letter], start: Int, end: Int) -> Bool {
  0 <= start < end <= text.size
    and every at in start..end { is_in_name(text[at]) }
    and not is_at(text, start - 1, is_in_name)
    and not is_at(text, end, is_in_name)
}

// "EUR 5"
spec fn is_after_name(text: [Letter], start: Int, gap: Int) -> Bool {
  is_name(text, start, gap) and is_currency(text[start..gap]) and is_at(text, gap + 1, is_digit)
}

// "5 EUR", "5 euros" or "5 million"
spec fn is_before_name(text: [Letter], gap: Int, end: Int) -> Bool {
  if not (is_at(text, gap - 1, is_digit) and is_name(text, gap + 1, end) and ends_word(text, end)) {
    return false
  }

  name = text[gap + 1..end]
  is_currency(name) or is_unit(name) or is_multiple(name)
}

// A price cell's amount is on one side, and another amount is on the other.
spec fn is_between_amounts(text: [Letter], gap: Size) -> Bool {
  (before, after) = (ends_with_cell_amount(text[..gap]), starts_with_cell_amount(text[gap + 1..]))
  (before or after)
    and (before or is_at(text, gap - 1, is_digit))
    and (after or is_at(text, gap + 1, is_digit))
}

// The word up to `end` has no symbol, and its last letter is a digit.
spec fn is_plain_number(text: [Letter], end: Int) -> Bool {
  is_at(text, end - 1, is_digit) and not word_before(text, end).any(is_symbol)
}

// "499€" or "499 €" comes before the gap.
spec fn is_after_amount_and_symbol(text: [Letter], gap: Int) -> Bool {
  is_at(text, gap - 1, is_symbol)
    and (is_plain_number(text, gap - 1)
      or (is_at(text, gap - 2, is_inline_space) and is_plain_number(text, gap - 2)))
}

// "£499" or "£1,299.99" comes before the gap.
spec fn is_after_symbol_and_amount(text: [Letter], gap: Int) -> Bool {
  is_at(text, gap - 1, is_digit) and any start in 0..gap - 1 {
    is_symbol(text[start])
      and is_digit(text[start + 1])
      and every at in start + 1..gap { is_digit(text[at]) or text[at].char() is '.' | ',' }
  }
}

// "£" or "Only £" comes before the gap: the word before the symbol is no amount and no country.
spec fn is_after_bare_symbol(text: [Letter], gap: Int) -> Bool {
  if not is_at(text, gap - 1, is_symbol) { return false }
  if not is_at(text, gap - 2, Letter.is_white) { return gap == 1 }

  word = word_before(text, gap - 2)
  not (word.is_empty() or ends_amount(word) or is_country(word) or is_dotted_us(word))
}

// "5" or "1 299" comes before the gap: all that's held together there has no letter, symbol or %.
spec fn is_after_figures(text: [Letter], gap: Int) -> Bool {
  any start in 0..gap {
    (start == 0 or text[start - 1].is_gap())
      and every at in start..gap { not (is_in_word(text[at]) or is_percent_sign(text[at])) }
  }
}

// "20%" comes before the gap.
spec fn is_after_percentage(text: [Letter], gap: Int) -> Bool {
  is_at(text, gap - 2, is_digit) and text.get(gap - 1) is some(last) and last.char() == '%'
}

// "million" comes after the gap, and not "Million" or "MILLION".
spec fn is_before_lower_case_multiple(text: [Letter], gap: Int) -> Bool {
  any end in gap + 2..=text.size {
    is_name(text, gap + 1, end) and multiples.has(text_of(text[gap + 1..end]))
  }
}

// "£5 million", with no digit on the rest of the line.
spec fn is_between_price_and_multiple(text: [Letter], gap: Size) -> Bool {
  is_after_symbol_and_amount(text, gap)
    and is_before_lower_case_multiple(text, gap)
    and not has_number_on_first_line(text[gap + 1..])
}

// A forced break below "20%".
spec fn is_below_percentage(text: [Letter], gap: Int) -> Bool {
  text.get(gap) is some(:line_break) and is_after_percentage(text, gap)
}

// A forced break below "£499", "£1,299.99", "499€" or "499 €".
spec fn is_below_symbol_price(text: [Letter], gap: Int) -> Bool {
  text.get(gap) is some(:line_break)
    and (is_after_symbol_and_amount(text, gap) or is_after_amount_and_symbol(text, gap))
}

// A digit is at `at`, or after one space there.
spec fn is_number_next(text: [Letter], at: Int) -> Bool {
  is_at(text, at, is_digit)
    or (text.get(at) is some(:space | :cell_space | :priced(' ')) and is_at(text, at + 1, is_digit))
}

// A forced break above "100 stores", "€ 799" or "CHF 799".
spec fn is_above_number(text: [Letter], gap: Int) -> Bool {
  text.get(gap) is some(:line_break)
    and (is_at(text, gap + 1, is_digit)
      or (is_at(text, gap + 1, is_symbol) and is_number_next(text, gap + 2))
      or any end in gap + 2..=text.size {
        is_name(text, gap + 1, end)
          and is_currency(text[gap + 1..end])
          and is_number_next(text, end)
      })
}

spec fn has_number_on_first_line(text: [Letter]) -> Bool {
  any at, letter in text {
    is_digit(letter) and every earlier in 0..at { text[earlier] is not :line_break }
  }
}

// The two words have an amount, and also a currency or more of that amount.
spec fn may_be_price(first: [Letter], second: [Letter]) -> Bool {
  (last, next) = (final_name(first), leading(second, is_in_name))
  has_amount = first.any(is_digit) or second.any(is_digit) or is_multiple(last)
  has_symbol = first.any(is_symbol) or second.any(is_symbol) or starts_with_unit_sign(second)
  has_name = is_currency(last) or is_currency(next) or is_unit(next) or is_multiple(next)
  joins_digits = is_at(first, first.size - 1, is_digit) and is_at(second, 0, is_digit)
  has_amount and (has_symbol or has_name or joins_digits)
}

// Each of the two words has an amount, a currency or a country.
spec fn may_be_in_longer_price(first: [Letter], second: [Letter]) -> Bool {
  next = leading(second, is_in_name)
  (ends_amount(first) or first.any(is_symbol) or is_unit(first) or ends_with_country(first))
    and (second.any(is_digit)
      or second.any(is_symbol)
      or is_unit(next)
      or is_currency(next)
      or starts_with_country(second))
}
