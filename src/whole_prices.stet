// A forced break below a whole price or a percentage. "£499" above "Millions sold" would read as
// another price if they were joined, so such a break is believed too.
part of prices

fn is_percent_sign(letter: Letter) -> Bool { letter.char() is '%' | '％' | '٪' }

// As in "20%" or "(10–20%)".
fn ends_with_percentage(text: [Letter]) -> Bool {
  claim if is_after_percentage(text, text.size) { result }

  figure = trailing(text, letter => is_visible(letter) and not is_in_word(letter))
  figure.any(is_digit) and figure.any(is_percent_sign)
}

fn has_name(text: [Letter], is_listed: fn([Letter]) -> Bool) -> Bool {
  text.split_where(letter => not is_in_name(letter)).any(name => is_listed(name))
}

fn has_amount_and_currency(price: [Letter]) -> Bool {
  claim if price.any(is_digit) and price.any(is_symbol) { result }

  amount = price.find_where(is_digit) else return false
  price.any(is_in_word)
    and (price.any(letter => is_symbol(letter) or is_unit_sign(letter))
      or has_name(price, is_currency)
      or has_name(price[amount..], is_unit))
}

// In "499 € 429" or "5€–10" above "€", the second amount is still waiting for its currency.
fn awaits_currency(price: [Letter], below: [Letter]) -> Bool {
  first = leading(price, letter => not is_in_word(letter))
  currency = leading(price[first.size..], is_in_word)
  second = price[first.size + currency.size..]
  first.any(is_digit)
    and second.last_items(1).any(is_digit)
    and not (starts_with_digit(second) or second.any(is_in_word))
    and text_of(currency) == text_of(leading(below, is_in_word))
}

// The price is all that's held together at the end of the line, so that it takes in a whole cell.
fn is_below_whole_price(text: [Letter], gap: Size) -> Bool {
  claim if is_after_whole_price(text, gap) or is_after_symbol_and_amount(text, gap) { result }
  claim if is_after_lone_symbol(text, gap) or is_after_figures(text, gap) { not result }

  if text[..gap].last_items(1).any(is_symbol) { return not is_after_bare_symbol(text, gap) }

  price = trailing(text[..gap], letter => not letter.is_gap())
  has_amount_and_currency(price) and not awaits_currency(price, text[gap + 1..])
}

fn starts_with_lower_case_multiple(text: [Letter]) -> Bool {
  multiples.has(text_of(leading(text, is_in_name)))
}

fn is_break_after_price(text: [Letter], gap: Size) -> Bool {
  claim if is_break_to_keep(text, gap) { result }
  claim if is_after_lone_symbol(text, gap) or is_after_figures(text, gap) { not result }

  text[gap] is :line_break
    and (ends_with_percentage(text[..gap])
      or (not starts_with_lower_case_multiple(text[gap + 1..]) and is_below_whole_price(text, gap)))
}
