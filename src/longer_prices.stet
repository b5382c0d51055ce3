// Prices that name a country or have separate cents. These shapes are doubtful, so they join only
// a space. A forced break is kept, as in "Made in the US" above "$49".
part of prices

// These say whose currency it is. The short ones count only in capitals.
const short_countries = set_of("US CA CAN AU NZ HK SG MX NT")
const nationalities = set_of("""
  american australian british canadian danish indian japanese mexican norwegian swedish swiss
  """)

fn is_country(name: [Letter]) -> Bool {
  if name.first()?.char() is not some('A'..='Z') { return false }

  written = text_of(name)
  short_countries.has(written) or nationalities.has(written.lower_ascii())
}

fn is_dotted_us(name: [Letter]) -> Bool {
  name is [a, b, c, d] and [a.char(), b.char(), c.char(), d.char()] == ['U', '.', 'S', '.']
}

// In "$US", the country has its symbol already.
fn ends_with_country(word: [Letter]) -> Bool {
  (is_country(final_name(word)) and not trailing(word, is_in_word).any(is_symbol))
    or is_dotted_us(word.last_items(4))
}

fn starts_with_country(word: [Letter]) -> Bool {
  is_country(leading(word, is_in_name)) or is_dotted_us(word.first_items(4))
}

fn starts_with_symbol_or_unit(word: [Letter]) -> Bool {
  word.first_items(1).any(is_symbol) or is_unit(leading(word, is_in_name))
}

fn starts_with_cents(word: [Letter]) -> Bool { leading(word, is_digit).size == 2 }

// The words on each side of a gap, and the text beyond the white space on their far sides.
data Sides { earlier: [Letter], first: [Letter], second: [Letter], later: [Letter] }

fn Sides.of(text: [Letter], gap: Size) -> Sides {
  (first, second) = (word_before(text, gap), word_after(text, gap))
  earlier = text[..max(gap - first.size - 1, 0)]
  Sides { earlier, first, second, later: text[min(gap + second.size + 2, text.size)..] }
}

// As after "5 euros".
fn Sides.follows_unit(self) -> Bool {
  @earlier.last_items(1).any(is_digit) and @first.all(is_in_name) and is_unit(@first)
}

// As in "US $5" or "US dollars", or before the cents in "5 pounds 50".
fn Sides.leads_longer_price(self) -> Bool {
  claim if result { may_be_in_longer_price(@first, @second) }
  claim if result { not is_at(@first, @first.size - 1, is_digit) }

  (ends_with_country(@first) and starts_with_symbol_or_unit(@second))
    or (starts_with_cents(@second) and @follows_unit())
}

// As in "19 €99", or before the country or code in "5 US dollars", "$5 US" or "5 $ CAD".
fn Sides.continues_longer_price(self) -> Bool {
  claim if result { may_be_in_longer_price(@first, @second) }
  claim if result { not is_at(@second, 0, is_digit) }

  if @first.any(is_symbol) or @follows_unit() {
    return not ends_clause(@first)
      and (starts_with_country(@second) or is_code(leading(@second, is_in_name)))
  }

  has_cents = @second.first()?.char() == '€' and starts_with_cents(@second[1..])
  has_country = starts_with_country(@second) and starts_with_symbol_or_unit(@later)
  (has_cents or has_country) and ends_amount(@first)
}
