// The names that the claims find beside a gap are those that the code finds.
part of prices

proof fn name_ends_its_word(text: [Letter], gap: Size) {
  claim every start in 0..gap {
    if is_name(text, start, gap) { final_name(word_before(text, gap)) == text[start..gap] }
  }
}

proof fn multiple_starts_its_word(text: [Letter], gap: Size) {
  claim if is_between_price_and_multiple(text, gap) {
    is_multiple(leading(word_after(text, gap), is_in_name))
      and not word_after(text, gap).any(is_digit)
  }

  prove every name: Text {
    if multiples.has(name) { multiples.has(name.lower_ascii()) }
  }
}
