// Where the code finds a currency's name.
part of prices

proof fn name_ends_its_word(text: [Letter], gap: Size) {
  claim every start in 0..gap {
    if is_name(text, start, gap) { final_name(word_before(text, gap)) == text[start..gap] }
  }
}
