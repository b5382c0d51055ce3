import unicode

expect single_spaced("  Sale \t now\r\non\u{2003}here\u{2028}") == "Sale now on here"
expect single_spaced("5\u{a0}kr") == "5\u{a0}kr"

fn model_line(text: Str) -> Text {
  unicode
    .split_where(text, char => char.is_space() and not "\u{a0}\u{2007}\u{202f}".chars.has(char))
    .map(word => unicode.trim(word))
    .filter(word => not word.is_empty())
    .join(" ")
}

const alphabet: List<Char> = "ab€ \n\r\t\u{a0}\u{202f}\u{2003}".char_list()

test "tidying matches a model that splits the text into lines and words" (choices: List<u8>) {
  source = Text.from_chars(choices.map(choice => alphabet[choice % alphabet.size]))
  lines = source.split('\n').map(model_line).filter(line => not line.is_empty())
  expect Text.from_chars(tidy(source)) == lines.join("\n")
  expect single_spaced(source) == lines.join(" ")
}
