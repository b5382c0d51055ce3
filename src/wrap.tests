import ./letters { letters_of, text_of }

// A W is three wide, and any other letter one.
fn wrapped(source: Str, room: Int) -> List<Text> {
  text = letters_of(source)
  widths = text.map(letter => Width(if letter.char() == 'W' { 3 } else { 1 }))
  wrap(text, widths, room).map(line => text_of(text[line.start..line.end]))
}

test "a line may fill its room exactly, and the space at a break takes none" {
  expect wrapped("ab cd ef gh", 5) == ["ab cd", "ef gh"]
  expect wrapped("ab cd ef", 4) == ["ab", "cd", "ef"]
}

test "widths count, and not the number of letters" {
  expect wrapped("ii ii", 6) == ["ii ii"]
  expect wrapped("WW ii", 6) == ["WW", "ii"]
}

test "a word that's too wide is kept whole, on a line of its own" {
  expect wrapped("in Ashby-de-la-Zouch now", 6) == ["in", "Ashby-de-la-Zouch", "now"]
  expect wrapped("ab cd", 0) == ["ab", "cd"]
}

test "the copywriter's own line break is kept" {
  expect wrapped("a\nb c", 99) == ["a", "b c"]
  expect wrapped("ab cd\ne", 4) == ["ab", "cd", "e"]
}
