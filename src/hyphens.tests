import ./wording { Row, Wording }

// Every letter is 1 wide. A | shows where a word may break.
fn breaks(source: Str, room: Int) -> Text {
  text =
    Wording.parse(source, ["product", "price"]).fill(Row { cells: ["two-for-one", "two-for-one"] })
  allow_breaks(text, text.map(_ => Width(1)), room)
    .map(letter => if letter is :after_hyphen(char) { "|{char}" } else { "{letter.char()}" })
    .join("")
}

test "only a word that's too wide by itself may break, and its punctuation counts" {
  expect breaks("a well-made sofa-bed", 9) == "a well-made sofa-bed"
  expect breaks("a well-made, sofa-bed", 9) == "a well-|made, sofa-bed"
  expect breaks("well-made\nsofa-bed", 7) == "well-|made sofa-|bed"
}

test "a hyphen needs a letter on each side, with or without an accent" {
  marked = each(
    "Saint-|Étienne",
    "café-|bar",
    "cafe\u{301}-|bar",
    "Ростов-|на-|Дону",
    "0800-123",
    "3-piece",
    "B-52",
    "5\u{301}-a",
    "-a",
    "a-",
    "a--b",
    "a.-b",
    "a-(b)",
    "a–b",
    "a\u{2011}b",
  )
  expect breaks(marked.replace("|", ""), 1) == marked
}

test "a word with any of a price cell doesn't break" {
  expect breaks(`{product}`, 5) == "two-|for-|one"
  expect not breaks(each(`{price}`, `{price}-per-day`, `all-in-{price}`), 5).contains("|")
}

test "nor does one that's held to another by a price or a tie" {
  held = each("well-made\u{a0}sofa", "a\u{a0}well-made", "5 euros-per-month", "from-only-5\n€")
  expect breaks("{held} flat-pack", 5) == "{held.replace("\n", " ")} flat-|pack"
}

test "a narrow no-break space isn't a tie, and ends a word" {
  expect breaks("Saint-Rémy\u{202f}sofa-bed", 9) == "Saint-|Rémy\u{202f}sofa-bed"
}
