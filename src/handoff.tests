import ./boxes
import ./campaign { Space }
import ./fonts
import ./samples { sofa_campaign, sofa_deck }
import ./wording { Row }

fn file_text(supplied: Campaign, written: Deck) -> Text {
  var text = ""
  _ = write(supplied, written, piece => text.add(piece))
  text
}

test "the file has each version's lines, or why it isn't ready" {
  supplied = Campaign { ..sofa_campaign(), rows: [sofa_campaign().rows[2]] }
  expect file_text(supplied, sofa_deck()) == """
    === Poster · Row 1: Ashby de la Zouch · £1 299
    --- Headline
    Sofas in Ashby de la
    Zouch
    --- Body
    Take one home for
    £1 299
    --- Small print
    Ashby de la Zouch only.

    === Banner · Row 1: Ashby de la Zouch · £1 299
    !!! NOT READY. Small print: needs 2 lines and has 1, so there's no room for “only.”

    === 1 version ready, 1 not ready

    """
}

// The model below is written from SPEC.md, and calls none of the program's code. It knows the
// unbreakable words that each token stands for in each of two rows. A word that has to start a line
// begins with a newline.
table Token   | source: Str  | first_row: Str | second_row: Str {
  narrow      | "ii"         | "ii"           | "ii"
  wide        | "WW"         | "WW"           | "WW"
  town        | `{town}`     | "Ely"          | "St|Ives"
  price       | `{price}`    | "£9"           | "2 for £5"
  typed_price | "(5 €)"      | "(5 €)"        | "(5 €)"
  line_break  | "i \n\nW"    | "i|\nW"        | "i|\nW"
  two_prices  | "(9 €\n5 €)" | "(9 €|\n5 €)"  | "(9 €|\n5 €)"
  bare_symbol | "(£\n5)"     | "(£ 5)"        | "(£ 5)"
}

type Phrase = List<Token> where 1 <= it.size <= 4
type Phrases = List<Phrase> where 1 <= it.size <= 3
type Across = Int where 4 <= it <= 40
type LineCount = Int where 1 <= it <= 4
data Shape { width: Across, lines: LineCount }

fn model_width(char: Char) -> Int {
  match char {
    'i' => 250
    'W' => 950
    ' ' => 300
    else => 500
  }
}

// Tries every way to break the words, with the longest first line first. The type size is 3.
fn model_lines(words: [Text], width: Int, lines_left: Int) -> List<Text>? {
  if words.is_empty() { return [] }
  if lines_left == 0 { return none }

  for count in reverse 1..words.size + 1 {
    line = words[..count].join(" ").replace("\n", "")
    if words[1..count].any(word => word.starts_with("\n")) { continue }
    if line.char_list().sum(model_width) * 3 > width * 1000 { continue }
    if model_lines(words[count..], width, lines_left - 1) is some(rest) { return [line] + rest }
  }

  none
}

fn model_part(title: Str, phrases: [Phrase], row: Int, shape: Shape) -> Text? {
  for rank, phrase in phrases {
    filled =
      phrase.map(token => if row == 0 { token.first_row } else { token.second_row }).join("|")
    lines =
      model_lines(filled.split('|').map(word => "{word}"), shape.width, shape.lines) else continue
    heading = if rank == 0 { "{title}" } else { "{title} fallback {rank}" }
    return "--- {heading}\n{lines.join("\n")}"
  }

  none
}

fn real_box(shape: Shape) -> boxes.TextBox {
  var font = fonts.Font.new("Sans")
  for char in "iW ElyStIves£€259for()".chars { font.set_width(char, u16(model_width(char))) }
  width = boxes.Hundredths.units(shape.width * 100)
  boxes.TextBox { font: Frozen.of(font), type_size: 3, width, max_lines: shape.lines }
}

fn source_of(phrase: Phrase) -> Text { phrase.map(token => token.source).join(" ") }

test "the file matches a model that tries every wording and every break" (
  headlines: Phrases,
  bodies: Phrases,
  small_print: Phrase,
  shapes: [[Shape; 3]; 2],
) {
  supplied = Campaign {
    spaces: shapes.map(parts => Space {
      name: "Space",
      headline: real_box(parts[0]),
      body: real_box(parts[1]),
      small_print: real_box(parts[2]),
    }),
    columns: ["town", "price"],
    rows: [Row { cells: ["Ely", "£9"] }, Row { cells: ["St Ives", "2 for £5"] }],
  }

  written = Deck {
    headlines: headlines.map(source_of),
    bodies: bodies.map(source_of),
    small_print: source_of(small_print),
  }

  text = file_text(supplied, written)
  entries = text.split_text("\n\n")
  expect entries.size == 5
  for row in 0..2 {
    for space, parts in shapes {
      expected = [
        model_part("Headline", headlines, row, parts[0]),
        model_part("Body", bodies, row, parts[1]),
        model_part("Small print", [small_print], row, parts[2]),
      ].filter_map(part => part)

      lines = entries[row * 2 + space].lines()[1..]
      if expected.size == 3 {
        expect lines.join("\n") == expected.join("\n")
      } else {
        expect lines.size == 3 - expected.size
          and lines.all(line => line.starts_with("!!! NOT READY"))
      }
    }
  }
}

// What's typed, and what it should say. Fragments run together, so they also make longer words.
table Fragment | source: Str         | meaning: Str {
  word         | "terms"             | "terms"
  number       | "299"               | "299"
  symbol       | "€"                 | "€"
  mark         | "."                 | "."
  town         | `{town}`            | "St Ives"
  spaced_blank | "\{ SALE\n price }" | "2 for £5"
  space        | " "                 | " "
  spaces       | " \t\u{a0}"         | " "
  line_end     | "\r\n"              | "\n"
}

type Fragments = List<Fragment> where it.size <= 30

test "the file has the small print word for word, or has none of the version" (
  fragments: Fragments,
  width: Across,
) {
  box = samples.box_of(boxes.Hundredths.units(width * 100), 20)
  supplied = Campaign {
    spaces: [Space { name: "Space", headline: none, body: none, small_print: box }],
    columns: ["town", "sale price"],
    rows: [Row { cells: ["St Ives", "2 for £5"] }],
  }

  small_print = fragments.map(fragment => fragment.source).join("")
  lines = file_text(supplied, Deck { small_print }).lines().map(line => "{line}")
  entry = lines[1..lines.size - 2]
  if entry[0] == "--- Small print" {
    meant = fragments.map(fragment => fragment.meaning).join("")
    expect entry[1..].flat_map(line => line.words().list()) == meant.words().list()
  } else {
    expect entry is [reason] and reason.starts_with("!!! NOT READY. Small print: ")
  }
}
