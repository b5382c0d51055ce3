import extra/tui
import ./boxes
import ./campaign { Space }
import ./fonts
import ./lengths
import ./testing/final_text { file_text }
import ./testing/fixtures { sofa_campaign, sofa_deck }
import ./wording { Row }

test "the file has each version's lines, or why it isn't ready" {
  supplied = Campaign { ..sofa_campaign(), rows: [sofa_campaign().rows[2]] }
  expect file_text(supplied, sofa_deck()) == """
    === Poster · Row 1: Ashby de la Zouch · £1 299
    --- Headline
    Sofas in
    Ashby de la Zouch
    --- Body
    Take one home for
    £1 299
    --- Small print
    Ashby de la Zouch only.

    === Banner · Row 1: Ashby de la Zouch · £1 299
    !!! NOT READY. Small print: needs 2 lines and has 1, so there's no room for “only.”

    === 1 version ready, 1 not ready

    """
}

// The model below is written from SPEC.md and NOTES.md, and calls none of the program's code. It
// knows the words that each token stands for in each of two rows, where a price or a tied phrase is
// one word. One that has to start a line begins with a newline, and one that continues a cell
// with +. A third row has the second's cells, with the first's as their short forms.
table Token   | source: Str  | first_row: Str | second_row: Str {
  narrow      | "ii"         | "ii"           | "ii"
  wide        | "WW"         | "WW"           | "WW"
  town        | `{town}`     | "Ely"          | "St|+Ives"
  price       | `{price}`    | "£9"           | "2 for £5"
  typed_price | "(5 €)"      | "(5 €)"        | "(5 €)"
  line_break  | "i \n\nW"    | "i|\nW"        | "i|\nW"
  two_prices  | "(9 €\n5 €)" | "(9 €|\n5 €)"  | "(9 €|\n5 €)"
  bare_symbol | "(£\n5)"     | "(£ 5)"        | "(£ 5)"
  hyphenated  | "WW-i-WW"    | "WW-i-WW"      | "WW-i-WW"
  tied        | "W-W\u{a0}i" | "W-W\u{a0}i"   | "W-W\u{a0}i"
}

type Phrase = List<Token> where 1 <= it.size <= 4
type Phrases = List<Phrase> where 1 <= it.size <= 3
type Across = Int where 4 <= it <= 40
type LineCount = Int where 1 <= it <= 4
data Shape { width: Across, lines: LineCount }

fn model_width(char: Char) -> Int {
  match char {
    'i' => 250
    'W' => 950
    ' ' | '\u{a0}' => 300
    else => 500
  }
}

// The type size is 3.
fn model_fits(line: Str, shape: Shape) -> Bool {
  line.char_list().sum(model_width) * 3 <= shape.width * 1000
}

type Joint = space | in_cell | hyphen | forced

// Part of a line or all of one, and what comes before it.
data Chunk { joint: Joint, text: Text }

fn model_chunks(word: Str, shape: Shape, title: Str) -> List<Chunk> {
  joint: Joint = match word[0] {
    '\n' => :forced
    '+' => :in_cell
    else => :space
  }

  text = word.trim_prefix("\n").trim_prefix("+")
  if title == "Small print" or text.contains("\u{a0}") or model_fits(text, shape) {
    return [Chunk { joint, text }]
  }

  var chunks =
    text.replace("-", "-|").split('|').map(piece => Chunk { joint: :hyphen, text: piece })
  chunks[0].joint = joint
  chunks
}

// Every way to break the chunks that fits, with the longest first line first.
fn model_ways(chunks: [Chunk], shape: Shape, lines_left: Int) -> List<List<Chunk>> {
  if chunks.is_empty() { return [[]] }
  if lines_left == 0 { return [] }

  var ways = List<List<Chunk>>()
  for count in reverse 1..chunks.size + 1 {
    var line = copy chunks[0]
    for chunk in chunks[1..count] {
      line.text.add(if chunk.joint is :hyphen { chunk.text } else { " {chunk.text}" })
    }

    if chunks[1..count].any(chunk => chunk.joint is :forced) { continue }
    if not model_fits(line.text, shape) { continue }
    for rest in model_ways(chunks[count..], shape, lines_left - 1) { ways.push([line] + rest) }
  }

  ways
}

fn model_order(title: Str, lines: [Chunk]) -> (Int, Int, Int, Int) {
  hyphens = lines.count(line => line.joint is :hyphen)
  splits = lines.count(line => line.joint is :in_cell)
  if title == "Headline" {
    return (
      hyphens,
      splits,
      lines.size,
      lines.sum(line => line.text.char_list().sum(model_width).pow(2)),
    )
  }

  last = lines[lines.size - 1]
  is_lone = lines.size > 1
    and last.joint is not :forced
    and not last.text.chars.any(char => char is ' ' | '\u{a0}')
  (hyphens, lines.size, splits, Int(is_lone))
}

fn model_lines(title: Str, phrase: Phrase, row: Int, shape: Shape) -> Text? {
  filled = phrase.map(token => if row == 0 { token.first_row } else { token.second_row }).join("|")
  chunks = filled.split('|').list().flat_map(word => model_chunks(word, shape, title))
  ways = model_ways(chunks, shape, shape.lines).sorted_by(way => model_order(title, way))
  (try ways.first()).map(line => line.text).join("\n")
}

fn model_part(title: Str, phrases: [Phrase], row: Int, shape: Shape) -> Text? {
  for rank, phrase in phrases {
    heading = if rank == 0 { "{title}" } else { "{title} fallback {rank}" }
    if model_lines(title, phrase, row, shape) is some(lines) { return "--- {heading}\n{lines}" }
    if row == 2 and title != "Small print" and model_lines(title, phrase, 0, shape) is some(lines) {
      return "--- {heading}, short\n{lines}"
    }
  }

  none
}

fn real_box(shape: Shape) -> boxes.TextBox {
  var font = fonts.Font.new("Sans")
  for char in "iW ElyStIves£€259for()-".chars { font.set_width(char, u16(model_width(char))) }
  width = lengths.Hundredths.units(shape.width * 100)
  boxes.TextBox { font: Frozen.of(font), type_size: 3, width, max_lines: shape.lines }
}

fn source_of(phrase: Phrase) -> Text { phrase.map(token => token.source).join(" ") }

test "the file matches a model that tries every wording and every break" (
  headlines: Phrases,
  bodies: Phrases,
  small_print: Phrase,
  shapes: [[Shape; 3]; 2],
) {
  supplied = Campaign {
    spaces: shapes.map(parts => Space {
      name: "Space",
      headline: real_box(parts[0]),
      body: real_box(parts[1]),
      small_print: real_box(parts[2]),
    }),
    columns: ["town", "price", "short town", "short price"],
    rows: [
      Row { cells: ["Ely", "£9", "", ""] },
      Row { cells: ["St Ives", "2 for £5", "", ""] },
      Row { cells: ["St Ives", "2 for £5", "Ely", "£9"] },
    ],
  }

  written = Deck {
    headlines: headlines.map(source_of),
    bodies: bodies.map(source_of),
    small_print: source_of(small_print),
  }

  text = file_text(supplied, written)
  entries = text.split_text("\n\n")
  expect entries.size == 7
  for row in 0..3 {
    for space, parts in shapes {
      expected = [
        model_part("Headline", headlines, row, parts[0]),
        model_part("Body", bodies, row, parts[1]),
        model_part("Small print", [small_print], row, parts[2]),
      ].filter_map(part => part)

      lines = entries[row * 2 + space].lines()[1..]
      if expected.size == 3 {
        expect lines.join("\n") == expected.join("\n")
      } else {
        expect lines.size == 3 - expected.size
          and lines.all(line => line.starts_with("!!! NOT READY"))
      }
    }
  }
}

// What's typed, and what it should say. Fragments run together, so they also make longer words.
table Fragment | source: Str         | meaning: Str {
  word         | "terms"             | "terms"
  number       | "299"               | "299"
  symbol       | "€"                 | "€"
  mark         | "."                 | "."
  town         | `{town}`            | "St Ives"
  spaced_blank | "\{ SALE\n price }" | "2 for £5"
  space        | " "                 | " "
  spaces       | " \t\u{a0}"         | " "
  line_end     | "\r\n"              | "\n"
}

type Fragments = List<Fragment> where it.size <= 30

test "the file has the small print word for word, or has none of the version" (
  fragments: Fragments,
  width: Across,
) {
  box = fixtures.box_of(lengths.Hundredths.units(width * 100), 20)
  supplied = Campaign {
    spaces: [Space { name: "Space", headline: none, body: none, small_print: box }],
    columns: ["town", "sale price"],
    rows: [Row { cells: ["St Ives", "2 for £5"] }],
  }

  small_print = fragments.map(fragment => fragment.source).join("")
  lines = file_text(supplied, Deck { small_print }).lines().map(line => "{line}")
  entry = lines[1..lines.size - 2]
  if entry[0] == "--- Small print" {
    meant = fragments.map(fragment => fragment.meaning).join("")
    expect entry[1..].flat_map(line => line.words().list()) == meant.words().list()
  } else {
    expect entry is [reason] and reason.starts_with("!!! NOT READY. Small print: ")
  }
}

// This leaves out those that are white space, since reading a cell makes them spaces.
fn control_chars() -> List<Char> {
  List
    .filled_by(0xa0, code => Char(u8(code)))
    .filter(char => char is not ' '..='~' and not char.is_space())
}

fn as_on_screen(text: Str) -> Text {
  var frame = tui.Frame.new((100, 1))
  frame.put(0, 0, text, tui.Style {})
  frame.text().trim()
}

test "a title has just the cells that aren't empty, as a screen shows them" (is_filled: [Bool; 4]) {
  if not is_filled.has(true) { return }  // An empty row of data.csv isn't read as a row.

  for char in control_chars() + ['é', '?'] {
    var supplied = sofa_campaign(), expected = "=== Bus{char} · Row 1", mark = ":"
    supplied.spaces = [Space { ..supplied.spaces[0], name: "Bus{char}" }]
    supplied.columns = ["a", "b", "c", "d"]
    supplied.rows = [Row { cells: ["", "", "", ""] }]
    for at, has_cell in is_filled {
      if not has_cell { continue }
      supplied.rows[0].cells[at] = "{at}{char} x"
      expected.add("{mark} {at}{char} x")
      mark = " ·"
    }

    expect file_text(supplied, Deck {}).lines()[0] == as_on_screen(expected)
  }
}

test "no control character reaches the file in a reason, by a blank's name or a cell" {
  for char in control_chars() {
    var supplied = sofa_campaign()
    supplied.columns = ["town", "a{char}"]
    supplied.rows = [Row { cells: ["E{char}ly", ""] }]
    written = Deck { headlines: [`{town}`], bodies: ["\{a{char}}"], small_print: "\{b{char}}" }
    text = file_text(supplied, written)
    expect not text.chars.any(found => found == char)
    expect text.contains(`nothing for {a?}`) and text.contains(`no column for {b?}`)
  }
}
