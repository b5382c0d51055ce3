// Reads a campaign from its three CSV files.
import csv
import ./boxes { TextBox }
import ./campaign { Campaign, Part, Space }
import ./fonts { Font, Width }
import ./lengths { Length }
import ./spacing { single_spaced }
import ./wording { Row, column_name }

pub const widths_file = "widths.csv"
pub const spaces_file = "spaces.csv"
pub const data_file = "data.csv"

pub data Invalid { message: Text }

// What's wrong with one row. `each_row` adds where that is.
data BadRow { reason: Text }

pub fn read_campaign(widths: Str, spaces: Str, data: Str) -> Campaign {
  var rows = List<Row>()
  columns =
    each_row(data_file, data, reader => rows.push(Row { cells: reader.row.map(single_spaced) }))
  Campaign { spaces: read_spaces(spaces, read_fonts(widths)), columns, rows }
}

fn splits_header(text: Str, separator: csv.Separator) -> Bool {
  var reader = csv.reader(text, separator)
  (reader.next() catch _ { false }) and reader.row.size > 1
}

fn is_table(text: Str, separator: csv.Separator) -> Bool {
  {
    var reader = csv.named_reader(text, separator)
    while reader.next() {}
    true
  } catch _ {
    false
  }
}

// It guesses only if the file can be read both ways.
fn has_semicolon_columns(text: Str) -> Bool {
  if not splits_header(text, ';') { return false }
  if not splits_header(text, ',') { return true }
  is_table(text, ';') and (not is_table(text, ',') or csv.guess_separator(text) == ';')
}

// A cell that's missing its quotes spills into the next column, and one with no name would hide
// that. Nothing can spill into those before the first name, which may hold the rows' numbers.
fn check_unnamed_columns(reader: csv.Reader, separator: csv.Separator) {
  first_named = reader.names.find_where(name => not name.is_blank()) else return
  for at in first_named..reader.names.size {
    if reader.names[at].is_blank() and not reader.row[at].is_blank() {
      marks = if separator == ';' { "a comma or a semicolon" } else { "a comma" }
      fail BadRow {
        reason: "a column with no name must be empty. Quote a cell that has {marks}, or name the column",
      }
    }
  }
}

// Passes on each row that has anything in it, and returns the names of the columns.
fn each_row(file: Str, text: Str, handle: fn(csv.Reader) fails BadRow) -> List<Text> {
  separator: csv.Separator = if has_semicolon_columns(text) { ';' } else { ',' }
  {
    var reader = csv.named_reader(text, separator), has_rows = false
    reader.rename_columns(column_name)
    while reader.next() {
      if reader.row.all(cell => cell.is_blank()) { continue }
      has_rows = true
      {
        check_unnamed_columns(reader, separator)
        handle(reader)
      } catch e {
        fail Invalid { message: "{file}, line {reader.line}: {e.reason}" }
      }
    }

    if not has_rows {
      fail Invalid { message: "{file} has no rows below its header" }
    }

    reader.names
  } catch csv.ParseError(e) {
    fail Invalid { message: "{file}, line {e.line}: {e.kind.message()}" }
  }
}

fn raw_cell(reader: csv.Reader, column: Str) -> Str {
  reader.get(column) else fail BadRow { reason: "the header has no column called {column}" }
}

fn cell(reader: csv.Reader, column: Str) -> Text {
  text = single_spaced(raw_cell(reader, column))
  if text.is_empty() { fail BadRow { reason: "the {column} is missing" } }
  text
}

fn parse_letter(text: Str) -> Char? {
  if text == " " { return ' ' }

  name = text.trim()
  if name.char_list() is [char] { return char }
  if name.equals_no_case_ascii("space") { return ' ' }
  digits = try name.strip_prefix("U+")
  Char.of(try u32.of(try digits.parse_digits(16)))
}

fn parse_width(text: Str) -> Width? { Width.of(try text.to_int()) }

fn read_fonts(text: Str) -> Map<Text, Frozen<Font>> {
  var by_name = Map<Text, Font>()
  _ = each_row(widths_file, text, reader => {
    name = cell(reader, "font")
    char = parse_letter(raw_cell(reader, "letter")) else fail BadRow {
      reason: "the letter must be one character, space, or a code such as U+00A0",
    }

    width = parse_width(cell(reader, "width"))
      else fail BadRow { reason: "the width must be a whole number from 0 to 65535" }

    edit font = by_name.get_or_insert(name, Font.new(name))
    if font.listed_width(char) is some(earlier) and earlier != width {
      fail BadRow { reason: "this letter already has a width of {earlier} in {name}" }
    }

    font.set_width(char, width)
  })

  Map.of(by_name.values(), font => (font.name, Frozen.of(font)))
}

fn length(reader: csv.Reader, column: Str) -> Length {
  lengths.parse_length(cell(reader, column)) else fail BadRow {
    reason: "the {column} must be a number from 0.01 to 1000000, with two decimals at most",
  }
}

// A box of 0 lines says that the space has no such part.
fn read_box(reader: csv.Reader, known_fonts: Map<Text, Frozen<Font>>) -> TextBox? {
  max_lines = Size.of(cell(reader, "lines").to_int() else -1)
    else fail BadRow { reason: "the lines must be a whole number, 0 or more" }
  if max_lines == 0 { return none }

  name = cell(reader, "font")
  font = known_fonts.get(name)
    else fail BadRow { reason: "{widths_file} has no font called {name}" }
  TextBox { font, type_size: length(reader, "size"), width: length(reader, "width"), max_lines }
}

fn read_spaces(text: Str, known_fonts: Map<Text, Frozen<Font>>) -> List<Space> {
  var by_name = Map<Text, Map<Part, TextBox?>>()
  _ = each_row(spaces_file, text, reader => {
    (name, title) = (cell(reader, "space"), cell(reader, "part"))
    part = Part.all.first_where(part => part.title.equals_no_case_ascii(title))
      else fail BadRow { reason: "the part must be headline, body or small print" }

    edit parts = by_name.get_or_insert(name, Map())
    if parts.has(part) {
      fail BadRow { reason: "{name} already has a row for its {title}" }
    }

    parts[part] = read_box(reader, known_fonts)
  })

  by_name.map((name, parts) => Space {
    name,
    headline: listed_box(name, parts, :headline),
    body: listed_box(name, parts, :body),
    small_print: listed_box(name, parts, :small_print)
      else fail Invalid { message: "{spaces_file}: {name} needs at least one line of small print" },
  })
}

// Every part has to be listed, or a misspelled name would leave a space without its body.
fn listed_box(space: Str, parts: Map<Part, TextBox?>, part: Part) -> TextBox? {
  if parts.get(part) is some(box) { return box }
  fail Invalid { message: "{spaces_file}: {space} has no row for its {part.title.lower_ascii()}" }
}
