import ./lengths

const widths = "font,letter,width\nSans,a,500\n"
const spaces = """
  space,part,font,size,width,lines
  Bus,headline,Sans,24,300.5,2
  Bus,body,,,,0
  Bus,Small Print,Sans,6,300,1
  """
const towns = "town\nEly\n"

fn refusal(widths_text: Str = widths, spaces_text: Str = spaces, data: Str = towns) -> Text {
  _ = read_campaign(widths_text, spaces_text, data) catch e { return e.message }
  "accepted"
}

test "a space has a box for each part that has lines" {
  [bus] = read_campaign(widths, spaces, towns).spaces else panic("there's one space")
  expect bus.headline is some(box) and (box.type_size, box.width, box.max_lines) == (24, 300.5, 2)
  expect bus.body is none and bus.small_print.font.width('a') == 500
}

test "data is read as a spreadsheet saves it" {
  read =
    read_campaign(widths, spaces, "\u{feff}Town ;PRICE\r\n\" St\nIves \";1,50 €\r\n;\r\nEly;\r\n")
  expect read.columns == ["town", "price"]
  expect read.rows == [Row { cells: ["St Ives", "1,50 €"] }, Row { cells: ["Ely", ""] }]
}

test "a file that uses semicolons may have a comma in its header" {
  read = read_campaign(widths, spaces, "town;price, net\nEly;1,50\n")
  expect read.columns == ["town", "price, net"] and read.rows == [Row { cells: ["Ely", "1,50"] }]
}

test "a letter is written as itself, by name or by code" {
  expect parse_letter(each(" ", "space", "U+0020")) == ' '
  expect parse_letter(each("\u{a0}", "U+00A0")) == '\u{a0}'
  expect parse_letter(each("", "ab", "U+", "U+D800", "U+FFFFFFFFFF")) is none
}

test "a bad table of widths is refused" {
  expect refusal(widths + "Sans,a,500") == "accepted"
  expect refusal(widths + "Sans,a,501")
    == "widths.csv, line 3: this letter already has a width of 500 in Sans"
  expect refusal(widths + "Sans,b," + each("-1", "65536", "1.5"))
    == "widths.csv, line 3: the width must be a whole number from 0 to 65535"
  expect refusal("font,width\nSans,1")
    == "widths.csv, line 2: the header has no column called letter"
}

test "a space can't do without small print, or lose a part by accident" {
  expect refusal(spaces_text: spaces.replace("300,1", "300,0"))
    == "spaces.csv: Bus needs at least one line of small print"
  expect refusal(spaces_text: spaces.replace("Bus,body", "Buss,body"))
    == "spaces.csv: Bus has no row for its body"
  expect refusal(spaces_text: spaces + "\nBus,body,,,,0")
    == "spaces.csv, line 5: Bus already has a row for its body"
}

test "a bad box is refused" {
  expect refusal(spaces_text: spaces.replace("24", each("0", "-1", "1000001", "1.001", "big")))
    .starts_with("spaces.csv, line 2: the size must be")
  expect refusal(spaces_text: spaces.replace(",,0", each(",,-1", ",,x")))
    .starts_with("spaces.csv, line 3: the lines must be")
  expect refusal(spaces_text: spaces.replace("Sans,6", "Serif,6"))
    == "spaces.csv, line 4: widths.csv has no font called Serif"
}

test "data that's empty, ragged or ambiguous is refused" {
  expect refusal(data: each("", "town\n")) == "data.csv has no rows below its header"
  expect refusal(data: "town,price\nEly,1,299\n").starts_with("data.csv, line 2: ")
  expect refusal(data: "town,Town\nEly,Rye\n").starts_with("data.csv, line 1: ")
}

test "a damaged file is refused or read, without a panic" (position: u16, junk: Text) {
  at = Int(position) % spaces.size
  _ = refusal(widths + junk)
  _ = refusal(spaces_text: spaces[..at] + junk + spaces[at..])
  _ = refusal(data: junk)
}

fn quoted(text: Str) -> Text { `"` + text.replace(`"`, `""`) + `"` }

fn csv_text(rows: [List<Text>], separator: Str) -> Text {
  rows.map(row => row.map(quoted).join(separator)).join("\r\n")
}

test "each row of data is read in order, with all of its words" (
  cells: List<[Text; 2]>,
  uses_semicolons: Bool,
) {
  written: List<List<Text>> = [["Ely", "£5"]] + cells.map(row => [row[0], "£{row[1]}"])
  header: List<List<Text>> = [["town", "price"]]
  data = csv_text(header + written, if uses_semicolons { ";" } else { "," })
  expect read_campaign(widths, spaces, data).rows
    == written.map(row => Row { cells: row.map(single_spaced) })
}

test "the separator is found whatever the columns are called" {
  separator = each(",", ";")
  (first, second) = (each("", ", a", "; a", "\na", `"`), each("", ", a", "; a", "\na", `"`))
  row: List<Text> = [each("Ely", "Ely, Cambs", "Ely; Rye"), each("5", "1,50 €")]
  header: List<Text> = ["town{first}", "price{second}"]

  // A spreadsheet quotes only the cells that need it.
  lines = [header, row].map(
    cells => cells
      .map(text => {
        if [separator, "\n", `"`].any(mark => text.contains(mark)) {
          quoted(text)
        } else {
          "{text}"
        }
      })
      .join(separator)
  )

  // A file like "town, a;price" above "Ely, Cambs;5" is just as good with either separator.
  other = if separator == "," { ";" } else { "," }
  if lines.all(line => line.contains(other) and not line.contains(`"`)) { return }

  read = read_campaign(widths, spaces, each("", "\u{feff}", "\u{feff}\r\n") + lines.join("\r\n"))
  expect read.columns == header.map(single_spaced) and read.rows == [Row { cells: row }]
}

type Units = Int where 1 <= it <= 100_000_000
type FontNumber = Int where 0 <= it <= 1
data ListedBox { size: Units, width: Units, lines: Units, font: FontNumber, order: u8 }

test "each box gets its own sizes and font, whatever the order of the rows" (
  listed: [ListedBox; 6],
  letter_widths: [[Width; 2]; 2],
) {
  var width_rows = "font,letter,width\n", space_rows = List<(u8, Text)>()
  for font, pair in letter_widths {
    width_rows.add("{font},\",\",{pair[0]}\n{font},€,{pair[1]}\n")
  }

  for at, box in listed {
    (size, width) = (lengths.Hundredths.units(box.size), lengths.Hundredths.units(box.width))
    space_rows.push(
      (box.order, "{at / 3},{Part.all[at % 3].title},{box.font},{size},{width},{box.lines}\n")
    )
  }

  spaces_text =
    "space,part,font,size,width,lines\n" + space_rows.sorted().map(row => row.1).join("")
  found = read_campaign(width_rows, spaces_text, towns).spaces.sorted_by(space => space.name)
  expect found.size == 2
  for at, expected in listed {
    box = found[at / 3].box(Part.all[at % 3]) else panic("every box has lines")
    expect (box.type_size.units, box.width.units, box.max_lines)
      == (expected.size, expected.width, expected.lines)
    pair = letter_widths[expected.font]
    expect box.font.width(',') == pair[0] and box.font.width('€') == pair[1]
    expect box.font.width('a') is none
  }
}

test "a tie's own width counts, whether it's listed before the space's or after" {
  rows = each("Sans,space,278\nSans,U+00A0,100", "Sans,\u{a0},100\nSans,space,278")
  expect read_fonts("font,letter,width\n{rows}")["Sans"].width('\u{a0}') == 100
}

table Stray | text: Str | is_white: Bool {
  empty     | ""        | true
  spaces    | " \t"     | true
  tie       | "\u{a0}"  | true
  digits    | "299"     | false
  word      | " each"   | false
}

// A column with no name, which goes in at `place`, and its cell in each row.
data Unnamed { place: u8, cells: [Stray; 3] }

test "a file is refused at its first cell that has strayed past a named column" (
  added: [Unnamed; 2],
  uses_semicolons: Bool,
) {
  files = [widths_file, spaces_file, data_file]
  var texts: List<Text> = [widths + "Sans,b,1\nSans,c,2", spaces, towns + "Rye\nBath"]
  changed = each(0..3)
  var rows = texts[changed].lines().map(line => line.split(',').map(text => "{text}"))
  var stray_lines = List<Int>()
  for Unnamed { place, cells } in added {
    at = Int(place) % (rows[0].size + 1)
    follows_name = rows[0][..at].any(name => name != "")
    rows[0].insert(at, "")
    for row, stray in cells {
      rows[row + 1].insert(at, stray.text)
      if follows_name and not stray.is_white { stray_lines.push(row + 2) }
    }
  }

  texts[changed] = csv_text(rows, if uses_semicolons { ";" } else { "," })
  found = refusal(texts[0], texts[1], texts[2])
  match stray_lines.min() {
    none => expect found == "accepted"
    some(line) => {
      expect found.starts_with("{files[changed]}, line {line}: a column with no name")
      expect found.contains("semicolon") == uses_semicolons
    }
  }
}
