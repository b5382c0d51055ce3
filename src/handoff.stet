// The text of the file that designers receive.
import ./campaign { Campaign, Part, Space, version_title }
import ./choices { Placed }
import ./deck { Deck }
import ./versions { Version }

pub data Totals { ready: Size = 0, reported: Size = 0 }

pub fn Totals.summary(self) -> Text {
  "{@ready.with_noun("version", "versions")} ready, {@reported.with_commas()} not ready"
}

fn is_control(char: Char) -> Bool { char is '\x00'..='\x1f' | '\x7f'..='\u{9f}' }

// A title or a reason shows each control character as ?, as the screen does.
fn printable(text: Str) -> Text {
  if not text.chars.any(is_control) { return text }
  Text.from_chars(text.chars.map(char => if is_control(char) { '?' } else { char }))
}

spec fn section(part: Part, placed: Placed?) -> [u8] {
  Placed { rank, is_short, lines, .. } = placed else return []
  "--- {versions.heading(part, rank, is_short)}\n".bytes + lines.flat_map(line => "{line}\n".bytes)
}

// All of a version's lines in order, or all of its reasons, and nothing else.
spec fn contents(version: Version) -> [u8] {
  match version {
    :ready(ad) => section(:headline, ad.headline)
      + section(:body, ad.body)
      + section(:small_print, ad.small_print)
    :reported(reasons) => reasons.flat_map(reason => "!!! NOT READY. {printable(reason)}\n".bytes)
  }
}

spec fn entry(title: Str, version: Version) -> [u8] {
  opaque

  "=== {title}\n".bytes + contents(version) + "\n"
}

// Each of a row's versions, below the name of its own space.
spec fn entries(spaces: [Space], row_title: Str, row: [Version]) -> [u8] {
  require row.size == spaces.size

  range_list(0, spaces.size)
    .flat_map(at => entry(version_title(printable(spaces[at].name), printable(row_title)), row[at]))
}

// Lines aren't indented or quoted, so that they can be copied as they are.
fn add_section(edit text: Text, part: Part, placed: Placed) {
  claim text == old text + section(part, placed)

  text.add("--- {versions.heading(part, placed.rank, placed.is_short)}\n")
  for line in placed.lines { text.add("{line}\n") }
}

fn add_version(edit text: Text, version: Version) {
  claim text == old text + contents(version)

  match version {
    :ready(ad) => for part in Part.all {
      if ad.placed(part) is some(placed) { add_section(edit text, part, placed) }
    }
    :reported(reasons) => for reason in reasons { text.add("!!! NOT READY. {printable(reason)}\n") }
  }
}

fn add_entry(edit text: Text, title: Str, version: Version) {
  claim text == old text + entry(title, version)

  text.add("=== {title}\n")
  add_version(edit text, version)
  text.add("\n")
}

fn row_text(spaces: [Space], row_title: Str, row: [Version]) -> Text {
  require row.size == spaces.size
  claim result == entries(spaces, row_title, row)

  shown_row = printable(row_title)  // It can be long, so it's searched once for all the spaces.
  var text = ""
  for at in 0..spaces.size {
    add_entry(edit text, version_title(printable(spaces[at].name), shown_row), row[at])
  }

  text
}

// A claim can't name the calls of a callback, so each row goes through this function.
fn send_row<E>(text: Str, add: fn(Str) fails E) { add(text) }

// Passes the file to `add` a row at a time, since a large campaign's is very long.
pub fn write<E>(supplied: Campaign, written: Deck, add: fn(Str) fails E) -> Totals {
  // Each row is sent once, whole and in order.
  claim if succeeds {
    send_row.calls.size == supplied.rows.size and send_row never failed
  }

  claim before send_row(text, _) {
    number = send_row.calls.size
    supplied.rows.get(number) is some(row)
      and text == entries(
        supplied.spaces,
        supplied.row_title(number),
        versions.of_row(supplied, written, row),
      )
  }

  claim if succeeds {
    result.ready + result.reported == supplied.rows.size * supplied.spaces.size
  }

  claim if succeeds {
    result.reported == supplied.rows.sum(
      row => versions.of_row(supplied, written, row).count(version => version is :reported(_))
    )
  }

  var totals = Totals {}
  for number, row in supplied.rows {
    made = versions.of_row(supplied, written, row)
    send_row(row_text(supplied.spaces, supplied.row_title(number), made), add)
    reported = made.count(version => version is :reported(_))
    totals.reported += reported
    totals.ready += made.size - reported
  }

  add("=== {totals.summary()}\n")
  totals
}
