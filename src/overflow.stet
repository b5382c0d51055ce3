// Measures and describes what falls outside a box.
import ./boxes { TextBox, Trial }
import ./letters { Letter, text_of }
import ./wrap { Line }

// All of the lines' width, less what's inside the box.
pub spec fn width_outside(box: TextBox, lines: [Line]) -> Int {
  inside = lines[..min(box.max_lines, lines.size)].sum(line => min(line.width, box.room()))
  lines.sum(line => line.width) - inside
}

// The width of all that's past the box's right edge or below its last line, in the font's units.
pub fn excess(box: TextBox, lines: [Line]) -> Int {
  claim result == width_outside(box, lines)

  room = box.room()
  var total = 0
  for at, line in lines {
    total += if at < box.max_lines { max(line.width - room, 0) } else { line.width }
  }

  total
}

// An exact fraction of a box's line, which lets boxes of any size be compared. Its bounds follow
// from those of Int and Length, and leave room to multiply any part by any whole.
pub data Share { part: i128, whole: Int }
  where -(1 << 90) <= part <= 1 << 90 and 0 < whole < 1 << 37

pub fn share_of_line(box: TextBox, width: Int) -> Share {
  claim never panics

  Share { part: i128(width) * box.type_size.units, whole: box.width.units * 1000 }
}

pub fn Share.exceeds(self, other: Share) -> Bool {
  claim never panics

  @part * other.whole > other.part * @whole
}

// This is for showing, and is rounded up.
pub fn percent_of_line(box: TextBox, width: Int) -> i128 {
  claim never panics

  (i128(width) * box.type_size.units).div_round(box.width.units * 10, :ceiling) else never
}

pub fn tenths_of_line(box: TextBox, width: Int) -> i128 {
  claim never panics
  claim (result - 1) * box.width.units * 100
    < width * box.type_size.units
    <= result * box.width.units * 100

  percent_of_line(box, width).div_round(10, :ceiling) else never
}

pub fn amount_text(tenths: i128) -> Text { "{tenths / 10}.{tenths % 10} lines over" }

// Names the first thing that doesn't fit.
fn describe(box: TextBox, text: [Letter], lines: [Line]) -> Text {
  if lines.first_where(line => line.width > box.room()) is some(wide) {
    return "“{text_of(text[wide.start..wide.end])}” is wider than the box"
  }

  rest = text_of(text[lines[box.max_lines].start..])
  "needs {lines.size} lines and has {box.max_lines}, so there's no room for “{rest}”"
}

// Says why a draft can't be used in the box that it was tried in, or returns none if it can.
pub fn objection(box: TextBox, trial: Trial) -> Text? {
  match trial {
    :fits(_) => none
    :empty => "nothing is written yet"
    :mistaken(mistake) => mistake.message()
    :overflows(measured, lines) => describe(box, measured.text, lines)
  }
}
