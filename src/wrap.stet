// Breaks a text into lines. It never cuts anything, so the lines may be too many or too wide.
part proofs/wrap

import ./fonts { Width }
import ./letters { Letter }

// A text as one box may break it, and the width of each of its letters.
pub data Measured { text: List<Letter>, widths: List<Width> } where text.size == widths.size

// The letters in `start..end`. The gap at which a line breaks belongs to neither line.
pub data Line { start: Size, end: Size, width: Int }

// Where the line starts that's below one that ends at `end`. A break at a hyphen drops nothing.
pub fn next_start(text: [Letter], end: Size) -> Size {
  require end < text.size

  if text[end].is_gap() { end + 1 } else { end }
}

// Whether a line from `start` may break just before the letter at `end`.
pub fn may_break(text: [Letter], start: Size, end: Size) -> Bool {
  require end < text.size

  text[end].is_gap() or (text[end] is :after_hyphen(_) and start < end)
}

// A line ends at a gap, after a hyphen that may break or at the end of the text, and doesn't run
// past a line break.
pub spec fn may_be_line(text: [Letter], start: Int, end: Int) -> Bool {
  0 <= start <= end <= text.size
    and (end == text.size
      or text[end] is :space | :cell_space | :line_break
      or (text[end] is :after_hyphen(_) and start < end))
    and every at in start..end { text[at] is not :line_break }
}

pub spec fn is_line_of(line: Line, text: [Letter], widths: [Width]) -> Bool {
  text.size == widths.size
    and may_be_line(text, line.start, line.end)
    and line.width == widths[line.start..line.end].sum()
}

// Nothing but one gap is between the lines, or nothing at all after a hyphen.
pub spec fn is_below(line: Line, above: Line, text: [Letter]) -> Bool {
  text.get(above.end) is some(letter)
    and line.start
      == if letter is :space | :cell_space | :line_break { above.end + 1 } else { above.end }
}

// The lines hold the whole text in order.
pub spec fn is_wrapping(lines: [Line], text: [Letter], widths: [Width]) -> Bool {
  lines.size > 0
    and lines[0].start == 0
    and lines[lines.size - 1].end == text.size
    and every line in lines { is_line_of(line, text, widths) }
    and every at in 1..lines.size { is_below(lines[at], lines[at - 1], text) }
}

// If any line from the same start fits, this one does too, and is at least as long.
pub spec fn is_fullest(line: Line, text: [Letter], widths: [Width], room: Int) -> Bool {
  every end in line.start..=widths.size {
    if may_be_line(text, line.start, end) and widths[line.start..end].sum() <= room {
      line.end >= end and line.width <= room
    }
  }
}

// Takes as much as fits in `room`, or as little as it can if nothing does.
fn next_line(text: [Letter], widths: [Width], start: Size, room: Int) -> Line {
  require start <= text.size, text.size == widths.size
  claim result.start == start and is_line_of(result, text, widths)
  claim is_fullest(result, text, widths, room)

  var longest: Line? = none, width = 0
  for end in start..text.size {
    invariant width == widths[start..end].sum()
    invariant every at in start..end { text[at] is not :line_break }
    invariant if longest is some(line) {
      line.start == start and is_line_of(line, text, widths) and line.width <= room
    }

    invariant every at in start..end {
      if may_break(text, start, at) { longest is some(line) and line.end >= at }
    }

    if may_break(text, start, end) {
      line = Line { start, end, width }
      if width > room { return longest else line }
      if text[end] is :line_break { return line }
      longest = line
    }

    width += widths[end]
  }

  rest = Line { start, end: text.size, width }
  if width > room { longest else rest } else { rest }
}

pub fn wrap(text: [Letter], widths: [Width], room: Int) -> List<Line> {
  require text.size == widths.size
  claim is_wrapping(result, text, widths)
  claim every line in result { is_fullest(line, text, widths, room) }

  var lines = List<Line>(), start: Size = 0
  loop {
    invariant if lines.last() is some(last) {
      last.end < text.size and start == next_start(text, last.end)
    } else {
      start == 0
    }

    line = next_line(text, widths, start, room)
    lines.push(line)
    if line.end == text.size { return lines }
    start = next_start(text, line.end)
  }
}
