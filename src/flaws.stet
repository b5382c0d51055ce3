// What can be awkward about a line that fits.
import ./letters { Letter }
import ./wrap { Line }

pub fn ends_at_hyphen(text: [Letter], line: Line) -> Bool {
  text.get(line.end) is some(:after_hyphen(_))
}

pub fn splits_cell(text: [Letter], line: Line) -> Bool { text.get(line.end) is some(:cell_space) }

// The last line, if it has no space or tie and is below a break that wasn't forced.
pub fn is_lone_word(text: [Letter], line: Line) -> Bool {
  0 < line.start <= line.end
    and line.end == text.size
    and text[line.start - 1] is not :line_break
    and not text[line.start..].any(Letter.is_white)
}
