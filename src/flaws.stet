// What can be awkward about a line that fits.
import ./campaign { Part }
import ./letters { Letter }
import ./wrap { Line }

pub table Flaw | message: Str {
  hyphen       | "breaks a word at a hyphen"
  split_cell   | "splits a cell across lines"
  lone_word    | "has a lone last word"
}

pub fn ends_at_hyphen(text: [Letter], line: Line) -> Bool {
  text.get(line.end) is some(:after_hyphen(_))
}

pub fn splits_cell(text: [Letter], line: Line) -> Bool { text.get(line.end) is some(:cell_space) }

// The last line, if it has no space or tie and is below a break that wasn't forced.
pub fn is_lone_word(text: [Letter], line: Line) -> Bool {
  0 < line.start <= line.end
    and line.end == text.size
    and text[line.start - 1] is not :line_break
    and not text[line.start..].any(Letter.is_white)
}

fn Flaw.is_in(self, part: Part, text: [Letter], line: Line) -> Bool {
  match self {
    :hyphen => ends_at_hyphen(text, line)
    :split_cell => part is :headline and splits_cell(text, line)
    :lone_word => part is not :headline and is_lone_word(text, line)
  }
}

pub fn of(part: Part, text: [Letter], lines: [Line]) -> List<Flaw> {
  Flaw.all.filter(flaw => lines.any(line => flaw.is_in(part, text, line)))
}
