// What the claims mean by a text that fits its box.
part of boxes

spec fn TextBox.has_widths(self, measured: Measured) -> Bool {
  every at, letter in measured.text { @font.width(letter.char()) == measured.widths[at] }
}

spec fn TextBox.holds(self, lines: [Line]) -> Bool {
  lines.size <= @max_lines
    and every line in lines { line.width * @type_size.units <= @width.units * 1000 }
}

spec fn TextBox.is_verdict(self, trial: Trial, measured: Measured, lines: [Line]) -> Bool {
  if @holds(lines) {
    trial == :fits(measured)
  } else {
    trial is :overflows(text, shown) and text == measured and shown == lines
  }
}

// The rules for a final text are stated on its characters, as a designer gets them.
pub spec fn fits_in(lines: [Text], box: TextBox) -> Bool {
  lines.size <= box.max_lines and every line in lines { fits_across(line.chars.remaining(), box) }
}

pub spec fn fits_across(line: [Char], box: TextBox) -> Bool {
  every char in line { box.font.width(char) is not none }
    and line.sum(char => Int(box.font.width(char) else 0)) * box.type_size.units
      <= box.width.units * 1000
}

// The lines are the whole text. It's broken only at gaps and marked hyphens, and at every one of
// its line breaks.
pub spec fn spells_out(lines: [Text], text: [Letter]) -> Bool {
  decreases lines.size

  first = lines.first() else return false
  chars = first.chars.remaining()
  chars.size <= text.size
    and chars == text[..chars.size].map(letter => letter.char())
    and every at in 0..chars.size { text[at] is not :line_break }
    and if lines.size == 1 {
      chars.size == text.size
    } else {
      chars.size < text.size and match text[chars.size] {
        :space | :cell_space | :line_break => spells_out(lines[1..], text[chars.size + 1..])
        :after_hyphen(_) => spells_out(lines[1..], text[chars.size..])
        :fixed(_) | :priced(_) => false
      }
    }
}

// The lines are the whole text, broken only where this box may break it.
pub spec fn is_set_in(lines: [Text], text: [Letter], box: TextBox, part: Part) -> Bool {
  box.measure(part, text) returns measured and spells_out(lines, measured.text)
}
