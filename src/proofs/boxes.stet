// Why lines that wrap a text still fit and spell it out once they're plain characters.
part of boxes

pub proof fn line_fits_across(box: TextBox, measured: Measured, line: Line) {
  require box.has_widths(measured)
  require wrap.is_line_of(line, measured.text, measured.widths), line.width <= box.room()
  claim fits_across(measured.text[line.start..line.end].map(letter => letter.char()), box)
}

pub proof fn rest_is_spelled_out(
  text: [Letter],
  widths: [fonts.Width],
  lines: [Line],
  texts: [Text],
  from: Int,
) {
  require wrap.is_wrapping(lines, text, widths), 0 <= from < lines.size, texts.size == lines.size
  require every at, line in lines {
    texts[at].chars.remaining() == text[line.start..line.end].map(letter => letter.char())
  }

  claim spells_out(texts[from..], text[lines[from].start..])
  decreases lines.size - from

  if from + 1 < lines.size { rest_is_spelled_out(text, widths, lines, texts, from + 1) }
}
