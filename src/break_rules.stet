// What the claims in best_breaks.stet mean by the best breaks.
part of best_breaks

// The lines are an allowed way to break the text, and fit the box.
pub spec fn Job.allows(self, lines: [Line]) -> Bool {
  wrap.is_wrapping(lines, @text, @widths)
    and lines.size <= @max_lines
    and every line in lines { line.width <= @room }
}

spec fn hyphen_breaks(lines: [Line], text: [Letter]) -> Int {
  lines.count(line => text.get(line.end) is some(:after_hyphen(_)))
}

spec fn cell_breaks(lines: [Line], text: [Letter]) -> Int {
  lines.count(line => text.get(line.end) is some(:cell_space))
}

spec fn squares(lines: [Line]) -> Int { lines.sum(line => line.width * line.width) }

spec fn is_lone_last_word(line: Line, text: [Letter]) -> Bool {
  line.end == text.size
    and text.get(line.start - 1) is some(above)
    and above is not :line_break
    and every at in line.start..text.size { not text[at].char().is_space() }
}

spec fn lone_words(lines: [Line], text: [Letter]) -> Int {
  lines.count(line => is_lone_last_word(line, text))
}

// The copywriter's tests, in order. The lesser is the better.
spec fn Job.marks(self, lines: [Line]) -> (Int, Int, Int, Int) {
  if @part is :headline {
    (hyphen_breaks(lines, @text), cell_breaks(lines, @text), lines.size, squares(lines))
  } else {
    (hyphen_breaks(lines, @text), lines.size, cell_breaks(lines, @text), lone_words(lines, @text))
  }
}

// Where they first differ, `lines` has the longer line.
spec fn is_longer_first(lines: [Line], other: [Line]) -> Bool {
  decreases lines.size

  if lines.size == 0 or other.size == 0 { return true }
  if lines[0].end != other[0].end { return lines[0].end > other[0].end }
  is_longer_first(lines[1..], other[1..])
}

spec fn Job.is_no_worse(self, lines: [Line], other: [Line]) -> Bool {
  @marks(lines) < @marks(other)
    or (@marks(lines) == @marks(other) and is_longer_first(lines, other))
}

pub spec fn Job.is_best(self, lines: [Line]) -> Bool {
  @allows(lines) and every other: List<Line> {
    if @allows(other) { @is_no_worse(lines, other) }
  }
}
