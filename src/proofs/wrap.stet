// Why a text fits with its lines filled from the top, if it fits at all.
part of wrap

// A text is never turned down when some other choice of breaks would have made it fit.
pub proof fn no_wrapping_is_better(text: [Letter], widths: [Width], room: Int, other: [Line]) {
  require text.size == widths.size, is_wrapping(other, text, widths)
  require every line in other { line.width <= room }
  claim if wrap(text, widths, room) returns lines {
    lines.size <= other.size and every line in lines { line.width <= room }
  }

  if wrap(text, widths, room) returns lines { stays_ahead(text, widths, room, lines, other, 0, 0) }
}

proof fn stays_ahead(
  text: [Letter],
  widths: [Width],
  room: Int,
  lines: [Line],
  other: [Line],
  at: Int,
  other_at: Int,
) {
  require is_wrapping(lines, text, widths), is_wrapping(other, text, widths)
  require every line in lines { is_fullest(line, text, widths, room) }
  require every line in other { line.width <= room }
  require 0 <= at < lines.size, 0 <= other_at < other.size
  require lines[at].start >= other[other_at].start
  claim lines.size - at <= other.size - other_at
  claim every later in at..lines.size { lines[later].width <= room }
  decreases other.size - other_at

  (line, rival) = (lines[at], other[other_at])
  if other_at + 1 < other.size and line.start >= other[other_at + 1].start {
    stays_ahead(text, widths, room, lines, other, at, other_at + 1)
  } else {
    // The rest of the rival fits on this line.
    prove may_be_line(text, line.start, rival.end)
    prove widths[line.start..rival.end].sum() <= rival.width

    // So this line reaches at least as far.
    prove line.end >= rival.end and line.width <= room
    if at + 1 < lines.size {
      stays_ahead(text, widths, room, lines, other, at + 1, other_at + 1)
    }
  }
}
