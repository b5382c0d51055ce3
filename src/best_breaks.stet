// Finds the best of the ways to break a text that fit its box.
//
// It works back from the end of the text, since the best way to set the rest from some line's start
// doesn't depend on the lines above, but only on how many lines they leave.
import ./campaign { Part }
import ./flaws
import ./fonts { Width }
import ./letters { Letter }
import ./wrap { Line }

// A text, and the box that it has to be set in.
pub data Job { part: Part, text: [Letter], widths: [Width], room: Int, max_lines: Size }
  where text.size == widths.size

// What counts against some lines. `raggedness` is the sum of the squares of a headline's widths,
// and otherwise is 1 for a lone last word.
data Cost { hyphens: Int = 0, split_cells: Int = 0, lines: Size = 0, raggedness: i128 = 0 }

// The best way to set the rest of the text, given by its first line and the cost of all its lines.
data Way { first: Line, cost: Cost }

// The ways from one start, with the best first. Each is the best that has fewer lines than the one
// before it. There's seldom more than one, however many lines the box has.
type Ways = List<Way>

fn best_within(ways: [Way], max_lines: Int) -> Way? {
  ways.first_where(way => way.cost.lines <= max_lines)
}

// The cost of a line and of those below it.
fn Job.cost_of(self, line: Line, below: Cost) -> Cost {
  raggedness = if @part is :headline {
    i128(line.width) * line.width
  } else {
    i128(Int(flaws.is_lone_word(@text, line)))
  }

  Cost {
    hyphens: below.hyphens + Int(flaws.ends_at_hyphen(@text, line)),
    split_cells: below.split_cells + Int(flaws.splits_cell(@text, line)),
    lines: below.lines + 1,
    raggedness: below.raggedness + raggedness,
  }
}

// The lesser is the better.
fn Job.sort_key(self, way: Way) -> (Int, Int, Int, i128, Int) {
  Cost { hyphens, split_cells, lines, raggedness } = way.cost
  if @part is :headline {
    (hyphens, split_cells, lines, raggedness, -way.first.end)
  } else {
    (hyphens, lines, split_cells, raggedness, -way.first.end)
  }
}

// `known` has the ways from each later start.
fn Job.cost_below(self, known: [Ways], end: Size, max_lines: Int) -> Cost? {
  if max_lines < 0 { return none }
  if end == @text.size { return Cost {} }
  best_within(known[wrap.next_start(@text, end)], max_lines)?.cost
}

// Tries each first line that fits.
fn Job.best_way(self, known: [Ways], start: Size, max_lines: Int) -> Way? {
  var best: Way? = none, width = 0
  for end in start..@text.size + 1 {
    if width > @room { break }

    is_last = end == @text.size
    if (is_last or wrap.may_break(@text, start, end))
        and @cost_below(known, end, max_lines - 1) is some(below) {
      first = Line { start, end, width }
      way = Way { first, cost: @cost_of(first, below) }
      if best is not some(rival) or @sort_key(way) < @sort_key(rival) { best = way }
    }

    if is_last or @text[end] is :line_break { break }
    width += @widths[end]
  }

  best
}

fn Job.ways_from(self, known: [Ways], start: Size) -> Ways {
  var ways = Ways(), max_lines: Int = @max_lines
  while @best_way(known, start, max_lines) is some(way) {
    ways.push(way)
    max_lines = way.cost.lines - 1
  }

  ways
}

fn Job.may_start_line(self, at: Size) -> Bool {
  at == 0 or @text[at - 1].is_gap() or @text.get(at) is some(:after_hyphen(_))
}

// The ways from each letter at which a line may start.
fn Job.all_ways(self) -> List<Ways> {
  var known = List.filled(@text.size + 1, Ways())
  for start in reverse 0..known.size {
    if @may_start_line(start) { known[start] = @ways_from(known, start) }
  }

  known
}

// Returns none if there's no way to fit the text.
pub fn Job.best_lines(self) -> List<Line>? {
  // Many texts fit on one line, and no order has anything better.
  whole = Line { start: 0, end: @text.size, width: @widths.sum(width => Int(width)) }
  if whole.width <= @room and @max_lines > 0 and not @text.has(:line_break) { return [whole] }

  known = @all_ways()
  var lines = List<Line>(), start: Size = 0
  loop {
    line = (try best_within(known[start], @max_lines - lines.size)).first
    lines.push(line)
    if line.end == @text.size { return lines }
    start = wrap.next_start(@text, line.end)
  }
}
