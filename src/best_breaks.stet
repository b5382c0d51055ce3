// Finds the best of the ways to break a text that fit its box.
//
// It works back from the end of the text, since the best way to set the rest from some line's start
// doesn't depend on the lines above, but only on how many lines they leave.
part break_rules, proofs/best_breaks

import ./campaign { Part }
import ./flaws
import ./fonts { Width }
import ./letters { Letter }
import ./wrap { Line }

// A text, and the box that it has to be set in.
pub data Job { part: Part, text: [Letter], widths: [Width], room: Int, max_lines: Size }
  where text.size == widths.size

// What counts against some lines. `raggedness` is the sum of the squares of a headline's widths,
// and otherwise is 1 for a lone last word.
data Cost { hyphens: Int = 0, split_cells: Int = 0, lines: Size = 0, raggedness: i128 = 0 }

// The best way to set the rest of the text, given by its first line and the cost of all its lines.
data Way { first: Line, cost: Cost }

// The ways from one start, with the best first. Each is the best that has fewer lines than the one
// before it. There's seldom more than one, however many lines the box has.
type Ways = List<Way>

fn best_within(ways: [Way], max_lines: Int) -> Way? {
  ways.first_where(way => way.cost.lines <= max_lines)
}

// The cost of a line and of those below it.
fn Job.cost_of(self, line: Line, below: Cost) -> Cost {
  claim result.total() == @total([line]).plus(below.total()) and result.lines == below.lines + 1

  raggedness = if @part is :headline {
    i128(line.width) * line.width
  } else {
    i128(Int(flaws.is_lone_word(@text, line)))
  }

  Cost {
    hyphens: below.hyphens + Int(flaws.ends_at_hyphen(@text, line)),
    split_cells: below.split_cells + Int(flaws.splits_cell(@text, line)),
    lines: below.lines + 1,
    raggedness: below.raggedness + raggedness,
  }
}

// The lesser is the better.
fn Job.sort_key(self, way: Way) -> (Int, Int, Int, i128, Int) {
  Cost { hyphens, split_cells, lines, raggedness } = way.cost
  if @part is :headline {
    (hyphens, split_cells, lines, raggedness, -way.first.end)
  } else {
    (hyphens, lines, split_cells, raggedness, -way.first.end)
  }
}

// `known` has the ways from each later start.
fn Job.cost_below(self, known: [Ways], end: Size, max_lines: Int) -> Cost? {
  if max_lines < 0 { return none }
  if end == @text.size { return Cost {} }
  best_within(known[wrap.next_start(@text, end)], max_lines)?.cost
}

// Tries each first line that fits.
fn Job.best_way(self, known: [Ways], start: Size, max_lines: Size) -> Way? {
  require start <= @text.size, known.size == @text.size + 1
  claim if result is some(way) {
    @is_real(way, start, known) and 0 < way.cost.lines <= max_lines
  }

  claim @beats_firsts(result, known, start, max_lines, known.size)

  var best: Way? = none, width = 0
  for end in start..@text.size + 1 {
    invariant end <= @text.size and width == @widths[start..end].sum()
    invariant every at in start..end { @text[at] is not :line_break }
    invariant @beats_firsts(best, known, start, max_lines, end)

    if width > @room { break }

    is_last = end == @text.size
    if (is_last or wrap.may_break(@text, start, end))
        and @cost_below(known, end, max_lines - 1) is some(below) {
      first = Line { start, end, width }
      way = Way { first, cost: @cost_of(first, below) }
      if best is not some(rival) or @sort_key(way) < @sort_key(rival) { best = way }
    }

    if is_last or @text[end] is :line_break { break }
    width += @widths[end]
  }

  best
}

fn Job.ways_from(self, known: [Ways], start: Size) -> Ways {
  require start <= @text.size, known.size == @text.size + 1
  proved require @is_solved_from(known, start + 1)
  claim every way in result { @is_real(way, start, known) }
  claim @has_best(result, start)

  var ways = Ways(), max_lines = @max_lines
  loop {
    invariant every way in ways { @is_real(way, start, known) and way.cost.lines > max_lines }
    invariant every more in max_lines + 1..=@max_lines {
      @beats_all(best_within(ways, more), start, more) and best_within(ways, more) is not none
    }

    best = @best_way(known, start, max_lines)
    prove every other: List<Line> {
      if @sets_rest(other, start) and other.size <= max_lines {
        @beats(best, @total(other), other[0])
      }
    } by {
      best_first_line_is_best(self, best, known, start, max_lines, other)
    }

    way = best else return ways
    ways.push(way)
    max_lines = way.cost.lines - 1
  }
}

fn Job.may_start_line(self, at: Size) -> Bool {
  at == 0 or @text[at - 1].is_gap() or @text.get(at) is some(:after_hyphen(_))
}

// The ways from each letter at which a line may start.
fn Job.all_ways(self) -> List<Ways> {
  claim @is_solved_from(result, 0) and @are_real(result)

  var known = List.filled(@text.size + 1, Ways())
  for start in reverse 0..known.size {
    // Every later start has its best ways already.
    invariant @is_solved_from(known, start) and @are_real(known)
    invariant every earlier in 0..start { known[earlier].is_empty() }

    if @may_start_line(start) { known[start] = @ways_from(known, start) }
  }

  known
}

// The best way from the start of each of the best lines.
fn Job.best_ways(self) -> List<Way>? {
  claim if result is some(ways) {
    @is_whole_chain(ways, ways.map(way => way.first))
      and ways[0].first.start == 0
      and ways.size <= @max_lines
      and @beats_all(ways[0], 0, @max_lines)
  } else {
    @beats_all(none, 0, @max_lines)
  }

  known = @all_ways()
  var way = try best_within(known[0], @max_lines)
  var ways: List<Way> = [way]
  while way.first.end < @text.size {
    invariant ways.last() == way and @is_real(way, way.first.start, known) and @is_chain(ways)
    invariant ways[0] == best_within(known[0], @max_lines)
      and ways.size - 1 + way.cost.lines <= @max_lines

    way = best_within(known[wrap.next_start(@text, way.first.end)], way.cost.lines - 1)
      else panic("each way goes on to the end")
    ways.push(way)
  }

  ways
}

// Returns none if there's no way to fit the text.
pub fn Job.best_lines(self) -> List<Line>? {
  claim match result {
    some(lines) => @is_best(lines)
    none => every other: List<Line> { not @allows(other) }
  }

  // Many texts fit on one line, and no order has anything better.
  whole = Line { start: 0, end: @text.size, width: @widths.sum(width => Int(width)) }
  if whole.width <= @room and @max_lines > 0 and not @text.has(:line_break) { return [whole] }

  ways = try @best_ways()
  lines = ways.map(way => way.first)
  prove every other: List<Line> {
    if @allows(other) { @is_no_worse(lines, other) }
  } by {
    chain_is_best(self, ways, lines, other)
  }

  lines
}
