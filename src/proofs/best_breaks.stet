// Why working back from the end of a text finds its best breaks.
part of best_breaks

spec fn Job.allows_line(self, line: Line) -> Bool {
  wrap.is_line_of(line, @text, @widths) and line.width <= @room
}

// The lines fit across, and hold all of the text from `start` on.
spec fn Job.sets_rest(self, lines: [Line], start: Int) -> Bool {
  lines.size > 0
    and lines[0].start == start
    and lines[lines.size - 1].end == @text.size
    and every line in lines { @allows_line(line) }
    and every at in 1..lines.size { wrap.is_below(lines[at], lines[at - 1], @text) }
}

spec fn Job.start_below(self, line: Line) -> Int {
  if @text.get(line.end) is some(:after_hyphen(_)) { line.end } else { line.end + 1 }
}

// A Cost with no limits.
spec data Total { hyphens: Int, split_cells: Int, lines: Int, raggedness: Int }

spec fn Cost.total(self) -> Total {
  Total {
    hyphens: @hyphens,
    split_cells: @split_cells,
    lines: @lines,
    raggedness: Int(@raggedness),
  }
}

spec fn Job.total(self, lines: [Line]) -> Total {
  opaque

  Total {
    hyphens: hyphen_breaks(lines, @text),
    split_cells: cell_breaks(lines, @text),
    lines: lines.size,
    raggedness: if @part is :headline { squares(lines) } else { lone_words(lines, @text) },
  }
}

spec fn Total.plus(self, other: Total) -> Total {
  Total {
    hyphens: @hyphens + other.hyphens,
    split_cells: @split_cells + other.split_cells,
    lines: @lines + other.lines,
    raggedness: @raggedness + other.raggedness,
  }
}

spec fn Job.key(self, total: Total, first: Line) -> (Int, Int, Int, Int, Int) {
  if @part is :headline {
    (total.hyphens, total.split_cells, total.lines, total.raggedness, -first.end)
  } else {
    (total.hyphens, total.lines, total.split_cells, total.raggedness, -first.end)
  }
}

spec fn Job.beats(self, best: Way?, total: Total, first: Line) -> Bool {
  best is some(way) and @key(way.cost.total(), way.first) <= @key(total, first)
}

// Nothing that sets the rest of the text in so many lines is better.
spec fn Job.beats_all(self, best: Way?, start: Int, max_lines: Int) -> Bool {
  opaque

  every other: List<Line> {
    if @sets_rest(other, start) and other.size <= max_lines {
      @beats(best, @total(other), other[0])
    }
  }
}

// The way's first line fits, and `known` has a way to go on from it at the cost that it gives.
spec fn Job.is_real(self, way: Way, start: Int, known: [Ways]) -> Bool {
  known.size == @text.size + 1
    and way.first.start == start
    and @allows_line(way.first)
    and @cost_below(known, way.first.end, way.cost.lines - 1) is some(below)
    and way.cost.total() == @total([way.first]).plus(below.total())
}

spec fn Job.has_best(self, ways: [Way], start: Int) -> Bool {
  every max_lines in 0..=@max_lines { @beats_all(best_within(ways, max_lines), start, max_lines) }
}

spec fn Job.is_solved_from(self, known: [Ways], from: Int) -> Bool {
  known.size == @text.size + 1 and every start in max(from, 0)..known.size {
    if @may_start_line(start) { @has_best(known[start], start) }
  }
}

spec fn Job.are_real(self, known: [Ways]) -> Bool {
  every start, ways in known {
    every way in ways { @is_real(way, start, known) }
  }
}

proof fn first_and_rest(job: Job, lines: [Line], start: Int) {
  require job.sets_rest(lines, start)
  claim job.allows_line(lines[0]) and job.total(lines).lines == lines.size
  claim job.total(lines) == job.total([lines[0]]).plus(job.total(lines[1..]))
  claim (lines.size == 1) == (lines[0].end == job.text.size)
  claim if lines.size == 1 {
    job.total(lines[1..]) == Cost {}.total()
  } else {
    job.sets_rest(lines[1..], job.start_below(lines[0]))
  }
}

// No first line is better, with the best that's known below it.
spec fn Job.beats_firsts(
  self,
  best: Way?,
  known: [Ways],
  start: Int,
  max_lines: Size,
  before: Int,
) -> Bool {
  known.size == @text.size + 1 and every line: Line {
    if line.start == start
        and line.end < before
        and @allows_line(line)
        and @cost_below(known, line.end, max_lines - 1) is some(below) {
      @beats(best, @total([line]).plus(below.total()), line)
    }
  }
}

proof fn best_first_line_is_best(
  job: Job,
  best: Way?,
  known: [Ways],
  start: Size,
  max_lines: Size,
  other: [Line],
) {
  require max_lines <= job.max_lines, job.is_solved_from(known, start + 1)
  require job.beats_firsts(best, known, start, max_lines, known.size)
  require job.sets_rest(other, start), other.size <= max_lines
  claim job.beats(best, job.total(other), other[0])

  first_and_rest(job, other, start)
  if other.size > 1 {
    // The rival's second line starts where the best ways are known.
    next = job.start_below(other[0])
    prove start < next <= job.text.size and job.may_start_line(next)  // It's below a break.
    rest = best_within(known[next], max_lines - 1)

    // So the rest of the rival is no better than the best from there.
    prove job.beats_all(rest, next, max_lines - 1)
    prove job.beats(rest, job.total(other[1..]), other[1..][0])

    // And that's what its first line was tried with.
    prove job.cost_below(known, other[0].end, max_lines - 1) == rest?.cost
  }
}

// Each way is the best for its number of lines, and goes on with the next.
spec fn Job.is_chain(self, ways: [Way]) -> Bool {
  every way in ways {
    @allows_line(way.first) and @beats_all(way, way.first.start, way.cost.lines)
  }
    and every at in 1..ways.size {
      wrap.is_below(ways[at].first, ways[at - 1].first, @text)
        and ways[at - 1].cost.total() == @total([ways[at - 1].first]).plus(ways[at].cost.total())
    }
}

spec fn Job.is_whole_chain(self, ways: [Way], lines: [Line]) -> Bool {
  @is_chain(ways)
    and ways.last() is some(last)
    and last.first.end == @text.size
    and last.cost.total() == @total([last.first])
    and lines.size == ways.size
    and every at, way in ways { lines[at] == way.first }
}

proof fn chain_has_its_cost(job: Job, ways: [Way], lines: [Line]) {
  require job.is_whole_chain(ways, lines)
  claim job.sets_rest(lines, lines[0].start) and ways[0].cost.total() == job.total(lines)
  claim if ways.size > 1 { job.is_whole_chain(ways[1..], lines[1..]) }
  decreases ways.size

  first_and_rest(job, lines, lines[0].start)
  if ways.size > 1 { chain_has_its_cost(job, ways[1..], lines[1..]) }
}

proof fn chain_is_best(job: Job, ways: [Way], lines: [Line], other: [Line]) {
  require job.is_whole_chain(ways, lines), job.sets_rest(other, lines[0].start)
  require job.beats(ways[0], job.total(other), other[0])
  claim job.is_no_worse(lines, other)
  decreases ways.size

  chain_has_its_cost(job, ways, lines)
  first_and_rest(job, lines, lines[0].start)
  first_and_rest(job, other, lines[0].start)

  // If they tie as far as their first lines, the rest settles it.
  if ways.size > 1 and job.total(lines) == job.total(other) and lines[0].end == other[0].end {
    prove lines[0] == other[0]
    prove job.total(lines[1..]) == job.total(other[1..])
    chain_has_its_cost(job, ways[1..], lines[1..])
    prove job.beats_all(ways[1], lines[1].start, other.size - 1)
    chain_is_best(job, ways[1..], lines[1..], other[1..])
  }
}
