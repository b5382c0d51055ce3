// The box that holds one text in an ad, and the choice of a wording that fits it.
import ./best_breaks { Job }
import ./campaign { Part }
import ./flaws { Flaw }
import ./fonts { Font }
import ./hyphens
import ./letters { Letter, text_of }
import ./short_forms
import ./spacing
import ./wording { Mistake, Row, Wording }
import ./wrap { Line, Measured }

pub type Hundredths = Decimal(2)

// In any unit, such as points or pixels. The limit keeps the arithmetic exact.
pub type Length = Hundredths where 0 < it <= 1_000_000

pub fn parse_length(text: Str) -> Length? { Length.of(try Hundredths.read(text)) }

pub data TextBox { font: Frozen<Font>, type_size: Length, width: Length, max_lines: Size }

// The box's width in the font's units.
pub fn TextBox.room(self) -> Int { @width.units * 1000 / @type_size.units }

spec fn TextBox.has_widths(self, measured: Measured) -> Bool {
  every at, letter in measured.text { @font.width(letter.char()) == measured.widths[at] }
}

pub fn TextBox.measure(self, part: Part, text: [Letter]) -> Measured {
  claim fails == text.any(letter => @font.width(letter.char()) is none)
  claim if succeeds { @has_widths(result) }

  // The text reads the same, and neither small print nor a price cell gains a place to break.
  claim if succeeds {
    result.text.size == text.size and every at, letter in text {
      result.text[at] == letter
        or (part is not :small_print
          and letter is :fixed(char)
          and result.text[at] == :after_hyphen(char))
    }
  }

  claim if succeeds and part is not :small_print {
    result.text == hyphens.allow_breaks(text, result.widths, @room())
  }

  widths = @font.measure(text)
  if part is :small_print { return Measured { text, widths } }
  Measured { text: hyphens.allow_breaks(text, widths, @room()), widths }
}

// One wording, filled in from one row.
pub type Draft = empty | ready(List<Letter>) | mistaken(Mistake)

pub fn Draft.of(source: Str, columns: [Text], row: Row) -> Draft {
  claim if result is :ready(text) { wording.is_filling(text, source, columns, row) }

  // A good wording is never passed over as empty, or held back as mistaken.
  claim (result is :empty) == every char in source.chars { char.is_space() }
  claim (result is :mistaken(_)) == (wording.filled(spacing.tidy(source), columns, row) is none)

  text = (Wording.parse(source, columns).fill(row)) catch mistake { return :mistaken(mistake) }
  if text.is_empty() { :empty } else { :ready(text) }
}

// One wording's drafts from one row. It has a short one only if short forms change it.
pub data Candidate { full: Draft, short: Draft? = none }

pub fn Candidate.of(source: Str, columns: [Text], row: Row) -> Candidate {
  claim result.full == Draft.of(source, columns, row)
  claim match short_forms.shortened(columns, row) {
    some(short_row) => result.draft(true) == Draft.of(source, columns, short_row)
    none => result.short is none
  }

  full = Draft.of(source, columns, row)
  short_row = short_forms.shortened(columns, row) else return Candidate { full }
  short = Draft.of(source, columns, short_row)
  Candidate { short: if short == full { none } else { short }, full }
}

pub fn Candidate.draft(self, is_short: Bool) -> read Draft {
  if is_short and @short is some(short) { short } else { @full }
}

// How one draft fares in one box. Filling lines from the top settles that, so the best breaks are
// only looked for once a draft is chosen.
pub type Trial = empty | fits(Measured) | overflows(Measured, List<Line>) | mistaken(Mistake)

spec fn TextBox.is_verdict(self, trial: Trial, measured: Measured, lines: [Line]) -> Bool {
  if @holds(lines) {
    trial == :fits(measured)
  } else {
    trial is :overflows(text, shown) and text == measured and shown == lines
  }
}

spec fn TextBox.holds(self, lines: [Line]) -> Bool {
  lines.size <= @max_lines
    and every line in lines { line.width * @type_size.units <= @width.units * 1000 }
}

pub fn TextBox.try_draft(self, part: Part, draft: Draft) -> Trial {
  claim (result is :empty) == (draft is :empty)
  claim (result is :fits(_) | :overflows(..))
    == (draft is :ready(text) and every letter in text { @font.width(letter.char()) is not none })
  claim if result is :fits(_) | :overflows(..) {
    draft is :ready(text)
      and @measure(part, text) returns measured
      and @is_verdict(result, measured, wrap.wrap(measured.text, measured.widths, @room()))
  }

  // A wording that fits has best breaks.
  claim if result is :fits(measured) { @job(part, measured).best_lines() is not none }

  // A wording is too long only if no allowed breaks make it fit.
  claim if result is :overflows(..) and draft is :ready(text) {
    @measure(part, text) returns measured
      and every other: List<Line> { not @job(part, measured).allows(other) }
  }

  match draft {
    :empty => :empty
    :mistaken(mistake) => :mistaken(mistake)
    :ready(text) => {
      measured = @measure(part, text) catch e { return :mistaken(:no_width(e.char)) }
      room = @room()
      lines = wrap.wrap(measured.text, measured.widths, room)
      fits = lines.size <= @max_lines and lines.all(line => line.width <= room)
      prove every other: List<Line> {
        if @job(part, measured).allows(other) { fits }
      } by {
        wrap.no_wrapping_is_better(measured.text, measured.widths, room, other)
      }

      if fits { :fits(measured) } else { :overflows(measured, lines) }
    }
  }
}

// How a wording fares in one box, by the last of its drafts that was tried.
pub data Attempt { trial: Trial, is_short: Bool = false }

// A wording that's too long in full is tried once more, with its short forms. Small print isn't,
// since it's never shortened.
pub fn TextBox.attempt(self, part: Part, candidate: Candidate) -> Attempt {
  claim result.trial == @try_draft(part, candidate.draft(result.is_short))
  claim result.is_short
    == (part is not :small_print
      and candidate.short is not none
      and @try_draft(part, candidate.full) is :overflows(..))

  trial = @try_draft(part, candidate.full)
  if trial is :overflows(..) and part is not :small_print and candidate.short is some(short) {
    return Attempt { trial: @try_draft(part, short), is_short: true }
  }

  Attempt { trial }
}

// In a campaign with no column of short forms, a wording fares just as it does in full.
pub proof fn only_short_columns_shorten(
  box: TextBox,
  part: Part,
  source: Str,
  columns: [Text],
  row: Row,
) {
  require every name in columns { not (name.starts_with("short ") and columns.has(name[6..])) }
  claim if Candidate.of(source, columns, row) returns candidate
      and box.attempt(part, candidate) returns attempt {
    not attempt.is_short and attempt.trial == box.try_draft(part, Draft.of(source, columns, row))
  }
}

// The wording that settles a box: the first that fits or has a mistake, or else the last resort.
// One with a mistake might have fitted, so it doesn't give way to its fallback.
fn deciding_rank(attempts: [Attempt]) -> Size? {
  attempts.find_where(attempt => attempt.trial is :fits(_) | :mistaken(_))
    else attempts.find_last_where(attempt => attempt.trial is :overflows(..))
}

// Returns the rank of the wording that the box gets, if it gets one.
pub fn chosen(attempts: [Attempt]) -> Size? {
  claim if result is some(at) { at < attempts.size }
  claim every at, attempt in attempts {
    (result == at)
      == (attempt.trial is :fits(_)
        and every earlier in attempts[..at] { earlier.trial is :empty | :overflows(..) })
  }

  rank = try deciding_rank(attempts)
  if attempts[rank].trial is :fits(_) { rank } else { none }
}

// Returns the rank of the wording that settles the box, and how that fared. If nothing is written,
// it's the preferred one, which is empty.
pub fn TextBox.settle(self, part: Part, candidates: [Candidate]) -> (Size, Attempt) {
  var attempts = @attempts(part, candidates)
  rank = deciding_rank(attempts) else return (0, Attempt { trial: :empty })
  (rank, attempts.swap_remove(rank))
}

// The final text for a box. `rank` is its wording's place in the order of preference, from 0.
pub data Placed { rank: Size, is_short: Bool = false, lines: List<Text>, flaws: List<Flaw> = [] }

// The rules for a final text are stated on its characters, as a designer gets them.
pub spec fn fits_in(lines: [Text], box: TextBox) -> Bool {
  lines.size <= box.max_lines and every line in lines { fits_across(line.chars.remaining(), box) }
}

pub spec fn fits_across(line: [Char], box: TextBox) -> Bool {
  every char in line { box.font.width(char) is not none }
    and line.sum(char => Int(box.font.width(char) else 0)) * box.type_size.units
      <= box.width.units * 1000
}

// The lines are the whole text. It's broken only at gaps and marked hyphens, and at every one of
// its line breaks.
pub spec fn spells_out(lines: [Text], text: [Letter]) -> Bool {
  decreases lines.size

  first = lines.first() else return false
  chars = first.chars.remaining()
  chars.size <= text.size
    and chars == text[..chars.size].map(letter => letter.char())
    and every at in 0..chars.size { text[at] is not :line_break }
    and if lines.size == 1 {
      chars.size == text.size
    } else {
      chars.size < text.size and match text[chars.size] {
        :space | :cell_space | :line_break => spells_out(lines[1..], text[chars.size + 1..])
        :after_hyphen(_) => spells_out(lines[1..], text[chars.size..])
        :fixed(_) | :priced(_) => false
      }
    }
}

// The lines are the whole text, broken only where this box may break it.
pub spec fn is_set_in(lines: [Text], text: [Letter], box: TextBox, part: Part) -> Bool {
  box.measure(part, text) returns measured and spells_out(lines, measured.text)
}

fn line_texts(text: [Letter], lines: [Line]) -> List<Text> {
  claim result.size == lines.size
  claim every at, line in lines {
    result[at].chars.remaining() == text[line.start..line.end].map(letter => letter.char())
  }

  lines.map(line => text_of(text[line.start..line.end]))
}

pub fn TextBox.attempts(self, part: Part, candidates: [Candidate]) -> List<Attempt> {
  claim result.size == candidates.size
    and every at, candidate in candidates { result[at] == @attempt(part, candidate) }

  candidates.map(candidate => @attempt(part, candidate))
}

fn TextBox.job(self, part: Part, measured: Measured) -> Job {
  Job { part, text: measured.text, widths: measured.widths, room: @room(), max_lines: @max_lines }
}

// The final lines of a text whose trial found that it fits.
pub fn TextBox.best_lines(self, part: Part, measured: Measured) -> List<Line> {
  claim @job(part, measured).is_best(result)

  @job(part, measured).best_lines() else panic("filling lines from the top is one way to fit")
}

pub fn TextBox.place(self, part: Part, candidates: [Candidate]) -> Placed? {
  claim result?.rank == chosen(@attempts(part, candidates))
  claim if result is some(placed) { fits_in(placed.lines, self) }
  claim if result is some(placed) {
    candidates.get(placed.rank) is some(candidate)
      and placed.is_short == @attempt(part, candidate).is_short
      and candidate.draft(placed.is_short) is :ready(text)
      and is_set_in(placed.lines, text, self, part)
  }

  // It has the best breaks, and just their flaws.
  claim if result is some(placed) {
    @try_draft(part, candidates[placed.rank].draft(placed.is_short)) is :fits(measured)
      and placed.lines == line_texts(measured.text, @best_lines(part, measured))
      and placed.flaws == flaws.of(part, measured.text, @best_lines(part, measured))
  }

  (rank, Attempt { trial: :fits(measured), is_short }) = @settle(part, candidates) else return none
  lines = @best_lines(part, measured)
  texts = line_texts(measured.text, lines)
  prove every at, line in lines { fits_across(texts[at].chars.remaining(), self) } by {
    line_fits_across(self, measured, line)
  }

  proof rest_is_spelled_out(measured.text, measured.widths, lines, texts, 0)
  Placed { rank, is_short, lines: texts, flaws: flaws.of(part, measured.text, lines) }
}

proof fn line_fits_across(box: TextBox, measured: Measured, line: Line) {
  require box.has_widths(measured)
  require wrap.is_line_of(line, measured.text, measured.widths), line.width <= box.room()
  claim fits_across(measured.text[line.start..line.end].map(letter => letter.char()), box)
}

proof fn rest_is_spelled_out(
  text: [Letter],
  widths: [fonts.Width],
  lines: [Line],
  texts: [Text],
  from: Int,
) {
  require wrap.is_wrapping(lines, text, widths), 0 <= from < lines.size, texts.size == lines.size
  require every at, line in lines {
    texts[at].chars.remaining() == text[line.start..line.end].map(letter => letter.char())
  }

  claim spells_out(texts[from..], text[lines[from].start..])
  decreases lines.size - from

  if from + 1 < lines.size { rest_is_spelled_out(text, widths, lines, texts, from + 1) }
}
