// Chooses the wording for a box, from its candidates in order of preference.
part proofs/choices

import ./boxes { TextBox, Trial, fits_across, fits_in, is_set_in }
import ./campaign { Part }
import ./drafts { Candidate, Draft }
import ./flaws { Flaw }
import ./letters { Letter, text_of }
import ./wording { Row }
import ./wrap { Line }

// How a wording fares in one box, by the last of its drafts that was tried.
pub data Attempt { trial: Trial, is_short: Bool = false }

// A wording that's too long in full is tried once more, with its short forms. Small print isn't,
// since it's never shortened.
pub fn try_candidate(box: TextBox, part: Part, candidate: Candidate) -> Attempt {
  claim result.trial == box.try_draft(part, candidate.draft(result.is_short))
  claim result.is_short
    == (part is not :small_print
      and candidate.short is not none
      and box.try_draft(part, candidate.full) is :overflows(..))

  trial = box.try_draft(part, candidate.full)
  if trial is :overflows(..) and part is not :small_print and candidate.short is some(short) {
    return Attempt { trial: box.try_draft(part, short), is_short: true }
  }

  Attempt { trial }
}

pub fn try_candidates(box: TextBox, part: Part, candidates: [Candidate]) -> List<Attempt> {
  claim result.size == candidates.size
    and every at, candidate in candidates { result[at] == try_candidate(box, part, candidate) }

  candidates.map(candidate => try_candidate(box, part, candidate))
}

// The wording that settles a box: the first that fits or has a mistake, or else the last resort.
// One with a mistake might have fitted, so it doesn't give way to its fallback.
fn deciding_rank(attempts: [Attempt]) -> Size? {
  attempts.find_where(attempt => attempt.trial is :fits(_) | :mistaken(_))
    else attempts.find_last_where(attempt => attempt.trial is :overflows(..))
}

// Returns the rank of the wording that the box gets, if it gets one.
pub fn chosen(attempts: [Attempt]) -> Size? {
  claim if result is some(at) { at < attempts.size }
  claim every at, attempt in attempts {
    (result == at)
      == (attempt.trial is :fits(_)
        and every earlier in attempts[..at] { earlier.trial is :empty | :overflows(..) })
  }

  rank = try deciding_rank(attempts)
  if attempts[rank].trial is :fits(_) { rank } else { none }
}

// Returns the rank of the wording that settles the box, and how that fared. If nothing is written,
// it's the preferred one, which is empty.
pub fn settle(box: TextBox, part: Part, candidates: [Candidate]) -> (Size, Attempt) {
  var attempts = try_candidates(box, part, candidates)
  rank = deciding_rank(attempts) else return (0, Attempt { trial: :empty })
  (rank, attempts.swap_remove(rank))
}

// The final text for a box. `rank` is its wording's place in the order of preference, from 0.
pub data Placed { rank: Size, is_short: Bool = false, lines: List<Text>, flaws: List<Flaw> = [] }

pub fn place(box: TextBox, part: Part, candidates: [Candidate]) -> Placed? {
  claim result?.rank == chosen(try_candidates(box, part, candidates))
  claim if result is some(placed) { fits_in(placed.lines, box) }
  claim if result is some(placed) {
    candidates.get(placed.rank) is some(candidate)
      and placed.is_short == try_candidate(box, part, candidate).is_short
      and candidate.draft(placed.is_short) is :ready(text)
      and is_set_in(placed.lines, text, box, part)
  }

  // It has the best breaks, and just their flaws.
  claim if result is some(placed) {
    box.try_draft(part, candidates[placed.rank].draft(placed.is_short)) is :fits(measured)
      and placed.lines == line_texts(measured.text, box.best_lines(part, measured))
      and placed.flaws == flaws.of(part, measured.text, box.best_lines(part, measured))
  }

  (rank, Attempt { trial: :fits(measured), is_short }) =
    settle(box, part, candidates) else return none
  lines = box.best_lines(part, measured)
  texts = line_texts(measured.text, lines)
  prove every at, line in lines { fits_across(texts[at].chars.remaining(), box) } by {
    boxes.line_fits_across(box, measured, line)
  }

  proof boxes.rest_is_spelled_out(measured.text, measured.widths, lines, texts, 0)
  Placed { rank, is_short, lines: texts, flaws: flaws.of(part, measured.text, lines) }
}

fn line_texts(text: [Letter], lines: [Line]) -> List<Text> {
  claim result.size == lines.size
  claim every at, line in lines {
    result[at].chars.remaining() == text[line.start..line.end].map(letter => letter.char())
  }

  lines.map(line => text_of(text[line.start..line.end]))
}
