// A wording as one row fills it in: in full, and with the row's short forms.
import ./letters { Letter }
import ./short_forms
import ./spacing
import ./wording { Mistake, Row, Wording }

// One wording, filled in from one row.
pub type Draft = empty | ready(List<Letter>) | mistaken(Mistake)

pub fn Draft.of(source: Str, columns: [Text], row: Row) -> Draft {
  claim if result is :ready(text) { wording.is_filling(text, source, columns, row) }

  // A good wording is never passed over as empty, or held back as mistaken.
  claim (result is :empty) == every char in source.chars { char.is_space() }
  claim (result is :mistaken(_)) == (wording.filled(spacing.tidy(source), columns, row) is none)

  text = (Wording.parse(source, columns).fill(row)) catch mistake { return :mistaken(mistake) }
  if text.is_empty() { :empty } else { :ready(text) }
}

// One wording's drafts from one row. It has a short one only if short forms change it.
pub data Candidate { full: Draft, short: Draft? = none }

pub fn Candidate.of(source: Str, columns: [Text], row: Row) -> Candidate {
  claim result.full == Draft.of(source, columns, row)
  claim match short_forms.shortened(columns, row) {
    some(short_row) => result.draft(true) == Draft.of(source, columns, short_row)
    none => result.short is none
  }

  full = Draft.of(source, columns, row)
  short_row = short_forms.shortened(columns, row) else return Candidate { full }
  short = Draft.of(source, columns, short_row)
  Candidate { short: if short == full { none } else { short }, full }
}

pub spec fn Candidate.draft(self, is_short: Bool) -> Draft {
  if is_short and @short is some(short) { short } else { @full }
}

pub fn candidates_of(sources: [Text], columns: [Text], row: Row) -> List<Candidate> {
  claim result.size == sources.size
  claim every at, source in sources { result[at] == Candidate.of(source, columns, row) }

  sources.map(source => Candidate.of(source, columns, row))
}
