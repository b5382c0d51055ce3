// A version is one ad space, filled from one row of data.
part proofs/versions

import ./boxes { TextBox, fits_in, is_set_in }
import ./campaign { Campaign, Part, Space }
import ./choices { Placed }
import ./deck { Deck }
import ./drafts { Candidate, Draft, candidates_of }
import ./overflow
import ./short_forms
import ./wording { Row }

pub data Ad { headline: Placed?, body: Placed?, small_print: Placed }

pub fn Ad.placed(self, part: Part) -> Placed? {
  match part {
    :headline => @headline
    :body => @body
    :small_print => @small_print
  }
}

pub fn Ad.is_awkward(self) -> Bool {
  Part.all.any(part => @placed(part) is some(placed) and not placed.flaws.is_empty())
}

// A reported version has the reasons, and no text.
pub type Version = ready(Ad) | reported(List<Text>)

// The whole deck, filled from one row. All the spaces share it.
data FilledDeck {
  headlines: List<Candidate>,
  bodies: List<Candidate>,
  small_print: List<Candidate>,
}

fn FilledDeck.new(written: Deck, columns: [Text], row: Row) -> FilledDeck {
  FilledDeck {
    headlines: candidates_of(written.headlines, columns, row),
    bodies: candidates_of(written.bodies, columns, row),
    small_print: candidates_of([written.small_print], columns, row),
  }
}

fn FilledDeck.candidates(self, part: Part) -> [Candidate] {
  match part {
    :headline => @headlines
    :body => @bodies
    :small_print => @small_print
  }
}

pub fn wording_title(part: Part, rank: Size) -> Text {
  if rank == 0 { part.title } else { "{part.title} fallback {rank}" }
}

// What stands above a text, in the designers' file and in the review.
pub fn heading(part: Part, rank: Size, is_short: Bool) -> Text {
  title = wording_title(part, rank)
  if is_short { "{title}, short" } else { title }
}

// The lines fit the box, and are the whole of the draft that a candidate was last tried in.
spec fn is_from(placed: Placed, candidates: [Candidate], box: TextBox, part: Part) -> Bool {
  fits_in(placed.lines, box)
    and candidates.get(placed.rank) is some(candidate)
    and placed.is_short == choices.try_candidate(box, part, candidate).is_short
    and candidate.draft(placed.is_short) is :ready(text)
    and is_set_in(placed.lines, text, box, part)
}

fn FilledDeck.ad(self, space: Space) -> Ad? {
  claim if result is some(ad) {
    every part: Part {
      match space.box(part) {
        some(box) =>
          ad.placed(part) is some(placed) and is_from(placed, @candidates(part), box, part)
        none => ad.placed(part) is none
      }
    }
  }

  Ad {
    headline: if space.headline is some(box) {
      try choices.place(box, :headline, @headlines)
    } else {
      none
    },
    body: if space.body is some(box) { try choices.place(box, :body, @bodies) } else { none },
    small_print: try choices.place(space.small_print, :small_print, @small_print),
  }
}

fn FilledDeck.problem(self, space: Space, part: Part) -> Text? {
  claim (result is not none)
    == (space.box(part) is some(box)
      and choices.chosen(choices.try_candidates(box, part, @candidates(part))) is none)

  box = try space.box(part)
  (rank, attempt) = choices.settle(box, part, @candidates(part))
  "{wording_title(part, rank)}: {try overflow.objection(box, attempt.trial)}"
}

// The lines fit the box, and are the whole of this wording, with its blanks filled from the row.
pub spec fn is_final_text(
  lines: [Text],
  source: Str,
  columns: [Text],
  row: Row,
  box: TextBox,
  part: Part,
) -> Bool {
  fits_in(lines, box)
    and Draft.of(source, columns, row) is :ready(text)
    and is_set_in(lines, text, box, part)
}

// The lines are a final text with the row's short forms, of a wording that's too long without them.
pub spec fn is_short_text(
  lines: [Text],
  source: Str,
  columns: [Text],
  row: Row,
  box: TextBox,
  part: Part,
) -> Bool {
  box.try_draft(part, Draft.of(source, columns, row)) is :overflows(..)
    and short_forms.shortened(columns, row) is some(short_row)
    and is_final_text(lines, source, columns, short_row, box, part)
}

spec fn is_text_of(
  placed: Placed,
  source: Str,
  columns: [Text],
  row: Row,
  box: TextBox,
  part: Part,
) -> Bool {
  if placed.is_short {
    is_short_text(placed.lines, source, columns, row, box, part)
  } else {
    is_final_text(placed.lines, source, columns, row, box, part)
  }
}

// Each of the space's boxes has a final text, and the ad has no other. The small print's is always
// in full.
pub spec fn is_complete(ad: Ad, written: Deck, columns: [Text], row: Row, space: Space) -> Bool {
  is_final_text(
    ad.small_print.lines, written.small_print, columns, row, space.small_print, :small_print,
  )
    and every part: Part {
      match space.box(part) {
        some(box) => ad.placed(part) is some(placed)
          and written.wordings(part).get(placed.rank) is some(source)
          and is_text_of(placed, source, columns, row, box, part)
        none => ad.placed(part) is none
      }
    }
}

pub spec fn choice(written: Deck, columns: [Text], row: Row, space: Space, part: Part) -> Placed? {
  box = try space.box(part)
  choices.place(box, part, candidates_of(written.wordings(part), columns, row))
}

// Returns the row's version for each space.
pub fn of_row(supplied: Campaign, written: Deck, row: Row) -> List<Version> {
  claim result.size == supplied.spaces.size
  claim every at, space in supplied.spaces {
    if result[at] is :ready(ad) { is_complete(ad, written, supplied.columns, row, space) }
  }

  // A version is reported only if one of its boxes has no wording, and otherwise has their choices.
  claim every at, space in supplied.spaces {
    match result[at] {
      :ready(ad) => every part: Part {
        ad.placed(part) == choice(written, supplied.columns, row, space, part)
      }
      :reported(_) => any part: Part {
        space.box(part) is not none and choice(written, supplied.columns, row, space, part) is none
      }
    }
  }

  // A report with no reason would be a bare title in the designers' file.
  claim every version in result {
    if version is :reported(reasons) { reasons.size > 0 }
  }

  filled = FilledDeck.new(written, supplied.columns, row)
  prove every space in supplied.spaces {
    if filled.ad(space) is some(ad) { is_complete(ad, written, supplied.columns, row, space) }
  } by {
    ad_is_complete(written, supplied.columns, row, space)
  }

  supplied.spaces.map(space => match filled.ad(space) {
    some(ad) => Version.ready(ad)
    none => Version.reported(Part.all.filter_map(part => filled.problem(space, part)))
  })
}

// Returns none if the version isn't ready.
fn ad_of(written: Deck, columns: [Text], row: Row, space: Space) -> Ad? {
  claim (result is not none) == every part: Part {
    space.box(part) is none or choice(written, columns, row, space, part) is not none
  }

  claim if result is some(ad) {
    every part: Part {
      ad.placed(part) == choice(written, columns, row, space, part)
    }
  }

  FilledDeck.new(written, columns, row).ad(space)
}

pub fn ad_at(supplied: Campaign, written: Deck, version: Size) -> Ad? {
  row = supplied.rows[supplied.row_of(version)]
  ad_of(written, supplied.columns, row, supplied.space_of(version))
}
