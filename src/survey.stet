// Tries every wording in every version, and keeps count. It works a slice at a time, so that a
// large campaign doesn't hold up typing.
part survey_rules

import ./boxes { TextBox }
import ./campaign { Campaign, Part }
import ./choices { Attempt }
import ./deck { Deck }
import ./drafts
import ./overflow { Share }
import ./wording { Mistake }

// `used` is the rank of the wording that the version gets instead, if any.
pub data Overflow { space: Size, row: Size, share: Share, tenths: i128, used: Size? }

// An overflow that leaves its box without a text is worse than any that doesn't.
fn Overflow.is_worse_than(self, other: Overflow) -> Bool {
  claim result == is_worse(self, other)

  if (@used is none) != (other.used is none) { @used is none } else { @share.exceeds(other.share) }
}

pub data SpaceOverflows { rows: Size, worst: Overflow }
pub data FoundMistake { space: Size, row: Size, mistake: Mistake }

// How one wording fares. The counts are of versions.
pub type Tally {
  pub readonly used: Size = 0,
  pub readonly overflows: Size = 0,
  pub readonly mistakes: Size = 0,
  pub readonly first_mistake: FoundMistake? = none,
  by_space: Map<Size, SpaceOverflows> = Map(),
}
  claim every space, known in @by_space { known.worst.space == space }

// The worst overflow in each space that has any, the worst of those first.
pub fn Tally.worst_overflows(self) -> List<SpaceOverflows> {
  claim every shown in result { @shows(shown.worst) }
  claim every found: Overflow {
    if @covers(found) { stands_for(result, found) }
  }

  claim is_worst_first(result)

  var sorted = @by_space.values().sorted_by(each => each.worst.space)  // This settles ties.
  sorted.sort_with((a, b) => a.worst.is_worse_than(b.worst))
  sorted
}

fn Tally.add_overflow(edit self, found: Overflow) {
  claim @covers(found)
  claim every earlier: Overflow {
    if (old self).covers(earlier) { @covers(earlier) }
  }

  claim every worst: Overflow {
    if @shows(worst) { worst == found or (old self).shows(worst) }
  }

  @overflows += 1
  edit known = @by_space.get_or_insert(found.space, SpaceOverflows { rows: 0, worst: found })
  known.rows += 1

  // Shares compare as fractions do, so a new worst covers all that the old one did.
  prove every earlier: Overflow {
    if is_worse(earlier, found) {
      is_worse(earlier, known.worst) or is_worse(known.worst, found)
    }
  }

  if found.is_worse_than(known.worst) { known.worst = found }
}

// `unfilled` counts the versions in which the part has a box, and no wording for it.
pub data PartTally { wordings: List<Tally>, unfilled: Size = 0 }

// Returns whether the box gets a text.
fn PartTally.add(edit self, box: TextBox, attempts: [Attempt], space: Size, row: Size) -> Bool {
  require attempts.size == @wordings.size
  claim @wordings.size == attempts.size
  claim every rank, tally in @wordings {
    tally.adds_to(
      (old @wordings)[rank],
      found => (found.space, found.row) == (space, row) and describes(found, box, attempts, rank),
    )
  }

  used = choices.chosen(attempts)
  for rank, attempt in attempts {
    invariant every done in 0..rank {
      @wordings[done].adds_to(
        (old @wordings)[done],
        found => (found.space, found.row) == (space, row) and describes(found, box, attempts, done),
      )
    }

    invariant every later in rank..attempts.size {
      identical(@wordings[later], (old @wordings)[later])
    }

    edit tally = @wordings[rank]
    match attempt.trial {
      :empty => {}
      :fits(_) => if used == rank { tally.used += 1 }
      :overflows(_, lines) => {
        excess = overflow.excess(box, lines)
        share = overflow.share_of_line(box, excess)
        tenths = overflow.tenths_of_line(box, excess)
        tally.add_overflow(Overflow { space, row, share, tenths, used })
      }
      :mistaken(mistake) => {
        tally.mistakes += 1
        if tally.first_mistake is none {
          tally.first_mistake = FoundMistake { space, row, mistake }
        }
      }
    }
  }

  if used is none { @unfilled += 1 }
  used is not none
}

// Marks each space whose box gets no text.
fn PartTally.add_row(
  edit self,
  supplied: Campaign,
  written: Deck,
  part: Part,
  row: Size,
  edit is_reported: [Bool],
) {
  claim if (old self).is_of(supplied, written, part, row, 0) {
    @is_of(supplied, written, part, row + 1, 0)
  }

  candidates = drafts.candidates_of(written.wordings(part), supplied.columns, supplied.rows[row])
  for at, space in supplied.spaces {
    invariant if (old self).is_of(supplied, written, part, row, 0) {
      @is_of(supplied, written, part, row, at)
    }

    box = space.box(part) else continue
    if not @add(box, choices.try_candidates(box, part, candidates), at, row) {
      is_reported[at] = true
    }
  }
}

// All of the counts are for `deck`, in the rows before `rows_done`.
pub type Survey {
  pub readonly deck: Deck,
  pub readonly rows_done: Size = 0,
  pub readonly reported: Size = 0,
  pub readonly rows_with_reports: List<Size> = [],
  parts: List<PartTally>,
}

pub fn Survey.new(written: Deck) -> Survey {
  claim every supplied: Campaign { result.is_of(supplied) }

  parts = Part.all.map(part => PartTally { wordings: written.wordings(part).map(_ => Tally {}) })
  Survey { deck: written, parts }
}

pub fn Survey.of(self, part: Part) -> read PartTally { @parts[Int(part)] }

pub fn Survey.is_done(self, supplied: Campaign) -> Bool { @rows_done == supplied.rows.size }

// Tries whole rows, until it has covered this many more versions or there are none left.
pub fn Survey.advance(edit self, supplied: Campaign, version_count: Size) {
  claim if (old self).is_of(supplied) { @is_of(supplied) }
  claim if version_count > 0 and old @rows_done < supplied.rows.size {
    old @rows_done < @rows_done <= supplied.rows.size
  }

  end = min(@rows_done + version_count.ceil_div(supplied.spaces.size), supplied.rows.size)
  while @rows_done < end { @try_next_row(supplied) }
}

fn Survey.try_next_row(edit self, supplied: Campaign) {
  claim if (old self).is_of(supplied) { @is_of(supplied) }
  claim @rows_done == old @rows_done + 1

  row = @rows_done
  var is_reported = List.filled(supplied.spaces.size, false)
  for at, part in Part.all {
    invariant if (old self).is_of(supplied) {
      every other: Part {
        @parts[Int(other)].is_of(
          supplied,
          @deck,
          other,
          if Int(other) < at { row + 1 } else { row },
          0,
        )
      }
    }

    @parts[Int(part)].add_row(supplied, @deck, part, row, edit is_reported)
  }

  @reported += is_reported.count(is_so => is_so)
  if is_reported.has(true) { @rows_with_reports.push(row) }
  @rows_done += 1
}
