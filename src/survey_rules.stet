// What the claims in survey.stet mean by the worst overflows.
part of survey

pub spec fn is_worse(one: Overflow, other: Overflow) -> Bool {
  match (one.used, other.used) {
    (none, some(_)) => true
    (some(_), none) => false
    else => one.share.part * other.share.whole > other.share.part * one.share.whole
  }
}

pub spec fn is_worst_first(shown: [SpaceOverflows]) -> Bool {
  every later in 0..shown.size {
    every earlier in 0..later { not is_worse(shown[later].worst, shown[earlier].worst) }
  }
}

// One of those that are shown is in the same space, and is at least as bad.
pub spec fn stands_for(shown: [SpaceOverflows], found: Overflow) -> Bool {
  any entry in shown {
    entry.worst.space == found.space and not is_worse(found, entry.worst)
  }
}

// The wording at `rank` overflows, and `found` says by how much, and what's used in its place.
spec fn describes(found: Overflow, box: TextBox, attempts: [Attempt], rank: Int) -> Bool {
  opaque

  Share { part, whole } = found.share
  attempts.get(rank) is some(attempt)
    and attempt.trial is :overflows(_, lines)
    and part == overflow.width_outside(box, lines) * box.type_size.units
    and whole == box.width.units * 1000
    and (found.tenths - 1) * whole < part * 10 <= found.tenths * whole
    and found.used == choices.chosen(attempts)
}

// The wording really does overflow like this, in the version that `found` names.
pub spec fn occurs(
  found: Overflow,
  supplied: Campaign,
  written: Deck,
  part: Part,
  rank: Int,
) -> Bool {
  row = supplied.rows.get(found.row) else return false
  space = supplied.spaces.get(found.space) else return false
  box = space.box(part) else return false
  attempts = choices.try_candidates(
    box,
    part,
    drafts.candidates_of(written.wordings(part), supplied.columns, row),
  )
  describes(found, box, attempts, rank)
}

spec fn Tally.shows(self, found: Overflow) -> Bool {
  @by_space.get(found.space) is some(known) and known.worst == found
}

// It shows an overflow in the same space that's at least as bad.
spec fn Tally.covers(self, found: Overflow) -> Bool {
  @by_space.get(found.space) is some(known) and not is_worse(found, known.worst)
}

spec fn Tally.adds_to(self, before: Tally, is_new: fn(Overflow) -> Bool) -> Bool {
  every found: Overflow {
    if is_new(found) or before.covers(found) { @covers(found) }
  }
    and every found: Overflow {
      if @shows(found) { is_new(found) or before.shows(found) }
    }
}

// It shows only real overflows, and covers all of those before this row and space.
spec fn PartTally.is_of(
  self,
  supplied: Campaign,
  written: Deck,
  part: Part,
  row: Int,
  space: Int,
) -> Bool {
  every rank, tally in @wordings {
    every found: Overflow {
      if tally.shows(found) { occurs(found, supplied, written, part, rank) }
    }
      and every found: Overflow {
        if occurs(found, supplied, written, part, rank)
            and (found.row < row or (found.row == row and found.space < space)) {
          tally.covers(found)
        }
      }
  }
}

pub spec fn Survey.is_of(self, supplied: Campaign) -> Bool {
  @parts.size == Part.all.size and every part: Part {
    @parts[Int(part)].is_of(supplied, @deck, part, @rows_done, 0)
  }
}
