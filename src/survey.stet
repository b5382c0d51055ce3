// Tries every wording in every version, and keeps count. It works a slice at a time, so that a
// large campaign doesn't hold up typing.
import ./boxes { TextBox, Trial }
import ./campaign { Campaign, Part }
import ./deck { Deck }
import ./overflow { Share }
import ./versions
import ./wording { Mistake }

// `used` is the rank of the wording that the version gets instead, if any.
pub data Overflow { space: Size, row: Size, share: Share, tenths: Int, used: Size? }

// An overflow that leaves its box without a text is worse than any that doesn't.
fn Overflow.is_worse_than(self, other: Overflow) -> Bool {
  if (@used is none) != (other.used is none) { @used is none } else { @share.exceeds(other.share) }
}

pub data SpaceOverflows { rows: Size, worst: Overflow }
pub data FoundMistake { space: Size, row: Size, mistake: Mistake }

// How one wording fares. The counts are of versions.
pub type Tally {
  pub readonly used: Size = 0,
  pub readonly overflows: Size = 0,
  pub readonly mistakes: Size = 0,
  pub readonly first_mistake: FoundMistake? = none,
  by_space: Map<Size, SpaceOverflows> = Map(),
}

// The worst overflow in each space that has any, the worst of those first.
pub fn Tally.worst_overflows(self) -> List<SpaceOverflows> {
  var found = @by_space.values()
  found.sort_with((a, b) => a.worst.is_worse_than(b.worst))
  found
}

fn Tally.add_overflow(edit self, found: Overflow) {
  @overflows += 1
  edit known = @by_space.get_or_insert(found.space, SpaceOverflows { rows: 0, worst: found })
  known.rows += 1
  if found.is_worse_than(known.worst) { known.worst = found }
}

// `unfilled` counts the versions in which the part has a box, and no wording for it.
pub data PartTally { wordings: List<Tally>, unfilled: Size = 0 }

// Returns whether the box gets a text.
fn PartTally.add(edit self, box: TextBox, trials: [Trial], space: Size, row: Size) -> Bool {
  used = boxes.chosen(trials)
  for rank, trial in trials {
    edit tally = @wordings[rank]
    match trial {
      :empty => {}
      :fits(_) => if used == rank { tally.used += 1 }
      :overflows(lines) => {
        excess = overflow.excess(box, lines)
        share = overflow.share_of_line(box, excess)
        tenths = overflow.tenths_of_line(box, excess)
        tally.add_overflow(Overflow { space, row, share, tenths, used })
      }
      :mistaken(mistake) => {
        tally.mistakes += 1
        if tally.first_mistake is none {
          tally.first_mistake = FoundMistake { space, row, mistake }
        }
      }
    }
  }

  if used is none { @unfilled += 1 }
  used is not none
}

// All of the counts are for `deck`, in the rows before `rows_done`.
pub type Survey {
  pub readonly deck: Deck,
  pub readonly rows_done: Size = 0,
  pub readonly reported: Size = 0,
  pub readonly rows_with_reports: List<Size> = [],
  parts: List<PartTally>,
}

pub fn Survey.new(written: Deck) -> Survey {
  parts = Part.all.map(part => PartTally { wordings: written.wordings(part).map(_ => Tally {}) })
  Survey { deck: written, parts }
}

pub fn Survey.of(self, part: Part) -> read PartTally { @parts[Int(part)] }

pub fn Survey.is_done(self, supplied: Campaign) -> Bool { @rows_done == supplied.rows.size }

// Tries whole rows, until it has covered this many more versions or there are none left.
pub fn Survey.advance(edit self, supplied: Campaign, version_count: Size) {
  end = min(@rows_done + version_count.ceil_div(supplied.spaces.size), supplied.rows.size)
  for row in @rows_done..end { @try_row(supplied, row) }
  @rows_done = end
}

fn Survey.try_row(edit self, supplied: Campaign, row: Size) {
  var is_reported = List.filled(supplied.spaces.size, false)
  for part in Part.all {
    drafts = versions.drafts_of(@deck.wordings(part), supplied.columns, supplied.rows[row])
    for at, space in supplied.spaces {
      box = space.box(part) else continue
      if not @parts[Int(part)].add(box, box.trials(drafts), at, row) { is_reported[at] = true }
    }
  }

  @reported += is_reported.count(is_so => is_so)
  if is_reported.has(true) { @rows_with_reports.push(row) }
}
