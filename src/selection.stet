// The version that the review shows, and the two searches for another.
import ./campaign { Campaign }
import ./deck { Deck }
import ./slices
import ./survey { Survey }
import ./versions { Version }

// The search for the next awkward version. It counts the versions that it has tried, after the
// selected one.
pub type Search = idle | running(Size) | found_none

pub data Selection { version: Size = 0, search: Search = :idle }

// Looks only in the rows that the survey has reached.
fn first_reported(supplied: Campaign, counts: Survey, from: Size) -> Size? {
  for row in counts.rows_with_reports {
    for version in max(supplied.first_version_of(row), from)..supplied.first_version_of(row + 1) {
      if versions.ad_at(supplied, counts.deck, version) is none { return version }
    }
  }

  none
}

pub fn Selection.find_reported(edit self, supplied: Campaign, counts: Survey) {
  next = first_reported(supplied, counts, @version + 1) else first_reported(supplied, counts, 0)
  if next is some(found) { @version = found }
}

// The survey doesn't look for the best breaks, which would slow typing, so this has to search.
pub fn Selection.find_awkward(edit self, supplied: Campaign, written: Deck) {
  if @search is :idle { @search = :running(0) }
  @continue_search(supplied, written)
}

pub fn Selection.continue_search(edit self, supplied: Campaign, written: Deck) {
  :running(tried) = @search else return
  count = supplied.version_count()
  first = supplied.version_after(@version, tried + 1)
  end = min(tried + slices.size(supplied, written, first, slices.bytes_in_review), count)
  var in_row = List<Version>()
  for step in tried..end {
    next = supplied.version_after(@version, step + 1)
    space = supplied.space_index_of(next)
    if next == first or space == 0 {
      in_row = versions.of_row(supplied, written, supplied.rows[supplied.row_of(next)])
    }

    if in_row[space] is :ready(ad) and ad.is_awkward() {
      (@version, @search) = (next, :idle)
      return
    }
  }

  @search = if end == count { :found_none } else { :running(end) }
}
